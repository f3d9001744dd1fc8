# Notes

## Open questions about the spec
None.

## Rules that must always hold
1. Exactly one of my four choices is the reference, under the 24 rotations of a cube, and it's the
   one that the key names.
2. Each wrong choice is the reference's mirror image, or the reference with one end arm moved, and
   never both. With `--mirrors-only`, it's always the mirror image.
3. A shape that equals its own mirror image never gets a mirrored decoy, so `--mirrors-only` never
   asks about one.
4. I can see at least a fifth of a face of every cube in every picture, including each stage of the
   key, and not just its outline. I never see a face that should be hidden.
5. A question's grade goes by the smallest turn that takes the reference to the answer.
6. The key starts at the reference as I saw it, and ends at the answer as I saw it. Its arrow and
   its captions describe the turn that its stages show.
7. Nothing on the sheet but the shapes tells me which choice is right. The owner accepts one limit:
   on easy questions with `--mirrors-only`, rule 8 makes the answer the likeliest to share its angle
   of view with another choice. Guessing by that is right about 33 times in 100 at 40° and 29 at 60°,
   where chance is 25.
8. Every turn goes into the page's depth, so turning the paper never makes the reference into the
   answer, or one mirrored decoy into another. At least 25° are left between them, whichever way
   around a symmetric shape is compared.
9. Knowing a seed's answers at one grade tells me nothing about its answers at another. Easy,
   medium, hard and no `--grade` all give unrelated questions, and so does each of them with
   `--mirrors-only`. A question that another `--questions` moves to another grade is unrelated too.
10. An answer is marked right exactly when the key names it, and the totals agree with the lines.
11. Neither `mark` nor `mistakes` tells me anything about a question that I left blank, beyond its
    grade. So the footer of `mistakes` has the command for the whole sheet, and not for the key.
12. Picture 2 of a mistake is really the shape that I chose, only turned, with every cube in clear
    view.
13. Given the same options, `sheet`, `key`, `mark` and `mistakes` are all about the same questions,
    with or without `--mirrors-only`.
14. Every seed keeps its questions, letters and pictures.
15. `mark` always ends by naming exactly the options that it marked by, written as in a footer.
16. A mistake says "tipped over" exactly when the side that's on top on the sheet isn't on top in
    picture 1. A symmetric shape can look the same with other cubes on top, so it's tipped over only
    if no way of matching picture 1 to the sheet keeps the same side on top.
17. Nothing on any page overlaps or is cut off, and no text passes the margins, whatever the options.
    The side margins are where the lines between the rows end.

## Other rules

### Questions
- A chain has 9 to 12 cubes in four or five arms, and doesn't touch itself, even at a corner.
- The 24 rotations decide which shapes are the same, but a picture may be turned about any axis.
- Without `--mirrors-only`, a shape that differs from its mirror image gets one or two mirrored decoys,
  and both are common at every grade. Decoys with a moved arm all differ from each other.
- With `--mirrors-only`, the answer's view is found as one of three, as the mirror images' are, so
  that it doesn't stand out.
- The reference is upright, and seen from a little above. All four choices are turned from it by the
  same amount, about different axes, and are at least 30° from each other. For two mirror images of a
  symmetric shape, that holds whichever way around they're compared.
- Without `--grade`, the first third of the questions are easy, the next medium and the last hard.
  With it, a longer quiz begins with a shorter one's questions.

### Pictures
- On the sheet and in `mistakes`, every view is *clear*: no side of a cube is nearly edge on, each cube
  shows at least 0.35 of a face's area, arms hide at most one face's area of each other, and no two
  cubes line up so as to look joined.
- All the pictures in a row have the same scale.
- The key shows the turn in four equal steps beside its axis, colors one end arm red, and says what
  each decoy is. Its outlines are half as wide as the sheet's.
- A mistake's red arm is the one that moved, or for a mirror image the key's red arm.
- Picture 1 of a mistake stands as on the sheet, unless picture 2 wouldn't be clear. Then both are seen
  from the nearest clear side that's at least 25° away, with the cubes upright.

### Pages
- With `--mirrors-only`, the sheet's instructions read "Which one is the first shape, turned? The
  others are mirror images."
- A ten-digit question number moves its row's heading and note 2.5 mm to the right.
- A page's rows keep their numbers and pictures from the whole. With no wrong answers, `mistakes` says
  so, and has one page.
- With `--page`, the footer begins "Page 2 of 4", and on a sheet or key its command includes that
  `--page`. A footer's command has any `--mirrors-only` after `--grade` and before `--page`.
- A footer is always one line. If it has over 135 characters, it's in smaller type, to fit.

### Marks
- Blanks count in the score and the grades, but never as right. With none, the score still reads
  "Score: 5 of 5, 0 blank".
- A grade that the quiz lacks has no line, but the two "Fooled by" lines always appear.

### Refusals
- Every refusal names the option, and makes nothing.
- A page below 1 or past the last is refused, and so is a sheet's page above 1 without `--seed`.
- `mark` refuses `--page`, and `sheet` and `key` refuse `--answers`. `--mirrors-only` takes no value
  and has no short form.
- A tab or a line break in `--answers` is refused, like any other stray character. The message for the
  wrong number of answers has both counts.
- When `mark` or `mistakes` is followed by a stray word or an unknown option, the refusal has a second
  line, "if --answers has spaces, put it in quotes". It's left out if an earlier fault stops the reading,
  as in `mark --mirrors-only=no CBB`. A lone `--` only ends the options, so it isn't a stray word.
