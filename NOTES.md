# Notes

## Open questions about the spec
None.

## Rules that must always hold
1. Exactly one of my four choices is the reference, under the 24 rotations of a cube, and it's the
   one that the key names.
2. Each wrong choice is the reference's mirror image, or the reference with one end arm moved, and
   never both.
3. A shape that equals its own mirror image never gets a mirrored decoy.
4. I can see at least a fifth of a face of every cube in every picture, including each stage of the
   key, and not just its outline. I never see a face that should be hidden.
5. A question's grade goes by the smallest turn that takes the reference to the answer.
6. The key starts at the reference as I saw it, and ends at the answer as I saw it. Its arrow and
   its captions describe the turn that its stages show.
7. Nothing on the sheet but the shapes tells me which choice is right. The owner accepts one limit:
   on easy questions with `--mirrors-only`, rule 8 makes the answer the likeliest to share its angle
   of view with another choice. Guessing by that is right about 33 times in 100 at 40° and 29 at 60°,
   where chance is 25.
8. Turning the paper never makes one mirrored decoy into another. At least 25° are left between
   them, whichever way around a symmetric shape is compared.
9. Knowing a seed's answers at one grade tells me nothing about its answers at another. Easy,
   medium, hard and no `--grade` all give unrelated questions, and so does each of them with
   `--mirrors-only`.
10. An answer is marked right exactly when the key names it, and the totals agree with the lines.
11. Neither `mark` nor `mistakes` tells me anything about a question that I left blank, beyond its
    grade, so I can mark half a test and carry on.
12. Picture 2 of a mistake is really the shape that I chose, only turned, with every cube in clear
    view.
13. With `--mirrors-only`, every wrong choice is a mirror image, and `sheet`, `key`, `mark` and
    `mistakes` are all about the same questions.
14. Every seed keeps its questions, letters and pictures. Without `--mirrors-only`, every sheet, key,
    mark and page of mistakes stays exactly as it was before there was such a switch, except as the
    rules below require.
15. `mark` always ends by naming exactly the options that it marked by, written as in a footer.
16. A mistake says "tipped over" exactly when the side that's on top on the sheet isn't on top in
    picture 1.
17. No text on any page overlaps other text or passes the margins, whatever the options. The side
    margins are where the lines between the rows end.

## Other rules
- A chain has 9 to 12 cubes in four or five arms, and doesn't touch itself, even at a corner.
- The 24 rotations decide which shapes are the same, but a picture may be turned about any axis.
- Without `--mirrors-only`, a shape that differs from its mirror image gets one or two mirrored decoys,
  and both are common at every grade. Decoys with a moved arm all differ from each other.
- With `--mirrors-only`, a shape that equals its own mirror image is never asked about. The answer's
  view is found as one of three, as the mirror images' are, so that it doesn't stand out. The sheet's
  instructions read "Which one is the first shape, turned? The others are mirror images."
- `--mirrors-only` takes no value and has no short form. Every footer's command includes it, after any
  `--grade` and before any `--page`.
- A footer is always one line. If it has over 135 characters, it's in smaller type, to fit.
- The reference is upright, and seen from a little above. All four choices are turned from it by the
  same amount, about different axes, and are at least 30° from each other. For two mirror images of a
  symmetric shape, that holds whichever way around they're compared.
- Every turn goes into the page's depth, so turning the paper doesn't solve a question. At least 25°
  are left to do, whichever way around a symmetric shape is compared.
- On the sheet and in `mistakes`, no side of a cube is nearly edge on, each cube shows at least 0.35
  of a face's area, arms hide at most one face's area of each other, and no two cubes line up so as
  to look joined.
- All the pictures in a row have the same scale. Nothing on a page overlaps or is cut off.
- A ten-digit question number moves its row's heading and note 2.5 mm to the right.
- The key shows the turn in four equal steps beside its axis, colors one end arm red, and says what
  each decoy is. Its outlines are half as wide as the sheet's.
- Without `--grade`, the first third of the questions are easy, the next medium and the last hard.
  If another `--questions` moves a question to another grade, it's an unrelated question.
- With `--grade`, a longer quiz begins with a shorter one's questions.
- A page's rows keep their numbers and pictures from the whole. Its footer begins "Page 2 of 4", and
  on a sheet or key its command includes that `--page`.
- A page below 1 or past the last is refused, and so is a sheet's page above 1 without `--seed`. With
  no wrong answers, `mistakes` says so, and has one page.
- `mark` refuses `--page`, and `sheet` and `key` refuse `--answers`. Every refusal exits with 2, names
  the option, and makes nothing.
- When `mark` or `mistakes` is followed by a stray word or an unknown option, the refusal has a second
  line, "if --answers has spaces, put it in quotes". It's left out if an earlier fault stops the reading,
  as in `mark --mirrors-only=no CBB`. A lone `--` only ends the options, so it isn't a stray word.
- In `--answers`, only spaces and commas are ignored, so a tab or a line break is refused. The message
  for the wrong number of answers has both counts.
- Blanks count in the score and the grades, but never as right. With none, the score still reads
  "Score: 5 of 5, 0 blank". A grade that the quiz lacks has no line.
- The two "Fooled by" lines always appear, and count only the questions that I answered and that
  offered such a decoy. So with `--mirrors-only`, the last is always "Fooled by a moved arm: 0 of 0".
- The same end arm is red in all four pictures of a mistake: the one that moved, or for a mirror image
  the key's red arm.
- Picture 1 of a mistake stands as on the sheet, unless picture 2 wouldn't be clear. Then both are seen
  from the nearest clear side that's at least 25° away, with the cubes upright. The row says "tipped
  over" or else "seen from another side".
- A symmetric shape can look the same with other cubes on top. It's called tipped over only if no way of
  matching picture 1 to the sheet, which has no red arm, keeps the same side on top.
- The footer of `mistakes` has the command for the whole sheet, and not for the key, which would give
  my blanks away.
