# Turned or Mirrored

Makes mental rotation questions, for practicing spatial aptitude tests. Each question shows a bent
chain of cubes, and four more from other angles. One is the same shape, turned. The others are
mirror images, or have one arm moved. The key shows the shape turning in stages to meet the answer.

Build it with `stet release -o out/turned`, and then:

    out/turned sheet --seed 7 --out sheet.svg    # a page of five questions, easy to hard
    out/turned key --seed 7 --out key.svg        # its key
    out/turned sheet --grade hard --questions 20 > hard.svg

Open the files in a browser to view or print them. Five questions take 210 by 275 mm, which fits a
page of A4 or US Letter. More make one taller page, so to print more, use `--page`.

Without `--seed` you get new questions each time, and the foot of the sheet has the command for its
key. A key needs all the same options as its sheet, and has to come from the same version of the
program. One seed gives unrelated questions at each grade.

| Grade | The answer is turned by |
|-|-|
| easy | 40° or 60° |
| medium | 80°, 100° or 120° |
| hard | 140°, 160° or 180° |

Every wrong choice is made from the first shape, so comparing the four choices with each other
usually finds the answer, even without looking at that shape. That takes mental rotation too. Each
question's shape is grown by itself, so a quiz can have one shape twice.

It exits with 2 for a wrong option, and with 1 if it can't save the file.

## Sitting a test of twenty
Choose a seed, and print the test five questions to a page:

    for page in 1 2 3 4; do
      out/turned sheet -s 7 -n 20 --page $page -o sheet-$page.svg
    done

Then mark it, with the same options. Give a letter from A to D for each question, in either case, or
`-` for a blank. Spaces and commas are ignored, but answers with spaces need quotes.

    out/turned mark -s 7 -n 20 --answers "ccbac, dadbc, -c-dc, bcbbd"

    1 C right (easy, 40°)
    …
    11 blank
    …
    20 D wrong (hard, 140°): one arm moved, the answer is A
    Score: 12 of 20, 2 blank
    Easy: 5 of 7
    Medium: 4 of 6
    Hard: 3 of 7
    Fooled by a mirror image: 3 of 14
    Fooled by a moved arm: 3 of 18
    Marked as --seed 7 --questions 20. Check these against the foot of your sheet.

The "Fooled by" lines count only the questions that you answered and that offered such a decoy.

`mark` can't know which sheet you hold. If you leave out or change an option, it may mark your answers
against other questions, so check its last line against the foot of your sheet. To mark just one page,
keep the whole test's `--questions`, and give blanks for the rest. For page 1, that's:

    out/turned mark -s 7 -n 20 --answers "CCBBC ----- ----- -----"

Now see why six of the twenty answers were wrong:

    out/turned mistakes -s 7 -n 20 --answers "ccbac, dadbc, -c-dc, bcbbd" -o mistakes.svg

Each wrong answer gets a row of four pictures, with the same end arm red in all of them:

1. The first shape.
2. Your choice, turned to make the difference plain. A mirror image faces picture 1 across a dashed
   line. With a moved arm, it stands as picture 1 does, so that only the red arm differs.
3. Your choice, as on the sheet.
4. The answer, as on the sheet.

If picture 2 wouldn't be clear, the first two are seen from another side, and the row says so. Now and
then that tips the shape over, so that a zigzag that lies flat on the sheet may stand on end. The row
then says "The first two are tipped over, to keep them clear."

To print the six rows, add `--page 1` and then `--page 2`. The key has pages too, as in
`out/turned key -s 7 -n 20 --page 3`. The key shows every answer, but `mark` and `mistakes` give away
nothing about a blank except its grade, so you can mark half a test and carry on.

## Practicing on mirror images alone
If it's mirror images that fool you, add `--mirrors-only`, and all three wrong choices of every
question are mirror images. Like `--grade`, it's part of what names a quiz, so give it to all four
commands. The questions and their letters are unrelated to those of the same seed without it.

    out/turned sheet -s 7 --mirrors-only -o sheet.svg
    out/turned mark -s 7 --mirrors-only --answers ABCDA
    out/turned mistakes -s 7 --mirrors-only --answers ABCDA -o mistakes.svg
    out/turned key -s 7 --mirrors-only -o key.svg

`mark` then always says "Fooled by a moved arm: 0 of 0". These questions take longer to find, so a test
of twenty takes about three seconds.

## What's proved
The proofs are about the questions and marks as the program records them. Getting those onto the page
is only tested. That includes drawing the cubes, putting each choice above its own letter, printing
the recorded answer and stages in the key, and writing the marks as text. It's also only tested that
the same options give all four commands the same questions.

Below, the *reference* is a question's first shape, a *decoy* is a wrong choice, and a *pose* is the
way that a shape is turned in a picture.

- Every reference is an unbroken chain of 9 to 12 cubes that doesn't touch itself.
- Exactly one of the four shapes matches the reference under the 24 rotations of a cube, and it's
  the one that's recorded as the answer.
- Each of the others is what it's recorded as. It's either the reference's mirror image, or the
  reference with one end arm swung about its bend, and all its other cubes left in place. A moved arm
  is straight and square to the next, doesn't touch the rest, and never makes the mirror image.
- A shape that equals its own mirror image never gets a mirrored decoy.
- In a quiz of mirrors only, every wrong choice is the reference's mirror image, and is recorded as
  one.
- A question's views are of those shapes, in order, and the recorded turn takes the reference's pose
  to the answer's. The five stages made for the key go from the one to the other, a quarter of that
  turn at a time. The arithmetic of a turn is only tested.
- The recorded turn has the grade that was asked for, and a larger turn never has an easier grade.
  Where each grade begins, and which one is asked for in each row, are only tested.
- Questions that differ in their number, their grade, their `--grade` or their `--mirrors-only` are
  assigned different streams of random numbers. That they're made from those, and come out unrelated,
  is only tested.
- A row of the sheet is drawn from its grade and its five pictures alone, so nothing is added that
  marks the answer out. It isn't proved that the pictures' angles give no hint, and on easy questions
  with `--mirrors-only` they give a slight one (see NOTES.md).
- An answer is marked right exactly when it's the recorded one, and so exactly when its shape matches
  the reference. Reading the letters that you typed is only tested.
- The quiz that `mark` is given to name is the one that its marks came from. Writing out its options is
  only tested.
- The right, blank and fooled counts add up to the number of questions, and the grades' counts add up
  to the score.
- A blank's mark holds only its grade, and is worked out without making its question. The list of
  mistakes has each wrong answer once, in order, and nothing else. Drawing it makes no other question.
- Given a question and a choice, a mistake's row gets four views: the reference, the chosen shape, and
  the sheet's views of that choice and of the answer. That it's given your choice is only tested.
- In a mistake, picture 2 has picture 1's pose, or for a mirror image the reflected one. Picture 1 has
  the sheet's pose whenever both are clear that way. The arithmetic of the reflection is only tested.
- Page 1 gets the first five rows, page 2 the next five, and so on. A page above 1 is past the last
  exactly when it would have no rows.

## What's checked on every view
A view that fails these checks is rejected. It's proved that no question or mistake has a view that
skipped them, and the claims spell out the limits on areas, edge-on sides and angles. Measuring the
areas and angles, and finding cubes that line up, are only tested.

- On the sheet and in the key, each cube shows at least a fifth of a face's area.
- On the sheet and in all four pictures of a mistake, each cube shows at least 0.35 of a face, arms
  hide at most one face's area of each other, no side is nearly edge on, and no two cubes line up so
  as to look joined.
- However the paper is turned, the answer is at least 25° from the reference, and any two mirrored
  decoys are at least 25° from each other, even if the shape is symmetric.

## What's only tested
- Hidden faces and visible areas, against a ray tracer.
- That a chain has four or five arms, that moved decoys differ from each other, that all four choices
  are turned as far, and that the recorded turn is the smallest that leads to the answer. One
  test of the turns draws only symmetric shapes, since they're rare.
- That each letter is the answer about as often, and that without `--mirrors-only`, one mirrored decoy
  and two are both common at every grade.
- That among three mirror images, the answer's cubes aren't seen more evenly than theirs. The test
  counts 120 easy questions, so it would miss a slight lean. NOTES.md gives one that's accepted.
- That a seed's questions at different grades, or with and without `--mirrors-only`, share letters and
  shapes only by chance, and that with `--grade`, a longer quiz begins with a shorter one's questions.
- That two sample seeds keep their answers, one of them at each grade too, and the other with
  `--mirrors-only`.
- That the search for a question ends. It takes about a hundredth of a second. With `--mirrors-only` it
  takes from a twentieth for a hard one to a third for an easy one.
- That there's always another side from which a mistake's first two pictures are clear. The test tries
  every chain that can be grown, with each of its decoys.
- What `mark` prints, against marking by hand from the printed key, and what each command refuses.
- The SVG, by tests that see only what's printed. They read it themselves, and no browser draws it.
  - They rebuild each shape from its polygons, solve the question, measure the turn, and compare what
    they find with the key, going by the letter under each choice.
  - They read the axis and the direction from the key's arrow, turn the first stage by each caption,
    and expect the stage that's drawn, with the same end arm red and nothing else.
  - In every picture, each polygon is a face of the shape, nearer faces cover farther ones, the limits
    above hold, and some of each cube's color is left between the outlines.
  - The four choices are all blue, and two of one shape are at least 30° apart. The reference is
    upright. A row's pictures have one scale, and don't run into each other or off the page.
  - They compare each mistake with the sheet and the key, and expect the reflection about its dashed
    line or just the one arm moved, with the same arm red in all four pictures. They work out
    from the pictures whether it should say "tipped over", "from another side" or neither.
  - A page has the rows of the whole. Without `--mirrors-only`, a sample sheet, key, set of marks and
    page of mistakes keep their checksums, leaving out the line of `mark` that names the quiz.
  - Five rows fit in 210 by 275 mm, with the heading above them and the footer below.
  - No words run into others or pass the margins, for any length of seed, count and page number. This
    goes by the widths of Helvetica, which Arial and Liberation Sans share. A viewer with none of those
    may use a wider font.
