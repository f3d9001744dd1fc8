# Turned or Mirrored

Makes mental rotation questions, for practicing spatial aptitude tests. Each question shows a bent
chain of cubes, and four more from other angles. One is the same shape, turned. The others are
mirror images, or have one arm moved. The key shows the shape turning in stages to meet the answer.

Build it with `stet release -o out/turned`, and then:

    out/turned sheet --seed 7 --out sheet.svg    # a page of five questions, easy to hard
    out/turned key --seed 7 --out key.svg        # its key
    out/turned sheet --grade hard --questions 20 > hard.svg

Open the files in a browser to view or print them. Five questions take 210 by 275 mm, which fits a
page of A4 or US Letter. More make one taller page, so to print more, make several sheets.

Without `--seed` you get new questions each time, and the foot of the sheet has the command for its
key. A key needs all the same options as its sheet, and has to come from the same version of the
program. One seed gives unrelated questions at each grade.

| Grade | The answer is turned by |
|-|-|
| easy | 40° or 60° |
| medium | 80°, 100° or 120° |
| hard | 140°, 160° or 180° |

Every wrong choice is made from the first shape, so comparing the four choices with each other
usually finds the answer, even without looking at that shape. That takes mental rotation too.

It exits with 2 for a wrong option, and with 1 if it can't save the file.

## What's proved
The proofs are about shapes, poses and which of them each drawing is given. They stop before a
view's faces are worked out, and before any SVG is written.

- Every reference is an unbroken chain of 9 to 12 cubes that doesn't touch itself.
- Exactly one of the four shapes matches the reference under the 24 rotations of a cube, and it's
  the one that's recorded as the answer.
- Each of the others is what it's recorded as. It's either the reference's mirror image, or the
  reference with one end arm swung about its bend, and all its other cubes left in place. A moved arm
  is straight and square to the next, doesn't touch the rest, and never makes the mirror image.
- A shape that equals its own mirror image never gets a mirrored decoy.
- A question's views are of those shapes, in order. The answer's pose is the reference's, turned by
  the recorded turn. The key's five stages are the reference's view, that shape after a quarter,
  a half and three quarters of the turn, and the answer's view. The arithmetic of a turn is only
  tested.
- The recorded turn has the grade that was asked for, and a larger turn never has an easier grade.
  Where each grade begins, and which one is asked for in each row, are only tested.
- Questions that differ in their number, their grade or their `--grade` are assigned different
  streams of random numbers. That they're made from those, and come out unrelated, is only tested.
- A row of the sheet is drawn from the grade and the faces of its five pictures alone, so it can't
  depend on which choice is recorded as the answer.

## What's checked on every view
A view that fails these checks is rejected. It's proved that no question has a view that skipped
them, and the claims spell out the limits on areas, edge-on sides and angles. Measuring the areas and
angles, and finding cubes that line up, are only tested.

- On the sheet and in the key, each cube shows at least a fifth of a face's area.
- On the sheet, each cube shows at least 0.35 of a face, arms hide at most one face's area of each
  other, no side is nearly edge on, and no two cubes line up so as to look joined.
- However the paper is turned, the answer is at least 25° from the reference, and two mirrored decoys
  are at least 25° from each other, even if the shape is symmetric.

## What's only tested
- Hidden faces and visible areas, against a ray tracer.
- That a chain has four or five arms, that moved decoys differ from each other, that all four choices
  are turned as far, and that the recorded turn is the smallest that leads to the answer. One
  test of the turns draws only symmetric shapes, since they're rare.
- That each letter is the answer about as often, and that one mirrored decoy and two are both common
  at every grade.
- That a seed's questions at different grades share letters and shapes only by chance, and that with
  `--grade`, a longer quiz begins with a shorter one's questions.
- That two sample seeds keep their answers, and one of them at each grade too.
- That the search for a question ends. It takes about a hundredth of a second.
- The SVG, by tests that see only what's printed. They read it themselves, and no browser draws it.
  - They rebuild each shape from its polygons, solve the question, measure the turn, and compare what
    they find with the key, going by the letter under each choice.
  - They read the axis and the direction from the key's arrow, turn the first stage by each caption,
    and expect the stage that's drawn, with the same end arm red and nothing else.
  - In every picture, each polygon is a face of the shape, nearer faces cover farther ones, the limits
    above hold, and some of each cube's color is left between the outlines.
  - The four choices are all blue, and two of one shape are at least 30° apart. The reference is
    upright. A row's pictures have one scale, and don't run into each other or off the page.
  - Five questions fit in 210 by 275 mm, with the heading above them and the footer below.
