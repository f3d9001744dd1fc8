# Turned or Mirrored

Makes mental rotation questions, for practicing spatial aptitude tests. Each question shows a bent
chain of cubes, and four more from other angles. One is the same shape, turned. The others are
mirror images, or have one arm moved. The key shows the shape turning in stages to meet the answer.

Build it with `stet release -o out/turned`, and then:

    out/turned sheet --seed 7 --out sheet.svg    # an A4 page of five questions, easy to hard
    out/turned key --seed 7 --out key.svg        # its key
    out/turned sheet --grade hard --questions 20 > hard.svg

Open the files in a browser to view or print them. More than five questions make one taller page,
so to print more, make several sheets. Without `--seed` you get new questions each time, and the
foot of the sheet has the command for its key. A key needs all the same options as its sheet.

| Grade | The answer is turned by |
|-|-|
| easy | 40° or 60° |
| medium | 80°, 100° or 120° |
| hard | 140°, 160° or 180° |

It exits with 2 for a wrong option, and with 1 if it can't save the file.

## What's proved
- Exactly one of the four shapes matches the reference under the 24 rotations of a cube, and it's
  the one that's recorded as the answer.
- A shape that equals its own mirror image never gets a mirrored decoy. A decoy that's recorded as a
  mirror image is one, and a decoy that's recorded as having an arm moved isn't.
- A question's views are of those shapes, in order. The key's stages begin with the reference's view
  and end with the answer's.
- The recorded turn has the grade that was asked for, and a larger turn never has an easier grade.

## What's checked on every view
Each cube has to show at least a tenth of a face's area, on the sheet and in the key's stages, or the
view is rejected. Measuring that area is only tested.

## What's only tested
- Hidden faces and visible areas, against a ray tracer.
- That a moved-arm decoy differs by just one end arm, and that the recorded turn is the smallest that
  takes the reference to the answer.
- The SVG itself. A test rebuilds each shape from the sheet's polygons alone, solves the question,
  measures the turn, and compares what it finds with the key.
- That the search for a question ends. It takes about a hundredth of a second.
