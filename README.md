# Turned or Mirrored

This program makes mental rotation questions, for people who are practicing for spatial aptitude tests
and have memorized the few sheets available. Each question shows a bent chain of cubes, and four more
from other angles. One of the four is the same shape, turned. The others are mirror images, or have one
arm moved.

## Sitting a test
Build the program, and make a sheet of five questions:

    stet build -o out/turned
    out/turned sheet --seed 7 --out sheet.svg

Open sheet.svg in a browser to view or print it. Then mark your answers, with the same options:

    out/turned mark --seed 7 --answers CB-DB

That prints:

    1 C right (easy, 40°)
    2 B wrong (easy, 60°): mirror image, the answer is C
    3 blank
    4 D wrong (hard, 160°): one arm moved, the answer is B
    5 B right (hard, 180°)
    Score: 2 of 5, 1 blank
    Easy: 1 of 2
    Medium: 0 of 1
    Hard: 1 of 2
    Fooled by a mirror image: 1 of 3
    Fooled by a moved arm: 1 of 4
    Marked as --seed 7 --questions 5. Check these against the foot of your sheet.

Give a letter from A to D for each question, in either case, or `-` for a blank. Spaces and commas are
ignored, but answers with spaces need quotes. The "Fooled by" lines count only the questions that you
answered and that offered such a choice.

Now see why two answers were wrong, and look at the key, which shows each shape turning in stages to
meet its answer:

    out/turned mistakes --seed 7 --answers CB-DB --out mistakes.svg
    out/turned key --seed 7 --out key.svg

In mistakes.svg, each wrong answer gets a row of four pictures, with the same end arm red in all of them:

1. The first shape.
2. Your choice, turned to make the difference plain. A mirror image faces picture 1 across a dashed
   line. With a moved arm, it stands as picture 1 does, so that only the red arm differs.
3. Your choice, as on the sheet.
4. The answer, as on the sheet.

If picture 2 wouldn't be clear, the first two are seen from another side, or now and then tipped over,
and the row says which. The key shows every answer, but `mark` and `mistakes` give away nothing about a
blank except its grade, so you can mark half a test and carry on.

## Choosing the questions
These four options decide the questions, so give the same ones to all four commands.

| Option | What it does |
|-|-|
| `--seed N` | It picks the questions. A sheet without one gets new questions each time, and has the command for its key at its foot. |
| `--questions N` | It says how many there are. The usual number is five. |
| `--grade G` | It makes them all `easy`, `medium` or `hard`. Without it, they rise from easy to hard. |
| `--mirrors-only` | It makes every wrong choice a mirror image, so `mark` always says "Fooled by a moved arm: 0 of 0". |

An easy question's answer is turned by 40° or 60°, a medium one's by 80°, 100° or 120°, and a hard one's
by 140°, 160° or 180°. One seed gives unrelated questions at each grade, and with `--mirrors-only`.

Five questions take 210 by 275 mm, which fits a page of A4 or US Letter. More make one taller page, so
use `--page` to print them five at a time. It works for `key` and `mistakes` too.

    for page in 1 2 3 4; do
      out/turned sheet --seed 7 --questions 20 --page $page --out sheet-$page.svg
    done

To mark just one page, keep the whole test's `--questions`, and give blanks for the rest:

    out/turned mark --seed 7 --questions 20 --answers "CCBBC ----- ----- -----"

Without `--out`, a command prints what it makes. It exits with 2 if it refuses the command line, and with
1 if it can't save the file. `out/turned --help` lists the options and their short forms.

## Limits
- `mark` can't know which sheet you hold. If you leave out or change an option, it may mark your answers
  against other questions, so check its last line against the foot of your sheet.
- A key has to come from the same version of the program as its sheet.
- Every wrong choice is made from the first shape, so comparing the four choices with each other usually
  finds the answer, even without looking at that shape. That takes mental rotation too.
- Each question's shape is grown by itself, so a quiz can have one shape twice.
- On easy questions with `--mirrors-only`, the pictures' angles give a slight hint of the answer. Rule 7
  in NOTES.md says how slight.
- Questions with `--mirrors-only` take longer to find, so a test of twenty can take a few seconds.
- The pages are laid out for Helvetica, Arial or Liberation Sans. In a viewer with none of those, words
  may be too wide for their places.

## What's proved and what's only tested
The proofs are about the questions and the marks as the program records them, before they're drawn or
printed. `stet prove` shows that these always hold:

- The first shape is an unbroken chain of 9 to 12 cubes that doesn't touch itself.
- Exactly one choice matches it under the 24 rotations of a cube, and that one is recorded as the answer.
- Each wrong choice is what it's recorded as: the mirror image, or the shape with one end arm moved. In a
  quiz of mirrors only, it's always the mirror image.
- A shape that equals its own mirror image never gets that as a wrong choice.
- Apart from its number, a row of the sheet is made from its grade and its five pictures alone, so
  nothing is added that marks the answer out.
- An answer is marked right exactly when its shape matches the first one, and the totals add up.
- A blank's mark holds only its grade. The list of mistakes has each wrong answer once, and nothing else.
- Page 1 gets the first five rows, page 2 the next five, and so on.

The program measures every view, and rejects one that hides a cube. On the sheet and in the mistakes it
also rejects one that's hard to read, and it rejects a question that turning the paper would solve. It's
proved that no view skips these checks.

The rest is only tested, by `stet test --scripts`. That includes the geometry behind those checks and
behind the turns and their grades, reading the command line and your answers, and everything that's drawn
or printed. It's also only tested that the four commands agree on the questions, that a seed keeps its
questions, that each letter is the answer about as often, and that the search for a clear view succeeds.

The tests have models of their own. They compare hidden faces with a ray tracer, rebuild each shape from
the SVG and solve the question, mark answers by hand from the key, and proofread the layout. They read the
SVG themselves, and no browser draws it.
