# Reviews

## 2027-01-08, at 432abbd
I found no wrong question, key, mark or mistake. The one bug is cosmetic.

### Bug
1. **A ten-digit question number runs into the key's "Answer".**
   - Input: `turned key -s 7 -n 1000000000 --page 200000000`, viewed in Chromium.
   - Right: the last row's number stands apart from "Answer D". `--questions` goes up to 4294967295,
     and NOTES.md says "Nothing on a page overlaps or is cut off."
   - Seen: "1000000000Answer D", with the A printed over the last 0. Nine digits fit, so hardly anyone
     will meet this.

### For the owner to decide
README.md or NOTES.md already names the first three.
- **A forgotten option marks another quiz, with no warning.** CCBBC is all right for page 1 of
  `sheet -s 7 -n 20`, but `mark -s 7 --answers CCBBC` says "Score: 3 of 5". CCCDD is all right for
  `sheet -s 7 --mirrors-only`, and gets 3 of 5 too if `mark` isn't given the switch. Should `mark` say
  which quiz it marked, as the other three commands' footers do?
- **The answer can be found without looking at the first shape.** Picking the choice that the others
  are one change away from won about 85 times in 100. With `--mirrors-only` it always wins, since the
  answer is the odd one out. Someone could learn this trick in place of the skill.
- **The lean in NOTES.md's open question is real.** In 1,400 easy questions with `--mirrors-only`,
  guessing by the angle of view won 31 times in 100 at 40°, and 28 at 60°, where chance is 25.
- **Shapes repeat.** About half of all runs of twenty questions at one grade have the same first shape
  twice. With `--mirrors-only -g hard` it's 7 in 10, and 4,500 questions had only 441 shapes. No rule
  forbids it, but SPEC.md's aim is practice that can't be memorized.

### What I tried
- A separate solver rebuilt the shapes of 8,400 questions from the sheet's SVG alone, 900 of them with
  `--mirrors-only`. Each had one match, and no hidden cube. The letter, the smallest turn, the grade,
  the decoys' kinds and the 25° and 30° limits all held. So did the key's first and last stages, and
  the mark and the mistake's row for one wrong answer each. I saw the key's middle stages and its arrow
  only by eye.
- Guessing by the cubes' angles, or a picture's size or number of faces, over 38,000 questions. Beyond
  the lean above, only size helped much: at 40°, the picture whose width and height are nearest the
  first shape's is right about 36 times in 100. I count that as telling by the shapes.
- Letters across grades, the switch and neighboring seeds agreed only by chance. Pages have the rows of
  the whole. 64 runs without the switch gave just what the build from before it gives.
- The edges of each option, repeated options, answers such as `--`, `--a` and bytes that aren't UTF-8,
  and mistakes with no wrong answers.
- `--out` to a link, a folder and an odd name, and printing to a full disk. A refused, interrupted or
  killed run leaves the old file as it was.
- In Chromium, the longest footers stay on the paper, and five questions print on one Letter page.

## 2027-01-09, at 18c4d0c
A second review of the same code, looking where the first didn't. I found no new bug. The first
review's bug and questions are still open.

### For the owner to decide
- **A mistake sometimes tips the first shape onto another side.** NOTES.md says that when the sheet's
  view won't do, pictures 1 and 2 are "seen upright from a nearby side". The cubes always stand
  upright, but the shape doesn't always keep the same side up. The pictures are still of the right
  shapes, and the row does say "from another side". Should the shape keep the sheet's way up?
  - In `mistakes -s 11 -g easy --answers --C--`, a zigzag that lies flat on the sheet stands on end
    in picture 1. That's a turn of 82°, to explain a question of 60°.
  - It happened in 94 of 16,659 rows with a moved arm, 2,541 of which were from another side. The
    usual turn to another side is 36°. The largest was 132°, for answer A to question 115 of
    `-s 4 -n 150 -g medium`.
- **Answers typed with spaces but no quotes get a puzzling refusal.** `mark -s 7 --answers CC CBB`
  says only "it doesn't take any operands". The help says that spaces are ignored, and NOTES.md that
  every refusal names the option. Nothing is marked wrongly.

### What I tried
- The key's arrow and middle stages, which the first review saw only by eye. For 10,170 questions, 720
  of them with `--mirrors-only`, a separate checker read the axis and direction from the arrow, and
  turned the first stage by each caption. Every stage's faces and red arm were where it expected.
- Rays cast at the middle stages of 1,875 of those found no face that should be hidden, and none
  missing. The least color that a cube kept between its outlines was about 0.14 of a face.
- All three wrong answers to each of the 10,170, so 30,510 rows of mistakes. None panicked. Pictures 3
  and 4 were the sheet's, and picture 2 was the reflection or had just the one arm moved. The same arm
  was red in all four, and another side was always at least 25° away.
- In Chromium, the six pictures whose cubes came nearest to looking joined can still be read. 108 long
  footers, on both sides of the change to smaller type, stay on the paper.
- 420 seeds, including the powers of two from 512 up and the largest, shared no row among 10,080.
- `stet build` and `stet release` give the same keys, and so do one core and another locale. The
  slowest of 1,500 easy questions with `--mirrors-only` took 1.2 seconds.
- `--out` to a named pipe, to /dev/stdout while appending, and over a private file, which stays
  private. Four runs saving to one file at once left one whole sheet. Twelve sheets begun at once
  without `--seed` got twelve seeds.
- Misspelled switches, a value for `--mirrors-only`, numbers such as `0x10` and `1e1`, and huge page
  numbers are all refused with 2.
