# Reviews

## 2027-01-08, at 432abbd
I found no wrong question, key, mark or mistake. The one bug is cosmetic.

### Bug
1. **A ten-digit question number runs into the key's "Answer".**
   - Input: `turned key -s 7 -n 1000000000 --page 200000000`, viewed in Chromium.
   - Right: the last row's number stands apart from "Answer D". `--questions` goes up to 4294967295,
     and NOTES.md says "Nothing on a page overlaps or is cut off."
   - Seen: "1000000000Answer D", with the A printed over the last 0. Nine digits fit, so hardly anyone
     will meet this.

### For the owner to decide
README.md or NOTES.md already names the first three.
- **A forgotten option marks another quiz, with no warning.** CCBBC is all right for page 1 of
  `sheet -s 7 -n 20`, but `mark -s 7 --answers CCBBC` says "Score: 3 of 5". CCCDD is all right for
  `sheet -s 7 --mirrors-only`, and gets 3 of 5 too if `mark` isn't given the switch. Should `mark` say
  which quiz it marked, as the other three commands' footers do?
- **The answer can be found without looking at the first shape.** Picking the choice that the others
  are one change away from won about 85 times in 100. With `--mirrors-only` it always wins, since the
  answer is the odd one out. Someone could learn this trick in place of the skill.
- **The lean in NOTES.md's open question is real.** In 1,400 easy questions with `--mirrors-only`,
  guessing by the angle of view won 31 times in 100 at 40°, and 28 at 60°, where chance is 25.
- **Shapes repeat.** About half of all runs of twenty questions at one grade have the same first shape
  twice. With `--mirrors-only -g hard` it's 7 in 10, and 4,500 questions had only 441 shapes. No rule
  forbids it, but SPEC.md's aim is practice that can't be memorized.

### What I tried
- A separate solver rebuilt the shapes of 8,400 questions from the sheet's SVG alone, 900 of them with
  `--mirrors-only`. Each had one match, and no hidden cube. The letter, the smallest turn, the grade,
  the decoys' kinds and the 25° and 30° limits all held. So did the key's first and last stages, and
  the mark and the mistake's row for one wrong answer each. I saw the key's middle stages and its arrow
  only by eye.
- Guessing by the cubes' angles, or a picture's size or number of faces, over 38,000 questions. Beyond
  the lean above, only size helped much: at 40°, the picture whose width and height are nearest the
  first shape's is right about 36 times in 100. I count that as telling by the shapes.
- Letters across grades, the switch and neighboring seeds agreed only by chance. Pages have the rows of
  the whole. 64 runs without the switch gave just what the build from before it gives.
- The edges of each option, repeated options, answers such as `--`, `--a` and bytes that aren't UTF-8,
  and mistakes with no wrong answers.
- `--out` to a link, a folder and an odd name, and printing to a full disk. A refused, interrupted or
  killed run leaves the old file as it was.
- In Chromium, the longest footers stay on the paper, and five questions print on one Letter page.
