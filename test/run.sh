#!/bin/sh
# Runs the built program, $PROGRAM, in an empty folder.
set -eu

# --out saves what would have been printed.
"$PROGRAM" sheet --seed 7 --out sheet.svg
"$PROGRAM" sheet --seed 7 | cmp - sheet.svg

# A file that can't be saved is reported.
code=0
"$PROGRAM" sheet --out missing/sheet.svg 2> err || code=$?
test "$code" = 1
grep -q 'no such file or folder' err

# A long key is written to its end.
"$PROGRAM" key --seed 1 --questions 300 > key.svg
test "$(grep -c '>Answer ' key.svg)" = 300
test "$(tail -n 1 key.svg)" = '</svg>'

# No letter is a good guess.
for letter in A B C D; do
  count=$(grep -c ">Answer $letter<" key.svg)
  test "$count" -gt 50
  test "$count" -lt 100
done

# One mirrored decoy and two are both common at every grade, though two are harder to place.
for grade in easy medium hard; do
  "$PROGRAM" key --seed 1 --questions 200 --grade "$grade" > key.svg
  some=$(grep -c 'mirror image' key.svg)
  two=$(grep -c 'mirror image.*mirror image' key.svg)
  test "$two" -gt 50
  test "$((some - two))" -gt 50
done

# The longest sheet would take years, but its rows are printed as they're made.
"$PROGRAM" sheet --seed 18446744073709551615 --questions 4294967295 | head -n 2000 > start.svg
grep -q 'viewBox="0 0 840 824633720780"' start.svg
test "$(grep -c 'class="question"' start.svg)" -ge 5

# A seed keeps its questions, letters and pictures, so a printed sheet always matches its key, its
# marks and its mistakes. These samples pin every byte.
typed='ccbac, dadbc, -c-dc, bcbbd'
test "$("$PROGRAM" sheet -s 7 -n 20 | cksum)" = '865698805 208867'
test "$("$PROGRAM" key -s 7 -n 20 | cksum)" = '3189580947 271065'
test "$("$PROGRAM" mark -s 7 -n 20 --answers "$typed" | cksum)" = '3483021524 857'
test "$("$PROGRAM" mistakes -s 7 -n 20 --answers "$typed" | cksum)" = '1099549203 54891'
test "$("$PROGRAM" mistakes -s 7 -n 20 --answers "$typed" --page 2 | cksum)" = '2494940871 9976'

# The key's own answers get full marks, and each wrong one gets a row.
"$PROGRAM" key --seed 2 --questions 200 | sed -n 's/.*>Answer \(.\)<.*/\1/p' | tr -d '\n' > right
"$PROGRAM" mark --seed 2 --questions 200 --answers "$(cat right)" > marks.txt
grep -qx 'Score: 200 of 200, 0 blank' marks.txt
"$PROGRAM" mistakes --seed 2 --questions 200 --answers "$(tr ABCD BCDA < right)" > mistakes.svg
test "$(grep -c '>You chose ' mistakes.svg)" = 200

# These answers are about as long as Linux lets an argument be. Blanks take no time.
long="$(head -c 130999 /dev/zero | tr '\0' -)A"
"$PROGRAM" mark --seed 1 --questions 131000 --answers "$long" > marks.txt
grep -qx 'Score: 0 of 131000, 130999 blank' marks.txt
"$PROGRAM" mistakes --seed 1 --questions 131000 --answers "$long" --page 1 > mistakes.svg
grep -q '>131000<' mistakes.svg

# With --mirrors-only, every wrong answer is a mirror image.
"$PROGRAM" key -s 2 -n 20 --mirrors-only > key.svg
test "$(grep -c 'mirror image.*mirror image.*mirror image' key.svg)" = 20
wrong=$(sed -n 's/.*>Answer \(.\)<.*/\1/p' key.svg | tr -d '\n' | tr ABCD BCDA)
"$PROGRAM" mark -s 2 -n 20 --mirrors-only --answers "$wrong" > marks.txt
grep -qx 'Fooled by a mirror image: 20 of 20' marks.txt
test "$(tail -n 2 marks.txt)" = "Fooled by a moved arm: 0 of 0
Marked as --seed 2 --questions 20 --mirrors-only. Check these against the foot of your sheet."
"$PROGRAM" mistakes -s 2 -n 20 --mirrors-only --answers "$wrong" > mistakes.svg
test "$(grep -c 'stroke-dasharray' mistakes.svg)" = 20
