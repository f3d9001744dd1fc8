#!/bin/sh
# Runs the built program, $PROGRAM, in an empty folder.
set -eu

"$PROGRAM" sheet --seed 7 --out sheet.svg
"$PROGRAM" sheet --seed 7 | cmp - sheet.svg

# A file that can't be saved is reported.
code=0
"$PROGRAM" sheet --out missing/sheet.svg 2> err || code=$?
test "$code" = 1
grep -q 'no such file or folder' err
