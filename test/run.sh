#!/bin/sh
# Runs the built program, $PROGRAM, on real files. It starts in an empty folder.
set -eu

echo 'section: Verse, 8 bars, page 1' > song.txt
"$PROGRAM" song.txt -o order.txt
grep -q 'Verse' order.txt

code=0
echo 'chorus' | "$PROGRAM" 2> err || code=$?
test "$code" = 1
grep -qF 'line 1, "chorus"' err
