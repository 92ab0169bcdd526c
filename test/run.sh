#!/bin/sh
# Runs the built program, $PROGRAM, on real files. It starts in an empty folder.
set -eu

cat > song.txt <<'END'
title: Rock & <Roll>
section: Verse, 8 bars, page 1
Fine
section: Bridge, 4 bars, page 2
D.C. al Fine
END
"$PROGRAM" song.txt -o map.svg
grep -qF '<title>Rock &amp; &lt;Roll&gt;</title>' map.svg
grep -qF 'Total: 20 bars' map.svg
"$PROGRAM" < song.txt | cmp - map.svg
"$PROGRAM" song.txt --text | grep -qF '(1) D.C. al Fine - TURN BACK to page 1'

code=0
grep -v '^Fine' song.txt | "$PROGRAM" -o refused.svg 2> err || code=$?
test "$code" = 1
test ! -e refused.svg
grep -qF 'line 4, "D.C. al Fine": no Fine is met' err
