#!/bin/sh
# Maps songs far larger than any real one, to catch work that grows faster than the map does.
set -eu

# Two thousand movements, each with a repeat, a cut, a return and a coda: 30 bars in each.
awk 'BEGIN { for (n = 1; n <= 2000; n++) {
  print "Segno " n "\n|:\nsection: V" n ", 8 bars, page " n "\n:|\nTo Coda " n
  print "section: B" n ", 4 bars, page " n "\nD.S. " n " al Coda " n " with repeats\nCoda " n
  print "section: C" n ", 2 bars, page " n "\ncut: V" n ", pass 2"
} }' > movements.txt
timeout 60 "$PROGRAM" movements.txt -o movements.svg 2> err
grep -qF 'Total: 60,000 bars' movements.svg
grep -qF "width='1mm' height='250mm'" movements.svg
grep -qF 'may be hard to read' err
test "$(grep -c 'Leave out: ' movements.svg)" = 2000

# The longest repeat that's allowed, sung twice.
printf 'section: Chant, 1 bar, page 1\n:| 999 times\nD.C. with repeats\n' > chant.txt
timeout 60 "$PROGRAM" chant.txt -o chant.svg
grep -qF '1,998 bars, 1,997 jumps' chant.svg
grep -qF 'Repeat: Chant (1001st–1998th)' chant.svg

# The same repeat of 200 sections, which is listed just twice.
awk 'BEGIN { for (n = 1; n <= 200; n++) print "section: V" n ", 1 bar, page 1"; print ":| 999 times" }' > vamp.txt
timeout 60 "$PROGRAM" vamp.txt --text > vamp.out
test "$(grep -c ' 2nd–999th ' vamp.out)" = 200
test "$(wc -l < vamp.out)" -eq 402

# Every section goes back to the top, which makes a very wide map with very long lines under it.
awk 'BEGIN { for (n = 1; n <= 500; n++) print "section: V" n ", 1 bar, page " n "\nD.C." }' > wide.txt
timeout 60 "$PROGRAM" wide.txt -o wide.svg
grep -qF 'Total: 125,750 bars' wide.svg

# Nearly all of that is cut, which makes one very long note.
echo 'cut: V1, pass 2, through V500' >> wide.txt
timeout 60 "$PROGRAM" wide.txt -o wide.svg
grep -qF 'Total: 501 bars' wide.svg
test "$(timeout 60 "$PROGRAM" wide.txt --text | grep '^Leave out: ' | tr , '\n' | wc -l)" = 125249

# The work doesn't grow with a section's bars, or this one would never be done.
printf 'section: Drone, bars 1-1000000000000000, page 1\n:|\ncut: bars 2-999999999999999, pass 2\n' > drone.txt
timeout 60 "$PROGRAM" drone.txt -o drone.svg
grep -qF 'Total: 1,000,000,000,000,002 bars' drone.svg
timeout 60 "$PROGRAM" drone.txt --text | grep -qF 'after bar 1 go to bar 1000000000000000, page 1'

# A million bars, with 2,000 page starts and a cut of ten bars before each, the second time round.
awk 'BEGIN { print "section: Long, bars 1-1000000, pages 1-2001\n:|"; for (n = 1; n <= 2000; n++) {
  print "page " n + 1 " starts at bar " n * 500 "\ncut: bars " n * 500 - 10 "-" n * 500 - 1 ", pass 2"
} }' > long.txt
timeout 60 "$PROGRAM" long.txt -o long.svg
grep -qF 'Total: 1,980,000 bars' long.svg
grep -qF 'after bar 999989 go to bar 1000000, page 2001' long.svg
