#!/bin/sh
# However the list is given, and whatever --out calls its file, the list is still there afterward.
set -eu

list='section: Verse, 8 bars, page 1'

by_name() { "$PROGRAM" song.txt "$@"; }
by_link() { "$PROGRAM" link.txt "$@"; }
redirected() { "$PROGRAM" "$@" < song.txt; }
piped() { cat song.txt | "$PROGRAM" "$@"; }
by_named_pipe() { cat song.txt | "$PROGRAM" /dev/stdin "$@"; }

failed=0
for give in by_name by_link redirected piped by_named_pipe; do
  for out in song.txt ./song.txt "$PWD/song.txt" link.txt hard-link.txt; do
    echo "$list" > song.txt
    ln -sf song.txt link.txt
    ln -f song.txt hard-link.txt
    code=0
    $give -o "$out" 2> err || code=$?
    if [ "$code" != 2 ] || [ "$(cat "$out")" != "$list" ]; then
      echo "$give, with -o ${out##*/}: exited with $code"
      failed=1
    fi
  done

  # Any other file is replaced, even one of the list's size, and a pipe is written to.
  echo "$list" > song.txt
  tr 8 9 < song.txt > other
  $give -o other
  grep -qF 'Total: 8 bars' other
  $give -o /dev/stdout | cmp - other
done

exit $failed
