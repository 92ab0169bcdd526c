#!/bin/sh
# Whichever list is given, and however, the one that --out names is still there afterward.
set -eu

list='section: Verse, 8 bars, page 1'

by_name() { "$PROGRAM" song.txt "$@"; }
by_link() { "$PROGRAM" link.txt "$@"; }
redirected() { "$PROGRAM" "$@" < song.txt; }
piped() { cat song.txt | "$PROGRAM" "$@"; }
by_named_pipe() { cat song.txt | "$PROGRAM" /dev/stdin "$@"; }
with_a_line_added() { { cat song.txt; echo 'cue: Sing'; } | "$PROGRAM" "$@"; }
another_song() { echo 'section: Amen, 8 bars, page 1' | "$PROGRAM" "$@"; }

failed=0
for give in by_name by_link redirected piped by_named_pipe with_a_line_added another_song; do
  for out in song.txt ./song.txt "$PWD/song.txt" link.txt hard-link.txt; do
    echo "$list" > song.txt
    ln -sf song.txt link.txt
    ln -f song.txt hard-link.txt
    code=0
    $give -o "$out" 2> err || code=$?
    if [ "$code" != 2 ] || [ "$(cat "$out")" != "$list" ]; then
      echo "$give, with -o ${out##*/}: exited with $code"
      failed=1
    fi
  done

  # Any other file is replaced, even one of the list's size, and a pipe is written to.
  echo "$list" > song.txt
  tr : ' ' < song.txt > other
  $give -o other
  grep -qF 'Total: 8 bars' other
  $give -o /dev/stdout | cmp - other

  # So are an earlier map, an earlier listing, and a file that's open as standard output.
  $give --text -o other
  $give --text | cmp - other
  $give -o other
  $give -o /dev/stdout > twice
  $give -o /dev/stdout >> twice
  cat other other | cmp - twice
done

exit $failed
