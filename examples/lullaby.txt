title: Lullaby
|:
section: Verse, 8 bars, pages 1-2
  cue 1: The day is done
  cue 2: The stars come out
:|
section: Amen, 2 bars, page 3
