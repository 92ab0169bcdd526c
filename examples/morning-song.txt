title: Morning Song

section: Intro, bars 1-4, page 1
|:
section: Verse, bars 5-20, pages 1-2
  page 2 starts at bar 13
  cue 1: The sun is up
  cue 2: The larks are high
section: Chorus, 12 bars, page 3
:|
section: Solo, 8 bars, page 3
section: Close, 4 bars, page 4

cut: bars 13-16, pass 2
cut: Solo
