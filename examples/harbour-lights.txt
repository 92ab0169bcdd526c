title: Harbour Lights

section: Intro, 4 bars, page 1
|:
Segno
section: Verse, 8 bars, pages 1-2
  cue 1: The boats come home
  cue 2: The nets are dry
  cue 3: And when I sail (softly)
section: Chorus, 8 bars, page 2
  cue: Shine, harbour lights
To Coda
ending 1
section: Turnaround, 2 bars, page 3
:|
ending 2
section: Link, 2 bars, page 3
section: Piano solo, 8 bars, page 3
section: Bridge, 12 bars, pages 3-4
  cue: Far from the shore
D.S. al Coda
Coda
section: Last chorus, 6 bars, page 5
  cue: Shine on, shine on

cut: Piano solo
total: 74 bars
