title: Now the Day Is Over
|:
section: Verse, 8 bars, page 12
  cue 1: Now the day is over
  cue 2: Now the darkness gathers
  cue 3: Jesus, give the weary
  cue 4: Grant to little children
  cue 5: When the morning wakens
:| 5 times
section: Amen, 2 bars, page 12
cut: Verse, pass 4
