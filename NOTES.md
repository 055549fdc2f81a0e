# Notes

## Rules that must always hold
1. A bus never jumps. Each street of its path begins where the one before it ended, unless a break
   is declared between them.
2. A bus is never shown going the wrong way on a one-way street.
3. A committed stretch never changes, and no moment of a bus's time is reported twice.
4. The seconds given to streets and layovers add up to the time between the points.
5. Time is left out only for a bus that rests within a layover's reach and window, and such a rest
   never counts as travel time, up to the limits that README.md gives. Both are judged by the path
   that's finally printed.
6. No decision waits past the waiting limit, and no trip stays open after silence. That includes a
   still stretch that's held to be joined.
7. Thinning changes no street's travel time, and no corridor's figures.
8. No column of a schedule or a corridor file but `note` is silently ignored.
9. A street's row counts every whole drive once, except those in an unlikely detour, those of a
   parked bus and those of a bus that's going nowhere.
10. A corridor's rows count every run exactly once, and nothing else. A run's time is exactly what
    that bus added to those streets' totals.
11. A corridor of one street has the same buses and total as that street, in every period.
12. Corridors change no other line of the output.
13. But for still stretches, `--join-halts` changes no line, and those lines keep their order.
14. Each bus's driving seconds and layover seconds on each street add up to the same with
    `--join-halts` as without it.
15. Nothing is joined across a stretch that moves, a break or the end of a trip, and a halt's line
    comes out before that bus's next line.
16. A bus that really drives through a street is timed on it once, even at 4 km/h or with a
    ten-minute halt, up to the limits that README.md gives.

## Other rules
- A path may be no faster than 126 km/h, with an allowance for noise. A bus turns around only at a
  junction. One that seems to slip backward is taken to be standing, unless its points keep going
  back and it could have turned, or have faced the other way from the start.
- A halt at a turn belongs to the drive in.
- One wild point gets a break on each side, if it's off the map or no route reaches it in time.
- A shape runs straight through the earth between its points, so a part that's over about 65 km long
  is off the map in its middle.
- Between two points, driving time is divided by distance.
- A rest outside its layover's window is travel time.
- A stretch's layover seconds go to the street on which the bus rested.
- A layover whose `to` isn't after its `from` ends on the next day. One that's near no street is
  refused.
- A schedule's or a corridor file's column with no name, as after a comma at the end of the header,
  is refused too.
- A corridor file with a missing column is refused even if it has no rows, and so is an empty one.
  A schedule is only refused for a missing column once it has a row.
- Spaces around a corridor file's cells are ignored, unless the map has a street whose id has just
  those spaces. Letter case matters, so `Main` and `main` are two corridors.
- Only the first bad row of a corridor file is reported. If a corridor has a speed on only some
  rows, that's the first one that differs from the corridor's first row.
- A lap of a ring begins on the ring's first street, wherever the bus joined it.
- A corridor's row waits only for a run that may still be in a detour, so it can come out before the
  row of a street that's waiting for some other bus.
- A joined line never ends more than `--wait` after its first point after `start`, even in a
  recording, where the next point is at hand. A point that was thinned counts as a point.
- A map is refused if two streets draw their shared junction more than 10 m apart.
- A street counts toward travel times only if the bus drove all of it, in one trip, with no break.
  Ordinary stops count as travel time.
- Two opposite one-way streets between the same two junctions are one road, however far apart they
  run. Going from one to the other is turning around, and a bus that never leaves its first road is
  never timed.
- The 2 minutes limit only a detour of two stretches. A stretch is judged alone, with the one before
  it and with the one after it.
- A stretch belongs to the stay of its first point, so the one in which a bus pulls away can still
  close a loop. A loop ends the runs of corridors that the bus had begun.
- A drive belongs to the period in which the bus left the street.
- A bus's point is rejected as `out_of_order` unless it's later than its last, so repeats are too.
  But a trip's only point doesn't shut out one that's more than `--silence` earlier.
- A point is rejected if it's dated before 1970, or over 10 minutes after the machine's clock.
- The feed's time is the median of the last five buses to report, and runs on in real time when they
  fall silent. The limits are looked at every 5 s of that time, so they can be a few seconds late.
- The limits are also looked at when the feed's time jumps back by over `--silence`. If it keeps
  doing so in a large fleet, that's only about once in as many lines as there are open trips.
- If three of those five are ahead, periods are published early, and other buses' rows are `late`.
- Those five buses measure a wait by their own clocks, so late buses and wrong clocks cut it short
  by no more than the time between two of their points. But three that are newly heard, and are
  ahead, look like a gap in a recording, which can close trips once.
- The limits also run in real time, from when a point arrives. A recording has no real time to speak
  of, so there a silent bus whose clock is ahead of the others' is closed that much later.
- The worker is under load when it spent over half of the last second matching, or waiting for its
  output to be read. Points are never thinned on a street with a layover.
- Every vehicle's name is remembered until the worker stops, so names should be reused across trips.
- A restart resumes nothing. An orderly stop prints all that's pending, and a kill loses it.
