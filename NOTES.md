# Notes

## Rules that must always hold
1. A bus never jumps, and never goes the wrong way on a one-way street. Each street of its path
   begins where the one before it ended, unless a break is declared between them.
2. A committed stretch never changes, and no moment of a bus's time is reported twice.
3. The seconds given to streets and layovers add up to the time between the points.
4. Time is left out only for a bus that rests within a layover's reach and window, and such a rest
   never counts as travel time, up to the limits that README.md gives. Both are judged by the path
   that's finally printed.
5. No decision waits past the waiting limit, and no trip stays open after silence. That includes a
   still stretch that's held to be joined.
6. A street's row counts every whole drive once, even at 4 km/h or with a ten-minute halt, up to the
   limits that README.md gives. It leaves out those in an unlikely detour, those of a parked bus and
   those of a bus that's going nowhere.
7. A corridor's rows count every run exactly once, and nothing else. A run's time is exactly what
   that bus added to those streets' totals, so a corridor of one street has that street's buses and
   total in every period.
8. Thinning changes no street's travel time, and no corridor's figures.
9. `--join-halts` joins only a bus's still stretches that follow one another in one trip, and keeps
   its driving and layover seconds on each street. A halt's line comes out before that bus's next
   line, and the other lines stay the same and in order.
10. No column of a schedule or a corridor file but `note` is silently ignored.

## Other rules
### Files
- A map is refused if two streets draw their shared junction more than 10 m apart.
- A shape runs straight through the earth between its points, so a part that's over about 65 km long
  is off the map in its middle.
- A layover whose `to` isn't after its `from` ends on the next day. One that's near no street is
  refused.
- A schedule's or a corridor file's column with no name, as after a comma at the end of the header,
  is refused.
- A corridor file with a missing column is refused even if it has no rows, and so is an empty one.
  A schedule is only refused for a missing column once it has a row.
- Spaces around a corridor file's cells are ignored, unless the map has a street whose id has just
  those spaces. Letter case matters, so `Main` and `main` are two corridors.
- Only the first bad row of a corridor file is reported. If a corridor has a speed on only some
  rows, that's the first one that differs from the corridor's first row.

### The feed and its time
- A bus's point is rejected as `out_of_order` unless it's later than its last, so repeats are too.
  But a trip's only point doesn't shut out one that's more than `--silence` earlier.
- A point is rejected if it's dated before 1970, or over 10 minutes after the machine's clock.
- The feed's time is the median of the last five buses to report, and runs on in real time when they
  fall silent. If three of those five are ahead, periods are published early.
- Those five buses measure a wait by their own clocks, so late buses and wrong clocks cut it short
  by no more than the time between two of their points. But three that are newly heard, and are
  ahead, look like a gap in a recording, which can close trips once.
- `--wait` and `--silence` also run in real time, from when a point arrives. A recording has no real
  time to speak of, so there a silent bus whose clock is ahead of the others' is closed that much
  later.
- Those two limits are looked at every 5 s, so they can be a few seconds late. They're also looked
  at when the feed's time jumps back by over `--silence`. If it keeps doing so in a large fleet,
  that's only about once in as many lines as there are open trips.
- Every vehicle's name is remembered until the worker stops, so names should be reused across trips.
- A restart resumes nothing, so a kill loses all that's pending.

### Paths
- A path may be no faster than 126 km/h, with an allowance for noise. One wild point gets a break on
  each side, if it's off the map or no route reaches it in time.
- A bus that seems to slip backward is taken to be standing, unless its points keep going back and
  it could have turned, or have faced the other way from the start.
- Two opposite one-way streets between the same two junctions are one road, however far apart they
  run. Going from one to the other is turning around.
- Between two points, driving time is divided by distance, and layover seconds go to the street on
  which the bus rested.
- The worker is under load when it spent over half of the last second matching, or waiting for its
  output to be read. Points are never thinned on a street with a layover.
- A joined line never ends more than `--wait` after its first point after `start`, even in a
  recording, where the next point is at hand. A point that was thinned counts as a point.

### Travel times
- A halt at a turn belongs to the drive in.
- A stretch belongs to the stay of its first point, so the one in which a bus pulls away can still
  close a loop. A loop ends the runs of corridors that the bus had begun.
- A lap of a ring begins on the ring's first street, wherever the bus joined it.
- A corridor's row waits only for a run that may still be in a detour, so it can come out before the
  row of a street that's waiting for some other bus.
