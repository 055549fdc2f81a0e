# Notes

## Open questions about the spec
- **Is a late bus's rest a layover?** The spec leaves out *scheduled* layovers, so only time inside
  the scheduled window is left out. A bus that rests outside its window slows its street's figure.
- **Should one wild point be ignored?** The spec wants a break wherever no path fits, so it gets a
  break on each side. That loses one street's travel time, and invents none.
- **Which period has a drive that spans two?** The one in which the bus left the street.
- **Must a restart resume open trips?** The spec doesn't say so, and nothing is saved. An orderly
  stop prints all that's pending, and a kill loses it.

## Rules that must always hold
1. A bus never jumps. Each street of its path begins where the one before it ended, unless a break
   is declared between them.
2. A bus is never shown going the wrong way on a one-way street.
3. A committed stretch never changes, and no moment of a bus's time is reported twice.
4. The seconds given to streets and layovers add up to the time between the points.
5. A scheduled layover never counts as travel time.
6. No decision waits past the waiting limit, and no trip stays open after silence.
7. Thinning doesn't change a street's travel time.
