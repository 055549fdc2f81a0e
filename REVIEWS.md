# Reviews

## 2027-01-09, at feced12
Three bugs were found. Each is shown with the built program, on four cores.

**Tried, with no fault found**
- Odd files and options: BOMs, CRLF, blank lines, repeated columns, odd names and times, a map that's
  cut short or behind a link, the feed given twice, the output fed back in, and the options' limits.
- Layovers across changes of the clocks, in 1970, and at or near a junction.
- 5,135 drawn maps with loops and streets of no length, and buses that stray, halt or have wrong
  clocks. Each ran with and without thinning and `--join-halts`. None panicked or lost a point,
  neither option changed a row or a bus's seconds, and one-street corridors matched their streets.
- A live feed, SIGTERM, a full disk, and a reader that stalls for 15 s.

### Bug 1: where a bus turns around at a junction, both directions get wrong travel times
A bus drives to the end of a dead-end street and back at a steady 22.7 km/h, with no noise.

    cat > /tmp/turn.csv <<'END'
    id,from,to,one_way,shape
    a,0,1,false,"LINESTRING (7.000 45, 7.005 45)"
    b,1,2,false,"LINESTRING (7.005 45, 7.007 45)"
    END
    python3 -c "
    for i in range(31): print(f'7,{1772438400+5*i},45,{7.007-abs(i-15)*0.0004:.4f}')" |
      tmp/main --map /tmp/turn.csv

**Right:** about 25 s for `b` each way. There's a point exactly at each of its ends, and a turn at a
junction is allowed. **Seen:** `b` forward takes 60 s, and `b` backward takes 3.124 s, which is
published as **181.7 km/h**, with no warning. The stretches have the bus standing at the dead end
for 30 s while its points go 189 m back, and then covering 252 m in 5 s. NOTES.md takes a bus that
seems to slip backward to be standing, but nothing says that a real turn is timed like this.

It doesn't average out, and terminals are like this. These are the means of 30 buses at 21.6 km/h:

| Street | A point every | Noise | True, each way | In | Out |
|-|-|-|-|-|-|
| 150 m dead end | 10 s | 20 m | 25 s | 56 s | 6 s |
| The same, with a layover of 5 minutes at its end | 10 s | 20 m | 25 s | 36 s | 6 s |
| 400 m dead end | 30 s | 20 m | 67 s | 90 s | 45 s |
| 400 m, turning at a through junction | 10 s | none | 67 s | 97 s | 36 s |

A corridor that begins at the dead end is wrong too: a run of 92 s was given as 63 s.

### Bug 2: a recording takes minutes if part of the fleet is over `--silence` behind the rest
This is an hour of 10,000 buses, of which half are heard 6 minutes late, as when two operators'
feeds are merged.

    printf 'id,from,to,one_way,shape\na,0,1,false,"LINESTRING (7.0 45, 7.5 45)"\n' > /tmp/one.csv
    python3 -c "
    import random
    buses = list(range(10000)); random.Random(1).shuffle(buses)
    for t in range(0, 3600, 10):
        for i, b in enumerate(buses):
            print(f'{b},{1772438400 + t + i//1000 - b%2*360},45,{7.01 + t/1e4:.4f}')" > /tmp/feed.csv
    time tmp/main --map /tmp/one.csv /tmp/feed.csv | wc -l

**Right:** about 2 s, which is what it takes with 0 in place of 360. README.md allows late buses and
clocks that disagree. **Seen:** 105 s, and 158 s in a second run. It grows with the square of the
fleet: 7 s for 2,500 buses, and 26 s for 5,000. In a grid city with 5,000 buses, 1.5 s became 13.5 s
with a third of the clocks an hour behind. Half of them a minute behind cost next to nothing.

### Bug 3: with a `--wait` of hours, standing buses take minutes
README.md offers a longer `--wait`, of up to 24h, as the way to get fewer lines for a halt. Here 40
buses stand on a two-way street for a night of 8 hours, with a point a second. The map is bug 2's.

    python3 -c "
    for t in range(8*3600):
        for b in range(40): print(f'{b},{1772438400+t},45,7.1')" > /tmp/feed.csv
    time tmp/main --map /tmp/one.csv --join-halts --wait 12h /tmp/feed.csv | wc -l

**Right:** a few seconds, since it takes 0.7 s with `--wait 2m` and 2.9 s with `1h`. **Seen:** 180 s,
and 267 s in a second run. With a point every 10 s it's minor, at 0.1 s a bus.

### For the owner to decide
Each of these was seen, and could hurt a user. README.md or NOTES.md allows it, or can be read to.
- **A shuttle that stays on one street is never timed.** Twenty drives of a 2 km street, end to end,
  gave no row. NOTES.md leaves out "a turn back along the first street", and that takes in all 19.
- **A route's first and last streets aren't timed** if the trip begins and ends at their junctions,
  though the stretches show all of both. Rule 9 says that every whole drive counts.
- **The worst jams are hidden.** A crawl of 21 minutes over 400 m is dropped as parking, while
  parking for 18 minutes is published as 1,150 s on a street of 50 s. A jam at 3.2 km/h beside a
  layover is published at half of its time.
- **Two wrong dates in a row shut a bus out of a recording.** After two points dated a day ahead,
  all of its later points were `out_of_order`.
- **Three buses with one wrong date each make a recording's rows `late` from then on.** With three
  such points in a row, a day ahead, all 112 rows of the next two hours were.
- **A recording's time stops when half of its last buses fall silent.** With two buses, one that had
  been silent for an hour was closed by `shutdown`, not `silence`, and no row came out until the end.
- **A bus whose trip begins with a long stand can get a false break.** It stood 5 minutes in the
  middle of a 2 km street, left against the guessed direction, and got `no_route` with no noise.
- **A space before a junction's name cuts the map, with no error.** In the example, `, market, church`
  on High Street gives two `no_route` breaks and no row for that street.
- **A kill loses the rows that are pending,** and a restart doesn't bring them back.
- **An hour's halt is 28 lines with `--join-halts`.** That's the open question in NOTES.md.
