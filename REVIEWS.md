# Reviews
Bugs 1, 2, 4, 5 and 6 have since been mended. Bugs 3 and 7 and the other findings stand.

## 2027-01-09, at feced12
Three bugs were found. Each is shown with the built program, on four cores.

**Tried, with no fault found**
- Odd files and options: BOMs, CRLF, blank lines, repeated columns, odd names and times, a map that's
  cut short or behind a link, the feed given twice, the output fed back in, and the options' limits.
- Layovers across changes of the clocks, in 1970, and at or near a junction.
- 5,135 drawn maps with loops and streets of no length, and buses that stray, halt or have wrong
  clocks. Each ran with and without thinning and `--join-halts`. None panicked or lost a point,
  neither option changed a row or a bus's seconds, and one-street corridors matched their streets.
- A live feed, SIGTERM, a full disk, and a reader that stalls for 15 s.

### Bug 1: where a bus turns around at a junction, both directions get wrong travel times
A bus drives to the end of a dead-end street and back at a steady 22.7 km/h, with no noise.

    cat > /tmp/turn.csv <<'END'
    id,from,to,one_way,shape
    a,0,1,false,"LINESTRING (7.000 45, 7.005 45)"
    b,1,2,false,"LINESTRING (7.005 45, 7.007 45)"
    END
    python3 -c "
    for i in range(31): print(f'7,{1772438400+5*i},45,{7.007-abs(i-15)*0.0004:.4f}')" |
      tmp/main --map /tmp/turn.csv

**Right:** about 25 s for `b` each way. There's a point exactly at each of its ends, and a turn at a
junction is allowed. **Seen:** `b` forward takes 60 s, and `b` backward takes 3.124 s, which is
published as **181.7 km/h**, with no warning. The stretches have the bus standing at the dead end
for 30 s while its points go 189 m back, and then covering 252 m in 5 s. NOTES.md takes a bus that
seems to slip backward to be standing, but nothing says that a real turn is timed like this.

It doesn't average out, and terminals are like this. These are the means of 30 buses at 21.6 km/h:

| Street | A point every | Noise | True, each way | In | Out |
|-|-|-|-|-|-|
| 150 m dead end | 10 s | 20 m | 25 s | 56 s | 6 s |
| The same, with a layover of 5 minutes at its end | 10 s | 20 m | 25 s | 36 s | 6 s |
| 400 m dead end | 30 s | 20 m | 67 s | 90 s | 45 s |
| 400 m, turning at a through junction | 10 s | none | 67 s | 97 s | 36 s |

A corridor that begins at the dead end is wrong too: a run of 92 s was given as 63 s.

### Bug 2: a recording takes minutes if part of the fleet is over `--silence` behind the rest
This is an hour of 10,000 buses, of which half are heard 6 minutes late, as when two operators'
feeds are merged.

    printf 'id,from,to,one_way,shape\na,0,1,false,"LINESTRING (7.0 45, 7.5 45)"\n' > /tmp/one.csv
    python3 -c "
    import random
    buses = list(range(10000)); random.Random(1).shuffle(buses)
    for t in range(0, 3600, 10):
        for i, b in enumerate(buses):
            print(f'{b},{1772438400 + t + i//1000 - b%2*360},45,{7.01 + t/1e4:.4f}')" > /tmp/feed.csv
    time tmp/main --map /tmp/one.csv /tmp/feed.csv | wc -l

**Right:** about 2 s, which is what it takes with 0 in place of 360. README.md allows late buses and
clocks that disagree. **Seen:** 105 s, and 158 s in a second run. It grows with the square of the
fleet: 7 s for 2,500 buses, and 26 s for 5,000. In a grid city with 5,000 buses, 1.5 s became 13.5 s
with a third of the clocks an hour behind. Half of them a minute behind cost next to nothing.

### Bug 3: with a `--wait` of hours, standing buses take minutes
README.md offers a longer `--wait`, of up to 24h, as the way to get fewer lines for a halt. Here 40
buses stand on a two-way street for a night of 8 hours, with a point a second. The map is bug 2's.

    python3 -c "
    for t in range(8*3600):
        for b in range(40): print(f'{b},{1772438400+t},45,7.1')" > /tmp/feed.csv
    time tmp/main --map /tmp/one.csv --join-halts --wait 12h /tmp/feed.csv | wc -l

**Right:** a few seconds, since it takes 0.7 s with `--wait 2m` and 2.9 s with `1h`. **Seen:** 180 s,
and 267 s in a second run. With a point every 10 s it's minor, at 0.1 s a bus.

### For the owner to decide
Each of these was seen, and could hurt a user. README.md or NOTES.md allows it, or can be read to.
- **A shuttle that stays on one street is never timed.** Twenty drives of a 2 km street, end to end,
  gave no row. NOTES.md leaves out "a turn back along the first street", and that takes in all 19.
- **A route's first and last streets aren't timed** if the trip begins and ends at their junctions,
  though the stretches show all of both. Rule 9 says that every whole drive counts.
- **The worst jams are hidden.** A crawl of 21 minutes over 400 m is dropped as parking, while
  parking for 18 minutes is published as 1,150 s on a street of 50 s. A jam at 3.2 km/h beside a
  layover is published at half of its time.
- **Two wrong dates in a row shut a bus out of a recording.** After two points dated a day ahead,
  all of its later points were `out_of_order`.
- **Three buses with one wrong date each make a recording's rows `late` from then on.** With three
  such points in a row, a day ahead, all 112 rows of the next two hours were.
- **A recording's time stops when half of its last buses fall silent.** With two buses, one that had
  been silent for an hour was closed by `shutdown`, not `silence`, and no row came out until the end.
- **A bus whose trip begins with a long stand can get a false break.** It stood 5 minutes in the
  middle of a 2 km street, left against the guessed direction, and got `no_route` with no noise.
- **A space before a junction's name cuts the map, with no error.** In the example, `, market, church`
  on High Street gives two `no_route` breaks and no row for that street.
- **A kill loses the rows that are pending,** and a restart doesn't bring them back.
- **An hour's halt is 28 lines with `--join-halts`.** That's the open question in NOTES.md.

## 2027-01-09, at 9594e37
A second look, at what the review above didn't try. Four more bugs were found, and are numbered on
from its three. Unless it says otherwise, a bus has a point every 10 s and the options are the
defaults.

**Tried, with no fault found**
- Buses that stand at a kerb or a junction of a 150 m block, or rest on a short street.
- With no noise: sharp corners, a turn between the halves of a divided road, and the date line.
- The same recording in overlapping polls and in bursts of up to 4 minutes, which cost under 1% of
  its drives.
- Schedules with every cell quoted, blank cells, an unclosed quote, no header or CR line endings.
- A map of 150 MB, a map and a feed through named pipes, a closed input, and `nohup`.

### Bug 4: a bus that's parked inside a block is timed driving around it
One bus stands for 8 hours in a yard in the middle of a 100 m block, with the default 20 m of noise.

    cat > /tmp/block.csv <<'END'
    id,from,to,one_way,shape
    south,0,1,false,"LINESTRING (7 45, 7.0013 45)"
    east,1,2,false,"LINESTRING (7.0013 45, 7.0013 45.0009)"
    north,2,3,false,"LINESTRING (7.0013 45.0009, 7 45.0009)"
    west,3,0,false,"LINESTRING (7 45.0009, 7 45)"
    END
    python3 -c "
    import random; g = random.Random(1).gauss
    for t in range(0, 8*3600, 10):
        print(f'7,{1772438400+t},{g(45.00045, 0.00018):.6f},{g(7.00065, 0.00025):.6f}')" |
      tmp/main --map /tmp/block.csv | grep -c travel_time

**Right:** no row, since no bus drove any street. README.md lets a slow false detour count, but here
no point is wild and the bus never moves. **Seen:** 130 rows, which count **288 buses** at 0.6 to
60 km/h. The stretches cover 42 km with no break, so nothing marks them as false. Four other seeds
gave 260 to 293 buses.

- It spoils real figures. With a bus every 10 minutes on each side of the block, one parked bus
  raised their mean from 16 s to about 50 s, in three runs of five.
- It isn't only that block. A 150 m block gave 228 false drives, and 10 m of noise gave 141. Noise
  that drifts slowly gave 63. A bus a third of the way across the block gave 32.
- A layover doesn't stop it. Twenty buses rested there for 600 s each, within a layover's reach and
  window, and on average only 437 s was left out, against rule 5. They were timed 105 times on
  streets or in directions that none of them drove.
- It happens on the road too. Twenty buses that each stood 10 minutes on a roundabout 24 m across
  were given 14 laps that they never made, and 107 with a point every second.

### Bug 5: a trip that starts slowly is put on its street the wrong way, with one break after another
A bus drives east along one two-way street at a steady 14 km/h, with no noise.

    printf 'id,from,to,one_way,shape\na,0,1,false,"LINESTRING (7.0 45, 7.5 45)"\n' > /tmp/one.csv
    python3 -c "
    for i in range(61): print(f'7,{1772438400+10*i},45,{7.01+i*0.0005:.4f}')" |
      tmp/main --map /tmp/one.csv --wait 30s

**Right:** 60 stretches `forward` and no break, as with `--wait 2m`. Every point is on the street and
39 m further east, so a path fits, and SPEC.md and README.md allow a break only where none does.
**Seen:** 48 stretches in which it stands facing `backward`, **12 `no_route` breaks**, and not one
meter driven of 2.4 km. It isn't a guess that went wrong: a westbound bus is always shown facing
east. It lasts until the street ends, and the next street often gets no row.

The same happens at 25 km/h with `--wait 10s`, at 10 km/h with `--noise 50`, and with the default
options in a jam at 4 km/h. Noise hardly helps: with 20 m of it, 15 km/h and `--wait 30s`, only 6 of
30 buses were timed on their first whole street, which was 2 km long.

The review above saw one false break after a trip that began with a stand. That case gives wrong
times too. 400 buses stood 5 minutes in the middle of a 150 m street, with 20 m of noise, and then
drove on. Their first whole street was published at 19 s, for a true 25 s.

### Bug 6: if a road is mapped as two one-way streets, a bus is timed on the street where it starts
This map has a row for each direction, as many do. A bus stands 3 minutes part of the way along
`a_east`, and then drives off at 22.7 km/h, with no noise.

    cat > /tmp/pairs.csv <<'END'
    id,from,to,one_way,shape
    a_west,1,0,true,"LINESTRING (7.002 45, 7.000 45)"
    a_east,0,1,true,"LINESTRING (7.000 45, 7.002 45)"
    b_west,2,1,true,"LINESTRING (7.008 45, 7.002 45)"
    b_east,1,2,true,"LINESTRING (7.002 45, 7.008 45)"
    END
    python3 -c "
    for i in range(27): print(f'7,{1772438400+10*i},45,{7.0002+max(i-18,0)*0.0008:.4f}')" |
      tmp/main --map /tmp/pairs.csv | grep travel_time

**Right:** no row, as when the roads are mapped as two-way streets. README.md says that a bus which
starts in mid-street isn't timed on that street. **Seen:** `a_east` is published at 7.142 s and
**79.5 km/h**. With 20 m of noise, 28 of 100 buses that stood 5 minutes in the very middle of a 150 m
street were timed on it, at a mean of 9 s, where a whole drive takes 25 s.

### Bug 7: with a `--silence` of hours, a long recording takes minutes
This is a week of five buses with a point a second. The map is bug 5's, made one-way.

    sed s/false/true/ /tmp/one.csv > /tmp/one_way.csv
    python3 -c "
    for t in range(7*86400):
        for b in range(5): print(f'{b},{1772438400+t},45,7.1')" > /tmp/feed.csv
    time tmp/main --map /tmp/one_way.csv --thin off --silence 24h /tmp/feed.csv | wc -l

**Right:** about 4 s, which is what `--silence 5m` takes. No bus is ever silent or late, so this
isn't bug 2. **Seen:** 126 s, and 135 s without `--thin off`. It's minor with `--silence 1h`, or with
a point every 10 s.

### For the owner to decide
Each of these was seen, and could hurt a user. README.md or NOTES.md allows it, or can be read to.
- **A layover's `vehicle` that matches no bus is accepted.** `12 31`, written like a list of `days`,
  is for neither bus, and `12` with a no-break space after it isn't for bus 12. In the example,
  School Hill is then published at 382 s, for 71 s.
- **A recording has to be in order of time, and README.md doesn't say so.** Sorted by bus within each
  10 minutes, 200 trips were cut into 1,976, and 7% of the drives were lost. Sorted by bus
  throughout, the drives were counted, but 97% of the rows were `late`.
- **With a noisy point every second, a rest makes its street look fast.** A street of 23 s with a
  layover on it was published at 12.5 s. With a point every 10 s it was 21 s.
- **A stop just past a junction is charged partly to the street before it.** With a halt of a minute
  10 m past it, and 20 m of noise, that street was published at 48 s, for a true 25 s.
- **A trip's first whole street is often not timed, even with no noise.** On 100 m blocks, with buses
  that start anywhere in the street before it, 55 of 100 weren't. Rule 9 says that each drive counts.
- **A schedule with thousands of rows at one stop is slow.** 70,000 points of buses that rest there
  took 0.6 s with one row, 1.3 s with 300 and 16 s with 9,000.
