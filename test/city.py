"""Makes up a city and its buses, and keeps the truth about where they drove. It isn't a test."""
import math
import random
from collections import Counter, defaultdict
from datetime import datetime
from functools import cache

START = 1_583_136_000  # 08:00 UTC on 2 March 2020
LATITUDE, LONGITUDE = 45.0, 7.0
METERS_NORTH, METERS_EAST = 111_131.8, 78_846.8  # in one degree, at that latitude


def degrees(east, north):
    return LATITUDE + north / METERS_NORTH, LONGITUDE + east / METERS_EAST


def in_space(east, north):
    """Returns a spot's meters from the center of the earth, as the map gives it, on WGS 84."""
    return on_earth(*(round(angle, 7) for angle in degrees(east, north)))


def on_earth(*angles):
    latitude, longitude = map(math.radians, angles)
    radius = 6_378_137 / math.sqrt(1 - 0.00669438 * math.sin(latitude) ** 2)
    from_axis, height = radius * math.cos(latitude), radius * (1 - 0.00669438) * math.sin(latitude)
    return from_axis * math.cos(longitude), from_axis * math.sin(longitude), height


class City:
    """A grid whose blocks have the given lengths, and in which every third street is one-way."""

    def __init__(self, size, block_lengths, longest_stop=45):
        self.longest_stop = longest_stop
        self.random = random.Random(1)
        edges = [0]
        for _ in range(size - 1):
            edges.append(edges[-1] + self.random.choice(block_lengths))
        self.spots = {(x, y): (edges[x], edges[y]) for x in range(size) for y in range(size)}
        self.streets = []
        self.links = {}  # from (id, direction) to its two junctions
        self.exits = {junction: [] for junction in self.spots}
        for x, y in self.spots:
            for end, line in (((x + 1, y), y), ((x, y + 1), x)):
                if end in self.spots:
                    ends = (end, (x, y)) if line % 6 == 4 else ((x, y), end)
                    self.add_street(*ends, is_one_way=line % 3 == 1 and line < size - 1)

    def add_street(self, start, end, is_one_way):
        street = f"s{len(self.streets)}"
        self.streets.append((street, start, end, is_one_way))
        ways = [("forward", start, end)] + ([] if is_one_way else [("backward", end, start)])
        for direction, entry, exit in ways:
            self.links[street, direction] = entry, exit
            self.exits[entry].append((street, direction))

    def write_map(self, path):
        with open(path, "w") as file:
            file.write("id,from,to,one_way,shape\n")
            for street, start, end, is_one_way in self.streets:
                shape = ", ".join("{1:.7f} {0:.7f}".format(*degrees(*self.spots[j])) for j in (start, end))
                file.write(f'{street},"{start}","{end}",{str(is_one_way).lower()},"LINESTRING ({shape})"\n')

    def heading(self, link):
        (x0, y0), (x1, y1) = self.links[link]
        return x1 - x0, y1 - y0

    def spot(self, item, field):
        """Returns where on the earth an item of a printed path begins or ends."""
        start, end = (in_space(*self.spots[j]) for j in self.links[item["street"], item["direction"]])
        part = item[field] / math.dist(start, end)
        return [a + (b - a) * part for a, b in zip(start, end)]

    def drive(self, seconds):
        """Returns a bus's timeline of (time, east, north), and its drives of (link, entered, left)."""
        link = self.random.choice(self.exits[self.random.choice(self.streets)[1]])
        now, timeline, drives = 0.0, [], []
        while now <= seconds:
            start, end = (self.spots[junction] for junction in self.links[link])
            driving = math.dist(start, end) / self.random.uniform(6, 13)
            dwell = self.random.uniform(10, self.longest_stop) if self.random.random() < 0.3 else 0
            part = self.random.uniform(0.1, 0.9)
            stop = [a + (b - a) * part for a, b in zip(start, end)]
            stopped = now + driving * part
            timeline += [(now, *start), (stopped, *stop), (stopped + dwell, *stop)]
            drives.append((link, now, now + driving + dwell))
            now += driving + dwell
            exits = self.exits[self.links[link][1]]
            onward = [way for way in exits if way[0] != link[0]] or exits
            weights = [8 if self.heading(way) == self.heading(link) else 1 for way in onward]
            link = self.random.choices(onward, weights)[0]
        return timeline + [(now, *end)], drives

    def write_feed(self, path, buses, seconds, interval, noise):
        """Writes the buses' noisy points in order of time, and returns each bus's true drives."""
        points, truth = [], {}
        for bus in range(buses):
            timeline, truth[f"bus{bus}"] = self.drive(seconds)
            at = 0
            for now in range(self.random.randrange(interval), seconds, interval):
                while timeline[at + 1][0] <= now:
                    at += 1
                (t0, *a), (t1, *b) = timeline[at : at + 2]
                spot = (p + (q - p) * (now - t0) / (t1 - t0) for p, q in zip(a, b))
                points.append((START + now, bus, *degrees(*(self.random.gauss(p, noise) for p in spot))))
        with open(path, "w") as file:
            file.writelines(f"bus{bus},{now},{lat:.6f},{lon:.6f}\n" for now, bus, lat, lon in sorted(points))
        return truth


def seconds_of(timestamp):
    return datetime.fromisoformat(timestamp.replace("Z", "+00:00")).timestamp() - START


def check_rules(city, events):
    """Checks the printed paths against the city: no jump, no wrong way, and no second lost."""
    ends = {}
    for event in events:
        if event["type"] == "trip_closed":
            assert ends.pop(event["vehicle"], (event["start"],))[0] == event["end"], event
        if event["type"] not in ("stretch", "break"):
            continue
        time, place = ends.get(event["vehicle"], (event["start"], None))
        assert time == event["start"], event
        path = event.get("path", [])
        links = [(item["street"], item["direction"]) for item in path]
        assert all(link in city.links for link in links), event
        assert all(city.links[a][1] == city.links[b][0] for a, b in zip(links, links[1:])), event
        if path:
            assert place in (None, (links[0], path[0]["from_meters"])), event
            shared = sum(item["seconds"] + item["layover_seconds"] for item in path)
            assert abs(shared - (seconds_of(event["end"]) - seconds_of(time))) < 1e-5, event
        ends[event["vehicle"]] = event["end"], (links[-1], path[-1]["to_meters"]) if path else None
    assert not ends, "every trip is closed"


def unbroken_runs(events):
    """Returns each run of one bus's stretches that has no break and no end of a trip."""
    runs, current = [], defaultdict(list)
    for event in events:
        if event["type"] == "stretch":
            current[event["vehicle"]].append(event)
        elif event["type"] in ("break", "trip_closed") and event["vehicle"] in current:
            runs.append(current.pop(event["vehicle"]))
    return runs


def is_unlikely_detour(city, stretches):
    path = [item for stretch in stretches for item in stretch["path"]]
    seconds = seconds_of(stretches[-1]["end"]) - seconds_of(stretches[0]["start"])
    meters = round(sum(item["to_meters"] - item["from_meters"] for item in path), 2)
    return (
        (len(stretches) == 1 or seconds <= 120)
        and all(len(stretch["path"]) > 1 for stretch in stretches)
        and meters * 3600 > 50_000 * seconds
        and meters > 1.5 * math.dist(city.spot(path[0], "from_meters"), city.spot(path[-1], "to_meters"))
    )


@cache
def stay_starts(path="feed.csv", noise=20):
    """Returns when the stay began, for each bus and each second at which it has a point."""
    starts, stays = {}, defaultdict(list)
    with open(path) as file:
        for bus, time, latitude, longitude in (line.split(",") for line in file):
            now, spot, stay = int(time) - START, on_earth(float(latitude), float(longitude)), stays[bus]
            spots = [it for _, it in stay] + [spot]
            if stay and (math.dist(center_of(spots[:-1]), spot) > 4.5 * noise or spread_of(spots) > 2 * noise):
                stay.clear()
            stay.append((now, spot))
            starts[bus, now] = stay[0][0]
    return starts


def center_of(spots):
    return [sum(axis) / len(spots) for axis in zip(*spots)]


def spread_of(spots):
    center = center_of(spots)
    return math.sqrt(sum(math.dist(center, spot) ** 2 for spot in spots) / len(spots))


def drives_in(city, run):
    """Returns (link, milliseconds, when it left) for each street that's left. Milliseconds are None
    if the drive isn't timed. The made-up halts are too short for a row to fall due during a loop."""
    in_detours = set()
    for start in range(len(run)):
        for end in (start + 1, start + 2):
            if is_unlikely_detour(city, run[start:end]):
                in_detours.update(range(start, end))

    drives = []
    clock, driven, entered_in = round(seconds_of(run[0]["start"]) * 1000), None, 0
    first_street = run[0]["path"][0]["street"]
    in_stays = defaultdict(list)  # the numbers of each stay's drives, but for those in loops
    for at, stretch in enumerate(run):
        start = round(seconds_of(stretch["start"]))
        stay_start = stay_starts()[stretch["vehicle"], start]
        for item, following in zip(stretch["path"], stretch["path"][1:] + [None]):
            clock += round((item["seconds"] + item["layover_seconds"]) * 1000)
            if driven is not None:
                driven += round(item["seconds"] * 1000)
            if following is None:
                break
            is_timed = driven is not None and in_detours.isdisjoint(range(entered_in, at + 1))
            is_parked = is_timed and driven > 1_200_000 and 3600 * item["to_meters"] / driven < 5
            link = item["street"], item["direction"]
            drives.append((link, driven if is_timed and not is_parked else None, clock // 1000))

            stay = in_stays[stay_start]
            stay.append(len(drives) - 1)
            entered = following["street"], following["direction"]
            while start - stay_start >= 30 and any(drives[number][0] == entered for number in stay):
                number = stay.pop()
                drives[number] = drives[number][0], None, drives[number][2]

            if driven is not None or following["street"] != first_street:
                driven, entered_in = 0, at
    return drives


def check_travel_times(city, events, period=900):
    """Checks that the printed travel times add up the printed stretches, to the millisecond."""
    buses, totals = Counter(), Counter()
    for run in unbroken_runs(events):
        for link, driven, left in drives_in(city, run):
            if driven is not None:
                key = *link, left // period * period
                buses[key] += 1
                totals[key] += driven

    for row in (event for event in events if event["type"] == "travel_time"):
        key = row["street"], row["direction"], seconds_of(row["start"])
        assert seconds_of(row["end"]) == key[2] + period, row
        buses[key] -= row["buses"]
        totals[key] -= round(row["total_seconds"] * 1000)
        assert abs(row["mean_seconds"] - row["total_seconds"] / row["buses"]) < 0.00051, row
        if row["total_seconds"]:
            speed = 3.6 * row["meters"] * row["buses"] / row["total_seconds"]
            assert abs(row["km_per_hour"] - speed) < 0.051, row
    assert not any(buses.values()) and not any(totals.values()), "every drive is counted once"
