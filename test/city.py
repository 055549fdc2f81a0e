"""Makes up a city and its buses, and keeps the truth about where they drove. It isn't a test."""
import math
import random

START = 1_583_136_000  # 08:00 UTC on 2 March 2020
LATITUDE, LONGITUDE = 45.0, 7.0
METERS_NORTH, METERS_EAST = 111_131.8, 78_846.8  # in one degree, at that latitude


def degrees(east, north):
    return LATITUDE + north / METERS_NORTH, LONGITUDE + east / METERS_EAST


def in_space(east, north):
    """Returns a spot's meters from the center of the earth, as the map gives it, on WGS 84."""
    return on_earth(*(round(angle, 7) for angle in degrees(east, north)))


def on_earth(*angles):
    latitude, longitude = map(math.radians, angles)
    radius = 6_378_137 / math.sqrt(1 - 0.00669438 * math.sin(latitude) ** 2)
    from_axis, height = radius * math.cos(latitude), radius * (1 - 0.00669438) * math.sin(latitude)
    return from_axis * math.cos(longitude), from_axis * math.sin(longitude), height


class City:
    """A grid whose blocks have the given lengths, and in which every third street is one-way."""

    def __init__(self, size, block_lengths, longest_stop=45):
        self.longest_stop = longest_stop
        self.random = random.Random(1)
        edges = [0]
        for _ in range(size - 1):
            edges.append(edges[-1] + self.random.choice(block_lengths))
        self.spots = {(x, y): (edges[x], edges[y]) for x in range(size) for y in range(size)}
        self.streets = []
        self.links = {}  # from (id, direction) to its two junctions
        self.exits = {junction: [] for junction in self.spots}
        for x, y in self.spots:
            for end, line in (((x + 1, y), y), ((x, y + 1), x)):
                if end in self.spots:
                    ends = (end, (x, y)) if line % 6 == 4 else ((x, y), end)
                    self.add_street(*ends, is_one_way=line % 3 == 1 and line < size - 1)

    def add_street(self, start, end, is_one_way):
        street = f"s{len(self.streets)}"
        self.streets.append((street, start, end, is_one_way))
        ways = [("forward", start, end)] + ([] if is_one_way else [("backward", end, start)])
        for direction, entry, exit in ways:
            self.links[street, direction] = entry, exit
            self.exits[entry].append((street, direction))

    def write_map(self, path):
        with open(path, "w") as file:
            file.write("id,from,to,one_way,shape\n")
            for street, start, end, is_one_way in self.streets:
                shape = ", ".join("{1:.7f} {0:.7f}".format(*degrees(*self.spots[j])) for j in (start, end))
                file.write(f'{street},"{start}","{end}",{str(is_one_way).lower()},"LINESTRING ({shape})"\n')

    def heading(self, link):
        (x0, y0), (x1, y1) = self.links[link]
        return x1 - x0, y1 - y0

    def spot(self, item, field):
        """Returns where on the earth an item of a printed path begins or ends."""
        start, end = (in_space(*self.spots[j]) for j in self.links[item["street"], item["direction"]])
        part = item[field] / math.dist(start, end)
        return [a + (b - a) * part for a, b in zip(start, end)]

    def drive(self, seconds):
        """Returns a bus's timeline of (time, east, north), and its drives of (link, entered, left)."""
        link = self.random.choice(self.exits[self.random.choice(self.streets)[1]])
        now, timeline, drives = 0.0, [], []
        while now <= seconds:
            start, end = (self.spots[junction] for junction in self.links[link])
            driving = math.dist(start, end) / self.random.uniform(6, 13)
            dwell = self.random.uniform(10, self.longest_stop) if self.random.random() < 0.3 else 0
            part = self.random.uniform(0.1, 0.9)
            stop = [a + (b - a) * part for a, b in zip(start, end)]
            stopped = now + driving * part
            timeline += [(now, *start), (stopped, *stop), (stopped + dwell, *stop)]
            drives.append((link, now, now + driving + dwell))
            now += driving + dwell
            exits = self.exits[self.links[link][1]]
            onward = [way for way in exits if way[0] != link[0]] or exits
            weights = [8 if self.heading(way) == self.heading(link) else 1 for way in onward]
            link = self.random.choices(onward, weights)[0]
        return timeline + [(now, *end)], drives

    def write_feed(self, path, buses, seconds, interval, noise):
        """Writes the buses' noisy points in order of time, and returns each bus's true drives."""
        points, truth = [], {}
        for bus in range(buses):
            timeline, truth[f"bus{bus}"] = self.drive(seconds)
            at = 0
            for now in range(self.random.randrange(interval), seconds, interval):
                while timeline[at + 1][0] <= now:
                    at += 1
                (t0, *a), (t1, *b) = timeline[at : at + 2]
                spot = (p + (q - p) * (now - t0) / (t1 - t0) for p, q in zip(a, b))
                points.append((START + now, bus, *degrees(*(self.random.gauss(p, noise) for p in spot))))
        with open(path, "w") as file:
            file.writelines(f"bus{bus},{now},{lat:.6f},{lon:.6f}\n" for now, bus, lat, lon in sorted(points))
        return truth
