#!/usr/bin/env python3
"""Runs the built program with 2,000 corridors, and works each one's lines out from the stretches."""
import json
import os
import subprocess
from collections import defaultdict
from fractions import Fraction

from checks import check_travel_times
from city import City
from model import drives_in, find_stay_starts, seconds_of, unbroken_paths

PERIOD = 900

city = City(60, [100, 150, 250, 600])
city.write_map("map.csv")
truth = city.write_feed("feed.csv", buses=100, seconds=6000, interval=15, noise=15)

# Half of the buses get a twin that shares its runs, some minutes behind and with some wild points.
with open("feed.csv") as file:
    points = [line.split(",") for line in file]
for bus, time, latitude, longitude in points[:]:
    if int(bus[3:]) % 2:
        error = city.random.uniform(-0.003, 0.003) if city.random.random() < 0.01 else 0
        points.append((f"twin{bus}", int(time) + 200, f"{float(latitude) + error:.6f}", longitude))
with open("feed.csv", "w") as file:
    file.writelines("{},{},{},{}".format(*point) for point in sorted(points, key=lambda it: int(it[1])))

# Each corridor is a part of some bus's true path, and half of them have 100 streets.
corridors, speeds = {}, {}
while len(corridors) < 2000:
    drives = city.random.choice(list(truth.values()))
    size = 100 if len(corridors) % 2 else city.random.randint(1, 20)
    links = [link for link, _, _ in drives[city.random.randrange(len(drives)) :][:size]]
    if len(set(links)) == size:
        name = f"corridor {len(corridors)}"
        corridors[name] = links
        speeds[name] = [city.random.randint(15, 40) if len(corridors) % 3 else "" for _ in links]
with open("corridors.csv", "w") as file:
    file.write("corridor,street,direction,free_km_per_hour\n")
    for at in range(100):
        for name, links in corridors.items():
            if at < len(links):
                file.write("{},{},{},{}\n".format(name, *links[at], speeds[name][at]))


def run(*options):
    command = [os.environ["PROGRAM"], "--map", "map.csv", *options, "feed.csv"]
    return subprocess.check_output(command).splitlines()


def corridor_lines(lines):
    return [line for line in lines if b'"corridor_time"' in line]


lines = run("--thin", "off", "--corridors", "corridors.csv")
assert [line for line in lines if b'"corridor_time"' not in line] == run("--thin", "off")
assert corridor_lines(run("--thin", "always", "--corridors", "corridors.csv")) == corridor_lines(lines)

events = [json.loads(line) for line in lines]
stay_starts = find_stay_starts("feed.csv", noise=20)  # the default --noise
check_travel_times(city, events, stay_starts)

starting_on, runs = defaultdict(list), defaultdict(list)
for name, links in corridors.items():
    starting_on[links[0]].append(name)
for stretches in unbroken_paths(events):
    drives = drives_in(city, stretches, stay_starts)
    for first, (link, _, _) in enumerate(drives):
        for name in starting_on[link]:
            links, times, left = zip(*drives[first : first + len(corridors[name])])
            if list(links) == corridors[name] and None not in times:
                runs[name, left[-1] // PERIOD * PERIOD].append(sum(times))

assert sum(len(corridors[name]) == 100 for name, _ in runs) > 100, "long corridors have runs"
assert sum(len(times) > 1 for times in runs.values()) > 100, "rows have several runs"

centimeters = {
    (event["street"], event["direction"]): round(event["meters"] * 100)
    for event in events
    if event["type"] == "travel_time"
}


def half_up(numerator, denominator):
    return int(Fraction(numerator, denominator) + Fraction(1, 2))


def expected_figures(name, times):
    def shortest_not_exceeded_by(percent):
        return min(time for time in times if 100 * sum(it <= time for it in times) >= percent * len(times))

    lengths = [centimeters[link] for link in corridors[name]]
    free = sum(half_up(cm * 36, speed) for cm, speed in zip(lengths, speeds[name])) if speeds[name][0] else None
    return {
        "meters": sum(lengths) / 100,
        "buses": len(times),
        "total_seconds": sum(times) / 1000,
        "mean_seconds": half_up(sum(times), len(times)) / 1000,
        "km_per_hour": half_up(sum(lengths) * len(times) * 360, sum(times)) / 10,
        "median_seconds": shortest_not_exceeded_by(50) / 1000,
        "p95_seconds": shortest_not_exceeded_by(95) / 1000,
        "free_seconds": free and free / 1000,
        "delay_seconds": free and sum(max(time - free, 0) for time in times) / 1000,
        "run_seconds": [time / 1000 for time in sorted(times)],
        "late": False,
    }


for row in (event for event in events if event["type"] == "corridor_time"):
    times = runs.pop((row["corridor"], seconds_of(row["start"])))
    assert list(row.items())[4:] == list(expected_figures(row["corridor"], times).items()), row
assert not runs, "every run is counted"
