#!/usr/bin/env python3
"""Compares the built program's lines for 1,000 buses with --join-halts and without it."""
import json
import os
import subprocess
from collections import Counter

from checks import check_rules, check_travel_times
from city import City, degrees
from model import find_stay_starts, seconds_of

INTERVAL = 10

city = City(40, [100, 250, 900], longest_stop=300)
city.write_map("map.csv")
city.write_feed("feed.csv", buses=1000, seconds=900, interval=INTERVAL, noise=10)
with open("layovers.csv", "w") as file:
    file.write("latitude,longitude,radius,from,to\n")
    for (x, y), spot in city.spots.items():
        if x % 4 == 0 and y % 4 == 0:
            file.write("{:.7f},{:.7f},30,08:05,08:12\n".format(*degrees(*spot)))


def run(*options):
    command = [os.environ["PROGRAM"], "--map", "map.csv", "--layovers", "layovers.csv", *options]
    return [json.loads(line) for line in subprocess.check_output([*command, "feed.csv"]).splitlines()]


def is_still(event):
    path = event.get("path", [])
    return len(path) == 1 and path[0]["from_meters"] == path[0]["to_meters"]


def milliseconds(events):
    totals = Counter()
    for event in events:
        for item in event.get("path", []):
            for kind in ("seconds", "layover_seconds"):
                totals[event["vehicle"], item["street"], item["direction"], kind] += round(item[kind] * 1000)
    return totals


stay_starts = find_stay_starts("feed.csv", noise=20)  # the default --noise
for thin in ["off", "always"]:
    plain, joined = run("--thin", thin), run("--thin", thin, "--join-halts")
    check_rules(city, joined)
    check_travel_times(city, joined, stay_starts)
    assert [e for e in joined if not is_still(e)] == [e for e in plain if not is_still(e)]
    assert milliseconds(joined) == milliseconds(plain), "no second is lost or moved"

    halts = [seconds_of(event["end"]) - seconds_of(event["start"]) for event in joined if is_still(event)]
    assert len(halts) < sum(map(is_still, plain)) / 2, "halts are joined"
    assert max(halts) == 120 + INTERVAL, "the longest are cut at the waiting limit"
