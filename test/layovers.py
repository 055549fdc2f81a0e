#!/usr/bin/env python3
"""Checks the built program's layovers and travel times against the paths that it prints."""
import json
import os
import subprocess
from itertools import accumulate

from checks import check_rules, check_travel_times
from city import City, degrees
from model import find_stay_starts, seconds_of, unbroken_paths

# Short blocks leave a choice of paths, and there's a layover at every other junction.
city = City(20, [60, 100, 150, 250], longest_stop=240)
city.write_map("map.csv")
city.write_feed("feed.csv", buses=300, seconds=2700, interval=30, noise=20)
with open("layovers.csv", "w") as file:
    file.write("latitude,longitude,radius,from,to\n")
    for (x, y), spot in city.spots.items():
        if (x + y) % 2 == 0:
            file.write("{:.7f},{:.7f},30,08:05,08:40\n".format(*degrees(*spot)))


def check_layovers(stretches):
    """Checks that each layover is in the window and touches a rest, and returns their number."""
    times = [seconds_of(stretches[0]["start"])] + [seconds_of(stretch["end"]) for stretch in stretches]
    meters = (sum(i["to_meters"] - i["from_meters"] for i in stretch["path"]) for stretch in stretches)
    driven = list(accumulate(meters, initial=0))

    def is_rest(a, b):
        seconds = times[b] - times[a]
        return seconds >= 60 and driven[b] - driven[a] <= min(seconds, 80) + 1e-6

    count = 0
    for at, stretch in enumerate(stretches):
        if left_out := sum(item["layover_seconds"] for item in stretch["path"]):
            assert left_out <= min(times[at + 1], 2400) - max(times[at], 300), stretch
            assert any(is_rest(a, b) for a in range(at + 1, -1, -1) for b in range(at, len(times))), stretch
            count += 1
    return count


stay_starts = find_stay_starts("feed.csv", noise=20)  # the default --noise
for wait in ["1m", "2m"]:
    options = ["--map", "map.csv", "--layovers", "layovers.csv", "--wait", wait, "--period", "5m"]
    output = subprocess.check_output([os.environ["PROGRAM"], *options, "feed.csv"])
    events = [json.loads(line) for line in output.splitlines()]
    check_rules(city, events)
    check_travel_times(city, events, stay_starts, period=300)
    assert sum(check_layovers(stretches) for stretches in unbroken_paths(events)) > 5000, "the buses do rest"
