#!/usr/bin/env python3
"""Runs the built program on 2,000 buses at once, with a consumer that keeps up and one that stalls."""
import json
import os
import subprocess
import time

from checks import check_rules, check_travel_times
from city import City
from model import find_stay_starts

city = City(100, [100, 250, 900, 2000])
city.write_map("map.csv")
city.write_feed("feed.csv", buses=2000, seconds=1000, interval=10, noise=20)


def run(*options, stall=0, **environment):
    command = [os.environ["PROGRAM"], "--map", "map.csv", *options, "feed.csv"]
    with subprocess.Popen(command, stdout=subprocess.PIPE, env=os.environ | environment) as process:
        first_line = process.stdout.readline()
        time.sleep(stall)
        lines = [first_line, *process.stdout]
    assert process.returncode == 0
    return lines


def total(events, field):
    return sum(event[field] for event in events if event["type"] == "trip_closed")


def travel_times(lines):
    return sorted(line for line in lines if b'"travel_time"' in line)


whole = run("--thin", "off")
assert run("--thin", "off", STET_CORES="1") == whole, "the number of cores changes nothing"

under_load = run(stall=4)
events = [json.loads(line) for line in under_load]
check_rules(city, events)
stay_starts = find_stay_starts("feed.csv", noise=20)  # the default --noise
check_travel_times(city, events, stay_starts)
assert total(events, "points") == 200_000, "no point is lost"
assert total(events, "thinned") > 0, "load turns thinning on"
assert len(travel_times(whole)) > 1000
assert travel_times(under_load) == travel_times(whole), "thinning changes no travel time"
