#!/usr/bin/env python3
"""Compares what the built program finds with where made-up buses really drove."""
import json
import os
import subprocess
from collections import Counter, defaultdict
from statistics import mean

from checks import check_rules
from city import City

SECONDS = 1800


def measure(interval, noise):
    city = City(30, [60, 100, 150, 250])
    city.write_map("map.csv")
    truth = city.write_feed("feed.csv", 60, SECONDS, interval, noise)
    command = [os.environ["PROGRAM"], "--map", "map.csv", "--noise", str(noise), "feed.csv"]
    events = [json.loads(line) for line in subprocess.check_output(command).splitlines()]
    check_rules(city, events)

    # Both count each time that a bus enters a street.
    found = Counter(
        (event["vehicle"], (item["street"], item["direction"]))
        for event in events
        for item in event.get("path", [])[1:]
    )
    driven, true_times = Counter(), defaultdict(list)
    for bus, drives in truth.items():
        for link, entered, left in drives[1:]:
            driven[bus, link] += entered < SECONDS - interval / 2
            true_times[link].append(left - entered)
    right = sum((found & driven).values())

    published = expected = 0
    for row in (event for event in events if event["type"] == "travel_time"):
        if times := true_times.get((row["street"], row["direction"])):
            published += row["total_seconds"]
            expected += row["buses"] * mean(times)

    return right / sum(found.values()), right / sum(driven.values()), published / expected - 1


for interval, noise, least in [(10, 5, 0.99), (1, 20, 0.97), (10, 20, 0.97), (30, 20, 0.93)]:
    precision, recall, bias = measure(interval, noise)
    print(f"every {interval} s, {noise} m: {precision:.1%} right, {recall:.1%} found, bias {bias:+.1%}")
    assert precision >= least and recall >= least and abs(bias) < 0.02
