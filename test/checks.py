"""Checks what the program printed for a made-up city. It isn't a test."""
from collections import Counter

from model import drives_in, seconds_of, unbroken_paths


def check_rules(city, events):
    """Checks the printed paths against the city: no jump, no wrong way, and no second lost."""
    ends = {}
    for event in events:
        if event["type"] == "trip_closed":
            assert ends.pop(event["vehicle"], (event["start"],))[0] == event["end"], event
        if event["type"] not in ("stretch", "break"):
            continue
        time, place = ends.get(event["vehicle"], (event["start"], None))
        assert time == event["start"], event
        path = event.get("path", [])
        links = [(item["street"], item["direction"]) for item in path]
        assert all(link in city.links for link in links), event
        assert all(city.links[a][1] == city.links[b][0] for a, b in zip(links, links[1:])), event
        if path:
            assert place in (None, (links[0], path[0]["from_meters"])), event
            shared = sum(item["seconds"] + item["layover_seconds"] for item in path)
            assert abs(shared - (seconds_of(event["end"]) - seconds_of(time))) < 1e-5, event
        ends[event["vehicle"]] = event["end"], (links[-1], path[-1]["to_meters"]) if path else None
    assert not ends, "every trip is closed"


def check_travel_times(city, events, stay_starts, period=900):
    """Checks that the printed travel times add up the printed stretches, to the millisecond."""
    buses, totals = Counter(), Counter()
    for stretches in unbroken_paths(events):
        for link, driven, left in drives_in(city, stretches, stay_starts):
            if driven is not None:
                key = *link, left // period * period
                buses[key] += 1
                totals[key] += driven

    for row in (event for event in events if event["type"] == "travel_time"):
        key = row["street"], row["direction"], seconds_of(row["start"])
        assert seconds_of(row["end"]) == key[2] + period, row
        buses[key] -= row["buses"]
        totals[key] -= round(row["total_seconds"] * 1000)
        assert abs(row["mean_seconds"] - row["total_seconds"] / row["buses"]) < 0.00051, row
        if row["total_seconds"]:
            speed = 3.6 * row["meters"] * row["buses"] / row["total_seconds"]
            assert abs(row["km_per_hour"] - speed) < 0.051, row
    assert not any(buses.values()) and not any(totals.values()), "every drive is counted once"
