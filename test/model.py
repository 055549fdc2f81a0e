"""Works out which drives are timed from the printed stretches, by README.md's rules. It isn't a test."""
import math
from collections import defaultdict
from datetime import datetime

from city import START, on_earth


def seconds_of(timestamp):
    return datetime.fromisoformat(timestamp.replace("Z", "+00:00")).timestamp() - START


def unbroken_paths(events):
    """Returns each bus's stretches, divided at each break and at each end of a trip."""
    paths, current = [], defaultdict(list)
    for event in events:
        if event["type"] == "stretch":
            current[event["vehicle"]].append(event)
        elif event["type"] in ("break", "trip_closed") and event["vehicle"] in current:
            paths.append(current.pop(event["vehicle"]))
    return paths


def is_unlikely_detour(city, stretches):
    path = [item for stretch in stretches for item in stretch["path"]]
    seconds = seconds_of(stretches[-1]["end"]) - seconds_of(stretches[0]["start"])
    meters = round(sum(item["to_meters"] - item["from_meters"] for item in path), 2)
    return (
        (len(stretches) == 1 or seconds <= 120)
        and all(len(stretch["path"]) > 1 for stretch in stretches)
        and meters * 3600 > 50_000 * seconds
        and meters > 1.5 * math.dist(city.spot(path[0], "from_meters"), city.spot(path[-1], "to_meters"))
    )


def find_stay_starts(feed_path, noise):
    """Returns when the stay began, for each bus and each second at which it has a point. `noise` is
    the program's --noise, which needn't be the noise that the feed was made with."""
    starts, stays = {}, defaultdict(list)
    with open(feed_path) as file:
        for bus, time, latitude, longitude in (line.split(",") for line in file):
            now, spot, stay = int(time) - START, on_earth(float(latitude), float(longitude)), stays[bus]
            spots = [it for _, it in stay] + [spot]
            if stay and (math.dist(center_of(spots[:-1]), spot) > 4.5 * noise or spread_of(spots) > 2 * noise):
                stay.clear()
            stay.append((now, spot))
            starts[bus, now] = stay[0][0]
    return starts


def center_of(spots):
    return [sum(axis) / len(spots) for axis in zip(*spots)]


def spread_of(spots):
    center = center_of(spots)
    return math.sqrt(sum(math.dist(center, spot) ** 2 for spot in spots) / len(spots))


def drives_in(city, stretches, stay_starts):
    """Returns (link, milliseconds, when it left) for each street that's left. Milliseconds are None
    if the drive isn't timed. The made-up halts are too short for a row to fall due during a loop."""
    in_detours = set()
    for start in range(len(stretches)):
        for end in (start + 1, start + 2):
            if is_unlikely_detour(city, stretches[start:end]):
                in_detours.update(range(start, end))

    drives = []
    clock, driven, entered_in = round(seconds_of(stretches[0]["start"]) * 1000), None, 0
    first_street = stretches[0]["path"][0]["street"]
    in_stays = defaultdict(list)  # the numbers of each stay's drives, but for those in loops
    for at, stretch in enumerate(stretches):
        start = round(seconds_of(stretch["start"]))
        stay_start = stay_starts[stretch["vehicle"], start]
        for item, following in zip(stretch["path"], stretch["path"][1:] + [None]):
            clock += round((item["seconds"] + item["layover_seconds"]) * 1000)
            if driven is not None:
                driven += round(item["seconds"] * 1000)
            if following is None:
                break
            is_timed = driven is not None and in_detours.isdisjoint(range(entered_in, at + 1))
            is_parked = is_timed and driven > 1_200_000 and 3600 * item["to_meters"] / driven < 5
            link = item["street"], item["direction"]
            drives.append((link, driven if is_timed and not is_parked else None, clock // 1000))

            stay = in_stays[stay_start]
            stay.append(len(drives) - 1)
            entered = following["street"], following["direction"]
            while start - stay_start >= 30 and any(drives[number][0] == entered for number in stay):
                number = stay.pop()
                drives[number] = drives[number][0], None, drives[number][2]

            if driven is not None or following["street"] != first_street:
                driven, entered_in = 0, at
    return drives
