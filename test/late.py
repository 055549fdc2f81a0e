#!/usr/bin/env python3
"""Times the built program on recordings of 10,000 buses, whose clocks disagree in different ways."""
import os
import random
import resource
import subprocess

BUSES, SECONDS = 10_000, 1200

with open("map.csv", "w") as file:
    file.write('id,from,to,one_way,shape\na,0,1,true,"LINESTRING (7.0 45, 7.5 45)"\n')

buses = list(range(BUSES))
random.Random(1).shuffle(buses)


def work_for(lateness):
    """Returns the seconds of processor time that a feed takes, given how late each bus is."""
    with open("feed.csv", "w") as file:
        for start in range(0, SECONDS, 10):
            for turn, bus in enumerate(buses):
                time = 1_772_438_400 + start + turn * 10 // BUSES - lateness(bus)
                file.write(f"{bus},{time},45,{7.01 + start / 1e4:.4f}\n")

    before = resource.getrusage(resource.RUSAGE_CHILDREN).ru_utime
    output = subprocess.check_output([os.environ["PROGRAM"], "--map", "map.csv", "--thin", "off", "feed.csv"])
    assert output.count(b"\n") == BUSES * SECONDS // 10, "each point ends a stretch or begins a trip"
    return resource.getrusage(resource.RUSAGE_CHILDREN).ru_utime - before


punctual = work_for(lambda bus: 0)
for name, lateness in {
    "half the fleet 6 minutes late": lambda bus: bus % 2 * 360,
    "three fleets an hour apart": lambda bus: bus % 3 * 3600,
    "a tenth of the fleet a day ahead": lambda bus: -86_400 * (bus % 10 == 0),
    "each bus up to an hour late": lambda bus: bus * 7 % 3600,
}.items():
    work = work_for(lateness)
    assert work < punctual * 4, f"{name} takes {work:.1f} s, against {punctual:.1f} s"
