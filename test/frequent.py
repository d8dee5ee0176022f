#!/usr/bin/env python3
"""Checks that `list` keeps pace with `readings` when a sensor is read every two minutes.

The spectra stop at 60 Hz, to save disk. Processor times are compared, so a slow or busy machine
gives the same answer.
"""
import datetime
import json
import os
import pathlib
import random
import resource
import subprocess
import tempfile

PLANT = pathlib.Path(__file__).parent / "../example/plant.json"
FILES = 13 * 7 * 24 * 30
LINES = 240
PINION = 23 / 127
ORDERS = [1, 2, 3] + [PINION * times for times in (1, 2, 3, 8.31, 16.62, 17, 18, 19, 20)]
MANY_RESOLUTIONS = [step / 10_000 for step in range(2000, 3000)]


def write_readings(folder, loads, resolutions):
    rng = random.Random(1)
    floor = [f"{line / 4},0.01\n" for line in range(LINES)]
    for number in range(FILES):
        taken = datetime.datetime(2025, 3, 31) + datetime.timedelta(minutes=2 * number)
        rpm = round(rng.uniform(955, 965), 1)
        lines = floor.copy()
        for order in ORDERS:
            line = round(order * rpm / 15)
            lines[line] = f"{line / 4},{rng.uniform(0.5, 0.7):.4f}\n"
        pathlib.Path(folder, f"{number:05}.csv").write_text(
            f"sensor,SAG1-PINION\ntime,{taken.isoformat()}-04:00\n"
            f"rpm,{rpm}\nrpm_min,{rpm}\nrpm_max,{rpm}\nload_percent,{rng.uniform(*loads):.2f}\n"
            f"resolution_hz,{rng.choice(resolutions)}\nlines,{LINES}\nhz,mm_s\n"
            + "".join(lines)
        )


def seconds(*args):
    before = sum(resource.getrusage(resource.RUSAGE_CHILDREN)[:2])
    output = subprocess.check_output([os.environ["PROGRAM"], *args], text=True)
    assert f"{FILES} readings: {FILES} used" in output
    return sum(resource.getrusage(resource.RUSAGE_CHILDREN)[:2]) - before


def check(name, loads=(65, 95), resolutions=(0.25,), plant=PLANT, most_times_slower=3):
    with tempfile.TemporaryDirectory(dir=".") as folder:
        write_readings(folder, loads, resolutions)
        reading, listing = seconds("readings", plant, folder), seconds("list", plant, folder)
    print(f"{name}: readings took {reading:.1f} s of processor time, and list {listing:.1f}")
    return listing <= most_times_slower * reading


def with_parts_replaced():
    plant = json.loads(PLANT.read_text())
    drive = plant["drives"][0]
    for at, component in enumerate(drive["shafts"] + drive["gears"] + drive["bearings"]):
        component["replaced"] = str(datetime.date(2025, 6, 25) - datetime.timedelta(13 * at))
    pathlib.Path("replaced.json").write_text(json.dumps(plant))
    return "replaced.json"


# After the first, hardly any two readings are compared with the same earlier ones.
passed = [
    check("A steady mill", loads=(78, 82)),
    check("Wide loads"),
    check("Two resolutions, and new parts", resolutions=(0.25, 0.5), plant=with_parts_replaced()),
    check("Many resolutions", resolutions=MANY_RESOLUTIONS, most_times_slower=5),
]
assert all(passed), "list is too slow"
