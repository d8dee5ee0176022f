#!/usr/bin/env python3
"""Checks that `list` keeps pace with `readings` when a sensor is read every two minutes.

The spectra stop at 60 Hz, to save disk. Processor times are compared, so a slow or busy machine
gives the same answer.
"""
import datetime
import os
import pathlib
import random
import resource
import subprocess
import tempfile

PLANT = pathlib.Path(__file__).parent / "../example/plant.json"
FILES = 13 * 7 * 24 * 30
LINES = 240
PINION = 23 / 127
ORDERS = [1, 2, 3] + [PINION * times for times in (1, 2, 3, 8.31, 16.62, 17, 18, 19, 20)]
MOST_TIMES_SLOWER = 3


def write_readings(folder, loads):
    rng = random.Random(1)
    floor = [f"{line / 4},0.01\n" for line in range(LINES)]
    for number in range(FILES):
        taken = datetime.datetime(2025, 3, 31) + datetime.timedelta(minutes=2 * number)
        rpm = round(rng.uniform(955, 965), 1)
        lines = floor.copy()
        for order in ORDERS:
            line = round(order * rpm / 15)
            lines[line] = f"{line / 4},{rng.uniform(0.5, 0.7):.4f}\n"
        pathlib.Path(folder, f"{number:05}.csv").write_text(
            f"sensor,SAG1-PINION\ntime,{taken.isoformat()}-04:00\n"
            f"rpm,{rpm}\nrpm_min,{rpm}\nrpm_max,{rpm}\nload_percent,{rng.uniform(*loads):.2f}\n"
            f"resolution_hz,0.25\nlines,{LINES}\nhz,mm_s\n"
            + "".join(lines)
        )


def seconds(*args):
    before = sum(resource.getrusage(resource.RUSAGE_CHILDREN)[:2])
    output = subprocess.check_output([os.environ["PROGRAM"], *args], text=True)
    assert f"{FILES} readings: {FILES} used" in output
    return sum(resource.getrusage(resource.RUSAGE_CHILDREN)[:2]) - before


def check(name, loads):
    with tempfile.TemporaryDirectory(dir=".") as folder:
        write_readings(folder, loads)
        reading, listing = seconds("readings", PLANT, folder), seconds("list", PLANT, folder)
    print(f"{name}: readings took {reading:.1f} s of processor time, and list {listing:.1f}")
    return listing <= MOST_TIMES_SLOWER * reading


assert check("A steady mill", loads=(78, 82)), "list is too slow"
