"""Makes up readings for plant.json: python3 make_readings.py FOLDER [DAYS [READINGS_A_DAY]]

SAG 1's pinion bearing is failing, and its girth gear is loud but steady. One of Ball 2's bearings
has begun to wear, and their outer races are too alike to say which. Every peak rises with the load.
"""
import datetime
import pathlib
import random
import sys

LINES = 6400
RESOLUTION = 0.0625
LAST_DAY = datetime.date(2025, 6, 29)
PINION = 23 / 127  # SAG 1's pinion speed, as a share of its motor's


def peaks_at(sensor, wear):
    """Returns (multiple of the recorded speed, mm/s) pairs. `wear` rises from 0 to 1."""
    if sensor == "SAG1-GEARBOX":
        return [(1, 1.6), (2, 0.5), (23, 1.2)]
    if sensor == "SAG1-PINION":
        race = 0.3 + 2.9 * wear**3
        steady = [(PINION, 0.9), (19 * PINION, 3.3), (38 * PINION, 1.1)]
        return steady + [(8.31 * PINION * n, race / n) for n in (1, 2, 3)]
    return [(1, 1.1), (21, 1.5), (9.235, 0.15 + 0.5 * wear**4), (30.4, 0.3)]


def reading(rng, noise, sensor, taken, wear, number):
    rpm = round(rng.uniform(179, 181) if sensor.startswith("BALL") else rng.uniform(880, 990), 1)
    load = rng.choice([62, 80, 84]) + rng.uniform(-2, 2)
    swing = 0.05 if number % 23 == 7 else 0.001
    if number % 19 == 5:
        rpm, load = 0, 0

    start = rng.randrange(len(noise) - LINES)
    strengths = noise[start : start + LINES]
    for order, strength in peaks_at(sensor, wear) if rpm else []:
        line = round(order * rpm / 60 / RESOLUTION)
        height = strength * load / 80 * rng.uniform(0.95, 1.05)
        strengths[line - 1 : line + 2] = [f"{height * share:.4f}\n" for share in (0.5, 1, 0.5)]

    header = (
        f"sensor,{sensor}\ntime,{taken.isoformat()}-04:00\nrpm,{rpm}\n"
        f"rpm_min,{rpm * (1 - swing):.1f}\nrpm_max,{rpm * (1 + swing):.1f}\n"
        f"load_percent,{load:.1f}\nresolution_hz,{RESOLUTION}\nlines,{LINES}\nhz,mm_s\n"
    )
    text = header + "".join(map(str.__add__, FREQUENCIES, strengths))
    return text[: len(text) // 2] if number % 101 == 50 else text


FREQUENCIES = [f"{line * RESOLUTION}," for line in range(LINES)]


def main(folder, days="91", readings_a_day="1"):
    rng = random.Random(1)
    noise = [f"{rng.weibullvariate(0.012, 2):.4f}\n" for _ in range(4 * LINES)]
    count = int(days) * int(readings_a_day)
    start = datetime.datetime.combine(LAST_DAY, datetime.time()) - datetime.timedelta(int(days) - 1)
    for sensor in ["SAG1-GEARBOX", "SAG1-PINION", "BALL2-PINION"]:
        place = pathlib.Path(folder, sensor.lower())
        place.mkdir(parents=True, exist_ok=True)
        for number in range(count):
            taken = start + datetime.timedelta(seconds=86400 * number // int(readings_a_day))
            text = reading(rng, noise, sensor, taken, (number + 1) / count, number)
            (place / f"{taken:%Y%m%d-%H%M}.csv").write_text(text)


main(*sys.argv[1:])
