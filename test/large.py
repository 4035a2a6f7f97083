#!/usr/bin/env python3
"""Runs the built program on a large call for proposals, and checks it by separate arithmetic."""
import csv
import io
import math
import os
import random
import subprocess

LISTS, TARGETS, RADIUS = 500, 200, 60
random.seed(1)


def sexagesimal(value, marks):
    ticks = round(abs(value) * 3600 * 10_000)
    seconds, minutes, units = ticks % 600_000, ticks // 600_000 % 60, ticks // 36_000_000
    return f"{units:02}{marks[0]}{minutes:02}{marks[1]}{seconds / 10_000:07.4f}{marks[2]}"


def signed(dec, marks):
    return ("-" if dec < 0 else "+") + sexagesimal(dec, marks)


# From J2000. The galactic matrix is Hipparcos's.
TO_B1950 = [
    (0.9999256795, 0.0111814832, 0.0048590038),
    (-0.0111814832, 0.9999374849, -0.0000271703),
    (-0.0048590038, -0.0000271626, 0.9999881946),
]
E_TERMS = (-1.62557e-6, -0.31919e-6, -0.13843e-6)
TO_GALACTIC = [
    (-0.0548755604, -0.8734370902, -0.4838350155),
    (0.4941094279, -0.4448296300, 0.7469822445),
    (-0.8676661490, -0.1980763734, 0.4559837762),
]


def turned(ra, dec, matrix, shift=(0, 0, 0)):
    ra, dec = math.radians(ra), math.radians(dec)
    unit = (math.cos(dec) * math.cos(ra), math.cos(dec) * math.sin(ra), math.sin(dec))
    x, y, z = (sum(a * b for a, b in zip(row, unit)) + extra for row, extra in zip(matrix, shift))
    return math.degrees(math.atan2(y, x)) % 360, math.degrees(math.atan2(z, math.hypot(x, y)))


def in_b1950(name, ra, dec):
    ra, dec = turned(ra, dec, TO_B1950, E_TERMS)
    return f"{name} {sexagesimal(ra / 15, 'hms')} {signed(dec, 'dms')} B1950"


def in_galactic(name, ra, dec):
    return "{} {:.7f} {:.7f}".format(name, *turned(ra, dec, TO_GALACTIC))


def typeset(name, ra, dec):
    return f"1,{name},{ra:.7f},{dec:+.7f}".replace(".", "°.")


COLONS, SPACES = (":", ":", ""), (" ", " ", "")
STYLES = [
    ("", lambda name, ra, dec: f"{name} {ra:.7f} {dec:.7f}"),
    ("dec,ra,name\n", lambda name, ra, dec: f"{dec:.7f},{ra:.7f},{name}"),
    ("", lambda name, ra, dec: f"{name} {sexagesimal(ra / 15, 'hms')} {signed(dec, 'dms')}"),
    ("", lambda name, ra, dec: f"{name} {sexagesimal(ra, SPACES)} {signed(dec, SPACES)} 2000.0"),
    (
        "# RA in hours\n",
        lambda name, ra, dec: f"{name}\t{sexagesimal(ra / 15, COLONS)}\t{signed(dec, COLONS)}",
    ),
    ("", in_b1950),
    ("# name l b\n", in_galactic),
    ("Priority,Target ID,RA,Dec\n", typeset),
]


def random_position():
    """Most are anywhere, and the rest crowd around the origin and the poles."""
    place = random.random()
    if place < 0.005:
        return random.uniform(-0.3, 0.3) % 360, random.uniform(-0.3, 0.3)
    if place < 0.01:
        return random.uniform(0, 360), random.choice([-1, 1]) * random.uniform(89.7, 90)
    return random.uniform(0, 360), math.degrees(math.asin(random.uniform(-1, 1)))


def separation(a, b):
    ra_a, dec_a, ra_b, dec_b = map(math.radians, a + b)
    across = math.cos(dec_a) * math.cos(dec_b) * math.sin((ra_a - ra_b) / 2) ** 2
    return math.degrees(2 * math.asin(math.sqrt(math.sin((dec_a - dec_b) / 2) ** 2 + across))) * 3600


def run(files):
    done = subprocess.run([os.environ["PROGRAM"], "--csv", *files], capture_output=True, check=True)
    return list(csv.DictReader(io.StringIO(done.stdout.decode())))


wanted = {}
for number in range(LISTS):
    header, write = STYLES[number % len(STYLES)]
    with open(f"p{number}", "w") as out:
        out.write(header)
        for index in range(TARGETS):
            wanted[f"p{number}", f"Star {index}"] = position = random_position()
            print(write(f"Star {index}", *position), file=out)

rows = run(f"p{number}" for number in range(LISTS))
assert run(["--once", *(f"p{number}" for number in range(LISTS))]) == rows
assert sorted((row["proposal"], row["name"]) for row in rows) == sorted(wanted)
for row in rows:
    row["at"] = wanted[row["proposal"], row["name"]]
    assert separation(row["at"], (float(row["ra_deg"]), float(row["dec_deg"]))) < 0.002, row

# Neighbors are close in declination, wherever they are.
rows.sort(key=lambda row: row["at"][1])
linked = set()
for i, a in enumerate(rows):
    for j in range(i + 1, len(rows)):
        b = rows[j]
        if (b["at"][1] - a["at"][1]) * 3600 > RADIUS:
            break
        if a["proposal"] != b["proposal"] and separation(a["at"], b["at"]) <= RADIUS:
            assert a["group"] == b["group"], (a, b)
            linked |= {i, j}

assert len(linked) > 500
assert linked == {i for i, row in enumerate(rows) if row["group"]}

# 100,000 rows of one list: 20,000 targets in five filters. Half share a name, but no position.
fields = [(f"F{index}" if index % 2 else "sky", index / 100) for index in range(20_000)]
with open("deep", "w") as out:
    for band in "ugriz":
        for name, ra in fields:
            print(f"{name} {ra:.4f} 1.0000 {band}", file=out)

assert [int(row["line"]) for row in run(["--once", "deep"])] == list(range(1, 20_001))

# Two proposals for the same dense cluster, in which every target is near every other.
for name in ["left", "right"]:
    with open(name, "w") as out:
        for index in range(5000):
            print(f"S{index} {200 + random.random() / 100:.6f} {random.random() / 100:.6f}", file=out)

assert [row["group"] for row in run(["left", "right"])] == ["1"] * 10_000
