#!/usr/bin/env python3
"""Prints the range of the largest bottle there can be, with a thousand points on each outline, and
checks each derived size from its printed dimensions alone. Then does so with the longest pump,
and with a thick base that's kept."""
import json
import math
import os
import subprocess
import tempfile

POINTS = 1000
NECK_HEIGHT, BORE, ROD = 500, 8, 7.5

outer = [
    {"half_width": 50_000 - int(3000 * abs(math.sin(i * 1.3))), "height": 50_000 * i // (POINTS - 1)}
    for i in range(POINTS)
]
inner = [
    {"half_width": 6000 + int(2000 * math.sin(i * 0.7)), "height": 1 + 49_998 * i // (POINTS - 1)}
    for i in range(POINTS)
]
neck = {"radius": 1500, "bore_radius": BORE * 50, "height": NECK_HEIGHT * 100}
outside = {"outline": {"points": outer}, "section": "oval", "oval_depth": 20, "neck": neck}
design = {
    "bottle": {"outside": outside, "cavity": {"points": inner}},
    "label": 4_000_000,
    "headspace": 100,
    "min_wall": 1000,
    "sizes": [50_000, 1_000_000, 5_000_000],
}


def print_sheet(drawn):
    with tempfile.TemporaryDirectory() as folder:
        path = os.path.join(folder, "largest.json")
        with open(path, "w") as file:
            json.dump(drawn, file)
        command = [os.environ["PROGRAM"], path, "--print"]
        return subprocess.run(command, check=True, capture_output=True, text=True, timeout=60).stdout


def points(lines, name):
    """Returns the height and the width of each point."""
    rows = [line.split() for line in lines]
    return [(float(row[2]), float(row[3])) for row in rows if row[0] == name]


def check(drawn, neck_height, pump_length=0):
    sheet = print_sheet(drawn)
    derived = [part.splitlines() for part in sheet.split("\n\n") if "scaled and fitted" in part]
    assert [lines[0].split()[0] for lines in derived] == ["50", "1000", "5000"]
    for lines in derived:
        assert lines[1] == f"Neck: 30.00 across, 8.00 in the bore and {neck_height}.00 tall", lines[1]
        assert "Thinnest wall: 10.00 mm" in lines

        cavity = points(lines, "Inner")
        lip = points(lines, "Outer")[-1][0] + neck_height
        space = math.pi * BORE**2 / 4 * (lip - cavity[-1][0])
        for (bottom, a), (top, b) in zip(cavity, cavity[1:]):
            space += math.pi * 0.2 * (top - bottom) * (a * a + a * b + b * b) / 12

        if pump_length:
            tube = round(lip - pump_length - cavity[0][0] - 1, 2)
            assert tube >= 0 and f"Dip tube: {abs(tube):.2f} mm" in lines, tube
            assert all(0.2 * width > ROD for _, width in cavity)
            space -= math.pi * ROD**2 / 4 * (pump_length + tube)

        if drawn.get("keeps_base"):
            share = drawn["bottle"]["cavity"]["points"][0]["height"] / outer[-1]["height"]
            base = cavity[0][0]
            assert abs(base - max(share * (lip - neck_height), 10)) <= 0.01, base
            assert f"Base: {base:.2f} mm" in lines

        needed = 2000 * float(lines[0].split()[0])
        assert needed <= space <= needed * 1.001, (needed, space)


check(design, NECK_HEIGHT)

# Under a short neck, the longest pump reaches well into each cavity.
neck["height"] = 1000
design["pump"] = {"is_on": True, "width": 750, "length": 20_000, "tube_width": 750}
design["cap"] = {"weight": 500_000, "height": 20_000}
check(design, 10, pump_length=200)

# The smallest size has to grow until that pump ends above its base.
design["bottle"]["cavity"]["points"] = [
    dict(point, height=5000 + point["height"] * 9 // 10) for point in inner
]
design["keeps_base"] = True
check(design, 10, pump_length=200)
