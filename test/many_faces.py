#!/usr/bin/env python3
"""Checks that the built program isn't slow on a round block of many faces."""
import math
import os
import random
import subprocess

from timing import seconds_used


def ball_point(sides, rings, side, ring):
    down, around = math.pi * ring / rings, 2 * math.pi * side / sides
    point = (math.sin(down) * math.cos(around), math.sin(down) * math.sin(around), math.cos(down))
    return tuple(round(2048 * part) for part in point)


def ball(sides, rings):
    """Lists the faces ring by ring, as an editor does."""
    faces = []
    for ring in range(rings):
        for side in range(sides):
            third = ring + 1 if ring == 0 else ring
            spots = [(side, ring + 1), (side, ring), (side + 1, third)]
            faces.append([ball_point(sides, rings, *spot) for spot in spots])
    return faces


def rim_point(sides, side, height):
    around = 2 * math.pi * side / sides
    return (round(60000 * math.cos(around)), round(60000 * math.sin(around)), height)


def tower(sides, is_pointed):
    faces = [[(0, 0, 0), (1, 0, 0), (0, 1, 0)], [(0, 0, 512), (0, 1, 512), (1, 0, 512)]]
    for side in range(sides):
        top = (0, 0, 512) if is_pointed else rim_point(sides, side, 512)
        faces.append([rim_point(sides, side, 0), top, rim_point(sides, side + 1, 0)])
    return faces[:1] + faces[2:] if is_pointed else faces


def seconds_for(faces):
    lines = [" ".join("( %d %d %d )" % point for point in face) + " stone\n" for face in faces]
    with open("round.map", "w") as level:
        level.write("{\n{\n%s}\n}\n" % "".join(lines))
    command = [os.environ["PROGRAM"], "round.map", "-o", "out"]
    start = seconds_used()
    summary = subprocess.run(command, capture_output=True, text=True, timeout=60).stdout
    assert summary.startswith("round.map: kept 1 of 1 block;"), summary
    assert "open-ended" not in summary and "useless" not in summary, summary
    return seconds_used() - start


# A step that meets the faces in order can do new work for each one, which multiplies its time by
# their number. So no order may be much slower than a random one.
blocks = {"cylinder": tower(700, False), "cone": tower(700, True), "ball": ball(24, 16)}
for name, faces in blocks.items():
    shuffled = seconds_for(random.Random(1).sample(faces, len(faces)))
    orders = {"as built": faces, "backward": faces[::-1], "west to east": sorted(faces)}
    for order, ordered in orders.items():
        taken = seconds_for(ordered)
        assert taken < 3 * shuffled, f"{name}, {order}: {taken:.1f} s, shuffled {shuffled:.1f} s"

seconds_for(ball(32, 32))
