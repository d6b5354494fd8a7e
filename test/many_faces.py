#!/usr/bin/env python3
"""Checks that the built program isn't slow on a round block of many faces."""
import math
import os
import subprocess


def ball_point(sides, rings, side, ring):
    down, around = math.pi * ring / rings, 2 * math.pi * side / sides
    point = (math.sin(down) * math.cos(around), math.sin(down) * math.sin(around), math.cos(down))
    return tuple(round(2048 * part) for part in point)


def ball(sides, rings):
    """Lists the faces ring by ring, as an editor does."""
    faces = []
    for ring in range(rings):
        for side in range(sides):
            third = ring + 1 if ring == 0 else ring
            spots = [(side, ring + 1), (side, ring), (side + 1, third)]
            faces.append([ball_point(sides, rings, *spot) for spot in spots])
    return faces


def check(faces):
    lines = [" ".join("( %d %d %d )" % point for point in face) + " stone\n" for face in faces]
    with open("round.map", "w") as level:
        level.write("{\n{\n%s}\n}\n" % "".join(lines))
    command = [os.environ["PROGRAM"], "round.map", "-o", "out"]
    summary = subprocess.run(command, capture_output=True, text=True, timeout=60).stdout
    assert summary.startswith("round.map: kept 1 of 1 block;"), summary
    assert "open-ended" not in summary and "useless" not in summary, summary


check(ball(32, 32))
