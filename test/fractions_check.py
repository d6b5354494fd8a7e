#!/usr/bin/env python3
"""Checks the built program's printed corners and cleaned level against Python's fractions.

The blocks are boxes with random cuts, at sizes up to the largest coordinates that can be read.
"""
import os
import random
import re
import subprocess
from fractions import Fraction

from geometry import box, corners, dot, face_line, plane


def random_block(rng, low, high):
    block = box([low] * 3, [high] * 3)
    for _ in range(rng.randrange(6)):
        face = [tuple(rng.randint(low, high) for _ in range(3)) for _ in range(3)]
        limit = plane(*face)[1]
        if limit:  # The origin stays inside, so the block keeps a volume.
            block.append(face if limit > 0 else face[::-1])
    rng.shuffle(block)
    return block


def read_face(line):
    return [tuple(map(int, point.split())) for point in re.findall(r"\((.*?)\)", line)]


def printed(label, section):
    points = re.findall(r"^  %s \((.*)\)$" % label, section, re.M)
    return [tuple(map(Fraction, point.split(", "))) for point in points]


rng = random.Random(1)
blocks = [random_block(rng, -(2**bits), 2**bits - 1) for bits in (1, 4, 12, 31, 63) * 60]
with open("random.map", "w") as level:
    # Each is in an entity of its own, so that none is removed.
    level.writelines("{\n{\n%s}\n}\n" % "".join(map(face_line, block)) for block in blocks)

run = subprocess.run([os.environ["PROGRAM"], "random.map", "-o", "out", "--corners", "-g", "2"])
assert run.returncode == 1
sections = open("out/random.report.txt").read().split("\n\n")[1:]
cleaned = re.findall(r"\{\n\{\n(.*?)\}", open("out/random.clean.map").read(), re.S)
assert len(sections) == len(cleaned) == len(blocks)

for block, section, text in zip(blocks, sections, cleaned):
    expected = sorted(corners(block))
    assert printed(r"corner \d+:", section) == expected, section
    off_grid = [point for point in expected if any(part % 2 for part in point)]
    assert printed("off-grid corner", section) == off_grid, section
    left = [read_face(line) for line in text.splitlines()]
    assert sorted(corners(left)) == expected, section
    assert len(left) + section.count("removed the") == len(block), section
    for normal, limit in (plane(*face) for face in left):
        assert sum(dot(normal, point) == limit for point in expected) >= 3, section
