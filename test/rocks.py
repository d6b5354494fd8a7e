#!/usr/bin/env python3
"""Checks that the built program finds the cracks among 10,000 rocks without comparing them all."""
import os
import random
import subprocess

from geometry import box, dot, face_line, plane
from timing import seconds_used


def rock(rng, center, reach):
    """A box with six random cuts, which all leave its center."""
    faces = box([part - reach for part in center], [part + reach for part in center])
    while len(faces) < 12:
        face = [[part + rng.randint(-reach, reach) for part in center] for _ in range(3)]
        normal, limit = plane(*face)
        depth = limit - dot(normal, center)
        if 4 * depth**2 > reach**2 * dot(normal, normal):
            faces.append(face if depth > 0 else face[::-1])
    return faces


def floors_and_walls(size):
    """Each of these runs the whole length of the level, and some do so at a slant."""
    sloping = box((0, 0, -64), (size, size, 0))[:5] + [((0, 0, -9), (0, size, 2), (size, 0, -5))]
    blocks = [box((0, 0, -128), (size, size, -64)), sloping]
    for at in range(0, size, size // 50):
        blocks += [box((at, 0, 0), (at + 2, size, 256)), box((0, at, 0), (size, at + 2, 256))]
        sides = [((at, 0, 0), (at + 1, 1, 0), (at, 0, 1))]
        sides.append(((at + 3, 0, 0), (at + 3, 0, 1), (at + 4, 1, 0)))
        blocks.append(sides + box((0, 0, 0), (size, size, 256))[1:])
    return blocks


def run(name, *options):
    start = seconds_used()
    command = [os.environ["PROGRAM"], name, "-o", "out", *options]
    done = subprocess.run(command, capture_output=True, text=True)
    assert done.returncode == 1, done.stderr
    return seconds_used() - start, done.stdout.splitlines()


# In the field the rocks lie side by side. In the heap each has a hundred others within the width.
rng = random.Random(1)
field = [rock(rng, (60 * (at % 100), 60 * (at // 100), 24), 32) for at in range(10_000)]
heap = [rock(rng, (9 * (at % 25), 9 * (at // 25 % 25), 9 * (at // 625)), 4) for at in range(10_000)]
for name, rocks in {"field.map": field, "heap.map": heap}.items():
    with open(name, "w") as level:
        blocks = rocks + floors_and_walls(6000)
        level.write("{\n%s}\n" % "".join("{\n%s}\n" % "".join(map(face_line, b)) for b in blocks))
    plain, _ = run(name)
    taken, lines = run(name, "--cracks", "16")
    assert lines[0].endswith(" cracks") and len(lines) == 7, lines
    assert taken < 10 * plain, f"{name}: {taken:.1f} s of the processor, {plain:.1f} s without"
