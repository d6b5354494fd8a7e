#!/usr/bin/env python3
"""Checks the built program's list of cracks against a slow model in Python's fractions.

The levels are drawn small, so that blocks often touch and tie. Some are then tilted, and moved out
to the largest coordinates that can be read.
"""
import collections
import itertools
import math
import os
import random
import subprocess
from fractions import Fraction

from geometry import box, corners, dot, face_line, plane

OWNERS = {"worldspawn": "world", "func_group": "world", "func_door": "door"}
Block = collections.namedtuple("Block", "name owner planes corners")


def minus(u, v):
    return tuple(s - t for s, t in zip(u, v))


def height(block, point):
    """Is negative inside the block, 0 on its surface and positive outside it."""
    return max(dot(normal, point) - limit for normal, limit in block.planes)


def squared_distance(block, point):
    """Tries the segment between each two corners, and the point's foot on each plane."""
    steps = []
    for start, end in itertools.combinations(block.corners, 2):
        along, step = minus(end, start), minus(point, start)
        share = min(max(dot(step, along) / dot(along, along), 0), 1)
        steps.append(minus(step, [share * part for part in along]))
    for normal, limit in block.planes:
        step = [part * (dot(normal, point) - limit) / dot(normal, normal) for part in normal]
        if height(block, minus(point, step)) == 0:
            steps.append(step)
    return min(dot(step, step) for step in steps)


def snapped(point, grid):
    def nearest(part):
        below = part // grid * grid
        return below if part - below < below + grid - part else below + grid

    return tuple(map(nearest, point))


def rounded_up(square):
    thousandths = math.isqrt(math.floor(square * 10**6))
    if Fraction(thousandths, 1000) ** 2 < square:
        thousandths += 1
    return "%d.%03d" % divmod(thousandths, 1000)


def crack_lines(blocks, grid, width):
    found = collections.defaultdict(list)  # Each point's cracks, in the file's order.
    for block in blocks:
        for point in block.corners:
            hiders = [other for other in blocks if other.owner == block.owner]
            if snapped(point, grid) == point or any(height(other, point) < 0 for other in hiders):
                continue
            place = "near %d %d %d: corner (%s, %s, %s)" % (snapped(point, 1) + point)
            for other in blocks:
                if height(other, point) > 0:
                    square = squared_distance(other, point)
                    if square <= width**2:
                        line = f"gap of {rounded_up(square)} {place} of {block.name} misses"
                        found[point].append((square, f"  {line} {other.name}"))
                elif height(other, point) == 0 and point not in other.corners:
                    if height(other, snapped(point, grid)) > 0:
                        line = f"seam {place} of {block.name} rests on"
                        found[point].append((0, f"  {line} {other.name}"))
    chosen = []
    for point, cracks in found.items():
        square, line = min(cracks, key=lambda crack: crack[0] or math.inf)
        chosen.append((-square, point, line))
    return [line for _, _, line in sorted(chosen)]


def random_faces(rng, slopes):
    """A level's blocks share a few slopes, from either side."""
    low = [rng.randint(-5, 2) for _ in range(3)]
    faces = box(low, [part + rng.randint(1, 6) for part in low])
    return faces + [slope[:: rng.choice((1, -1))] for slope in slopes if rng.random() < 0.4]


def draw_level(rng, move):
    """Returns the text, and the blocks that take part if they stay."""
    slopes = [[[rng.randint(-3, 3) for _ in range(3)] for _ in range(3)] for _ in range(2)]
    slopes = [slope for slope in slopes if any(plane(*slope)[0])]
    lines, blocks = [], []
    for entity, (class_name, owner) in enumerate(OWNERS.items()):
        lines += ["{\n", f'"classname" "{class_name}"\n']
        for number in range(rng.randint(1, 3)):
            faces = [move(rng, face) for face in random_faces(rng, slopes)]
            texture = rng.choice(["stone"] * 6 + ["wood", "e1u1/CLIP"])
            if rng.random() < 0.05:
                faces = faces[:3]
            elif texture != "e1u1/CLIP":
                name = f"entity {entity}, block {number} (line {len(lines) + 1})"
                blocks.append(Block(name, owner, [plane(*face) for face in faces], corners(faces)))
            lines += ["{\n", *(face_line(face, texture) for face in faces), "}\n"]
        lines.append("}\n")
    return "".join(lines), blocks


def unmoved(_rng, face):
    return face


def far_out(_rng, face):
    return [(x + y + 2**63 - 32, y - z - 2**63 + 32, z) for x, y, z in face]


def nudged(rng, face):
    """May turn the plane by less than a float could tell."""
    first, *rest = face
    if rng.random() < 0.7:
        return face
    return [first] + [[s + (t - s) * 2**59 + rng.randint(0, 1) for s, t in zip(first, point)]
                      for point in rest]


def run(*options):
    command = [os.environ["PROGRAM"], "drawn.map", "-o", "out", *options]
    code = subprocess.run(command, stdout=subprocess.DEVNULL).returncode
    top, _, sections = open("out/drawn.report.txt").read().partition("\n\n")
    return top.splitlines(), sections, (code, open("out/drawn.clean.map").read())


rng = random.Random(1)
for move in (unmoved, far_out, nudged):
    kinds = collections.Counter()
    for _ in range(25):
        text, blocks = draw_level(rng, move)
        with open("drawn.map", "w") as level:
            level.write(text)
        grid, width = rng.choice("1248"), rng.choice(["0.001", "0.500", "1.000", "1.415", "16.000"])
        top, sections, rest = run("--grid", grid, "--cracks", width)
        assert (sections, rest) == run("--grid", grid)[1:], text
        staying = [block for block in blocks if f"{block.name}\n  removed:" not in sections]
        expected = crack_lines(staying, int(grid), Fraction(width))
        assert top[1:] == [f"grid: {grid}", f"crack width: {width}"] + expected, (text, expected)
        kinds.update(line.split()[0] for line in expected)
    assert kinds["gap"] >= 50 and kinds["seam"] >= 10, kinds
