"""Plain geometry in fractions, for the scripts. A block is a list of three-point faces."""
import itertools
from fractions import Fraction


def cross(u, v):
    return (u[1] * v[2] - u[2] * v[1], u[2] * v[0] - u[0] * v[2], u[0] * v[1] - u[1] * v[0])


def dot(u, v):
    return sum(s * t for s, t in zip(u, v))


def plane(a, b, c):
    normal = cross([s - t for s, t in zip(a, b)], [s - t for s, t in zip(c, b)])
    return normal, dot(normal, b)


def corners(block):
    planes = [plane(*face) for face in block]
    found = set()
    for (p, d), (q, e), (r, f) in itertools.combinations(planes, 3):
        over = dot(p, cross(q, r))
        if over:
            parts = zip(cross(q, r), cross(r, p), cross(p, q))
            point = tuple(Fraction(dot((d, e, f), part), over) for part in parts)
            if all(dot(normal, point) <= limit for normal, limit in planes):
                found.add(point)
    return found


def box(low, high):
    (a, b, c), (x, y, z) = low, high
    return [
        ((a, 0, 0), (a, 1, 0), (a, 0, 1)),
        ((x, 0, 0), (x, 0, 1), (x, 1, 0)),
        ((0, b, 0), (0, b, 1), (1, b, 0)),
        ((0, y, 0), (1, y, 0), (0, y, 1)),
        ((0, 0, c), (1, 0, c), (0, 1, c)),
        ((0, 0, z), (0, 1, z), (1, 0, z)),
    ]


def face_line(face, texture="stone"):
    return " ".join("( %d %d %d )" % tuple(point) for point in face) + f" {texture} 0 0 0 1 1\n"
