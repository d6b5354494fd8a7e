// Decides what a block's planes enclose.
import ./search { holds, point_outside, stays_within }
import ./space { Ideal, Plane, Point, Vector }
import ./whole { Whole }

pub type Kind =
  | empty       // No point is inside all of the planes.
  | flat        // Some are, but they have no volume.
  | open_ended  // The solid goes on forever in some direction.
  | closed

pub fn Kind.has_volume(self) -> Bool { self is :open_ended | :closed }

pub spec fn has_points(planes: [Plane]) -> Bool {
  any point: Ideal { point.w > 0 and holds(planes, point) }
}

// A plane that's all zeros came from three points in a line, and bounds nothing.
pub spec fn is_clear_of(point: Ideal, planes: [Plane]) -> Bool {
  every plane in planes { plane.is_zero() or plane.ideal().dot(point) < 0 }
}

pub spec fn has_volume(planes: [Plane]) -> Bool {
  any point: Ideal { point.w > 0 and is_clear_of(point, planes) }
}

pub spec fn has_open_end(planes: [Plane]) -> Bool {
  any way: Ideal {
    way.w == 0 and (way.x != 0 or way.y != 0 or way.z != 0) and holds(planes, way)
  }
}

pub fn kind_of(planes: [Plane]) -> Kind {
  claim (result is :empty) == not has_points(planes)
  claim result.has_volume() == has_volume(planes)
  claim if has_volume(planes) { (result is :open_ended) == has_open_end(planes) }

  finite = Vector(0, 0, 0, 1)
  point = point_outside(planes, finite) else return :empty
  if inner_point(planes, point) is none { return :flat }
  if is_open_ended(planes) { :open_ended } else { :closed }
}

// Moves a point of the solid off each plane that it's on, toward another point that isn't on it.
fn inner_point(planes: [Plane], start: Point) -> Point? {
  proved require start.w.value() > 0 and holds(planes, start.ideal())
  claim (result is not none) == has_volume(planes)

  var point = copy start
  for at, plane in planes {
    invariant point.w.value() > 0 and holds(planes, point.ideal())
    invariant is_clear_of(point.ideal(), planes[..at])

    if plane.is_zero() or plane.dot(point).sign() < 0 { continue }
    deeper = try point_outside(planes, plane.flipped())
    spec before = point.ideal()
    point = point.blend(Whole(1), deeper, Whole(1))
    prove every other in planes {
      other.ideal().dot(point.ideal())
        == other.ideal().dot(before) + other.ideal().dot(deeper.ideal())
    } by {
      space.dot_of_blend(before, 1, deeper.ideal(), 1, other.ideal())
    }
  }

  point
}

fn is_open_ended(planes: [Plane]) -> Bool {
  claim result == has_open_end(planes)

  // This plane leaves only directions, and any direction is outside one of the four below.
  far = Vector(0, 0, 0, 1)
  var bounds = copy planes
  bounds.push(far)
  reaches(bounds, 1, 0, 0)
    or reaches(bounds, 0, 1, 0)
    or reaches(bounds, 0, 0, 1)
    or reaches(bounds, -1, -1, -1)
}

fn reaches(planes: [Plane], x: Int, y: Int, z: Int) -> Bool {
  claim result == any way: Ideal { holds(planes, way) and x * way.x + y * way.y + z * way.z > 0 }

  limit = Vector(x, y, z, 0)
  point_outside(planes, limit) is not none
}
