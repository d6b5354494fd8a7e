// Tries which blocks stay on drawn levels of slanted blocks, from their text, against a plain
// model.
import random
import ./entry
import ./fate { Fate }
import ./model { Bound, Corner }
import ./samples { entity_text }

type Points = [[Int; 3]; 3]
data Side { points: Points, is_wood: Bool }

fn cube_points(low: Int, high: Int) -> List<Points> {
  [
    [[low, 0, 0], [low, 1, 0], [low, 0, 1]],
    [[high, 0, 0], [high, 0, 1], [high, 1, 0]],
    [[0, low, 0], [0, low, 1], [1, low, 0]],
    [[0, high, 0], [1, high, 0], [0, high, 1]],
    [[0, 0, low], [1, 0, low], [0, 1, low]],
    [[0, 0, high], [0, 1, high], [1, 0, high]],
  ]
}

fn random_point(edit rng: random.Rng) -> [Int; 3] {
  [rng.below(5) - 2, rng.below(5) - 2, rng.below(5) - 2]
}

// Three other points of the same plane.
fn respelled(points: Points, edit rng: random.Rng) -> Points {
  turn = rng.below(3)
  (p, q, r) = (points[turn], points[(turn + 1) % 3], points[(turn + 2) % 3])
  stretch = 1 + rng.below(2)
  var far = r
  for axis in 0..3 { far[axis] = q[axis] + stretch * (r[axis] - q[axis]) }
  [p, q, far]
}

// A level's blocks share a few slopes, so they're often equal or nested.
fn random_block(slopes: [Points], edit rng: random.Rng) -> List<Side> {
  var planes = cube_points(-1 - rng.below(2), 1 + rng.below(2))
  if rng.below(8) == 0 { planes.truncate(5) }
  for slope in slopes {
    if rng.below(2) == 0 { planes.push(slope) }
  }

  is_wood = rng.below(6) == 0
  planes.map(points => Side { points, is_wood })
}

// The same solid, written another way. A face may get another material, or swap its own with
// another.
fn variant_of(block: [Side], edit rng: random.Rng) -> List<Side> {
  var sides = block.map(side => Side { ..side, points: respelled(side.points, edit rng) })
  (one, other) = (rng.below(sides.size), rng.below(sides.size))
  match rng.below(4) {
    0 => sides[one].is_wood = not sides[one].is_wood
    1 => {
      sides[one].is_wood = block[other].is_wood
      sides[other].is_wood = block[one].is_wood
    }
    else => {}
  }

  rng.shuffle(edit sides)
  sides
}

fn random_level(edit rng: random.Rng) -> List<List<Side>> {
  slopes = List.filled_by(3, _ => {
    [random_point(edit rng), random_point(edit rng), random_point(edit rng)]
  })

  var blocks: List<List<Side>> = [random_block(slopes, edit rng)]
  for _ in 0..rng.below(10) {
    earlier = copy blocks[rng.below(blocks.size)]
    blocks.push(
      if rng.below(3) == 0 { variant_of(earlier, edit rng) } else { random_block(slopes, edit rng) }
    )
  }

  blocks
}

// Tilts and moves the whole level, which changes no block's fate. A large tilt needs big integers.
fn level_text(blocks: [List<Side>], tilt: Int) -> Text {
  entity_text(blocks.map(sides => sides.map(side => {
    points = side.points.map(([x, y, z]) => {
      "( {(tilt + 1) * x + y - tilt} {(tilt + 1) * y - z + 3} {(tilt + 1) * z - x - y} )"
    })

    "{points.join(" ")} {if side.is_wood { "wood" } else { "stone" }}\n"
  })))
}

// A block as the model sees it. A face is known by its corners.
data Solid {
  kind: Text,
  bounds: List<Bound>,
  corners: Set<Corner>,
  faces: List<(Set<Corner>, Bool)>,
}

fn solid_of(sides: [Side]) -> Solid {
  bounds = sides.map(side => model.bound_through(side.points))
  corners = model.boxed_corners(bounds)
  var faces = List<(Set<Corner>, Bool)>()
  for at, bound in bounds {
    face = corners.filter(corner => bound.excess(corner) == 0)
    if bound.is_plane() and face.size >= 3 and not faces.any(((other, _)) => other == face) {
      faces.push((face, sides[at].is_wood))
    }
  }

  Solid { kind: model.kind_name(bounds), bounds, corners, faces }
}

fn Solid.is_twin_of(self, other: Solid) -> Bool {
  @corners == other.corners and @faces.all(face => other.faces.has(face))
}

fn Solid.is_buried_in(self, other: Solid) -> Bool {
  (@kind, other.kind) == ("closed", "closed")
    and not @is_twin_of(other)
    and @corners.all(corner => other.bounds.all(bound => bound.excess(corner) <= 0))
}

fn Solid.is_one_stuff_with(self, other: Solid) -> Bool {
  (@faces + other.faces).all(((_, is_wood)) => is_wood == @faces[0].1)
}

fn expect_model_fate(solids: [Solid], fates: [Fate], at: Size) {
  solid = solids[at]
  if solid.kind is "empty" | "flat" {
    expect fates[at] == :no_volume
  } else if solids[..at].find_where(other => solid.is_twin_of(other)) is some(first) {
    expect fates[at] == :copy_of(first)
  } else if solids.any(other => solid.is_buried_in(other) and solid.is_one_stuff_with(other))
      and not solids[at + 1..].any(other => solid.is_twin_of(other)) {
    expect fates[at] is :buried_in(host)
      and fates[host].stays()
      and solid.is_buried_in(solids[host])
      and solid.is_one_stuff_with(solids[host])
  } else if solids.any(other => solid.is_buried_in(other)) {
    expect fates[at] is :kept_inside(host)
      and fates[host].stays()
      and solid.is_buried_in(solids[host])
  } else {
    expect fates[at] == :kept
  }
}

test "slanted blocks stay, and are called buried, just when a plain model says so" (seed: u64) {
  var rng = random.new(seed)
  blocks = random_level(edit rng)
  solids = blocks.map(sides => solid_of(sides))
  for tilt in [0, 2, 1 << 58] {
    text = level_text(blocks, tilt)
    fates = entry.check(text).fates
    for at in 0..blocks.size { expect_model_fate(solids, fates, at) }
  }
}

test "the drawn levels have blocks of every fate" {
  var rng = random.new(1), seen = Set<Text>()
  for _ in 0..20 {
    text = level_text(random_level(edit rng), 0)
    for fate in entry.check(text).fates { seen.add("{fate}".cut('(').0) }
  }

  expect seen.size == 5
}
