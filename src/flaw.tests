import ./samples { block_of, cube }
import ./space { Vector }
import ./width { Width }

// It rises 1 in 3 along x, from the origin.
fn ramp() -> Shape { Shape(block_of(cube(0, 64) + [Vector(-1, 0, 3, 0)])) }

fn flaw_text(corner: Point, grid: Grid = 1) -> Text {
  match Neighbor(ramp()).flaw_at(corner, grid, Width { thousandths: 500 }.distance()) {
    some(:gap(gap)) => "gap of {Width.covering(gap)}"
    some(:seam) => "seam"
    none => "none"
  }
}

test "a corner that's outside by the width or less makes a gap" {
  expect flaw_text(Vector(193, 3, 3, 3)) == "gap of 0.334"
  expect flaw_text(Vector(129, 2, 2, 2)) == "gap of 0.500"
  expect flaw_text(Vector(129, -1, 2, 2)) == "none"
}

test "a corner on the surface makes a seam if snapping would take it outside" {
  expect flaw_text(Vector(24, 24, 8, 3)) == "seam"
  expect flaw_text(Vector(24, 0, 8, 3)) == "seam"
  expect flaw_text(Vector(48, 24, 16, 3)) == "none"
  expect flaw_text(Vector(48, 24, 16, 3), grid: 8) == "seam"
  expect flaw_text(Vector(128, 1, 1, 2)) == "none"
}

test "one of the block's own corners makes no seam" {
  expect flaw_text(Vector(192, 0, 64, 3), grid: 8) == "none"
  expect flaw_text(Vector(192, 3, 64, 3), grid: 8) == "seam"
}

test "a corner that's strictly inside makes no seam, even if snapping would take it outside" {
  inside = Vector(16, 16, 5, 2)
  expect Neighbor(ramp()).surrounds(inside) and not Neighbor(ramp()).surrounds(Vector(24, 24, 8, 3))
  expect flaw_text(inside) == "none"
}
