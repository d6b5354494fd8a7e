// Finds the bounding boxes that are around a given one, or near a given point, without trying every
// box in the level.
import ./space { Ideal, Point }
import ./whole { Whole }

pub data Bounds { low: [Whole; 3], high: [Whole; 3] }

pub spec fn Bounds.surrounds(self, inner: Bounds) -> Bool {
  every axis in 0..3 {
    @low[axis].value() <= inner.low[axis].value()
      and inner.high[axis].value() <= @high[axis].value()
  }
}

// Has the sign of a point's coordinate on this axis, less `mark`.
pub spec fn past(point: Ideal, axis: Int, mark: Int) -> Int {
  (if axis == 0 { point.x } else if axis == 1 { point.y } else { point.z }) - mark * point.w
}

// True if `low` and `high` are the least and the greatest coordinates on this axis, rounded down.
pub spec fn are_extremes(corners: [Point], axis: Int, low: Int, high: Int) -> Bool {
  (every corner in corners { past(corner.ideal(), axis, low) >= 0 })
    and (any corner in corners { past(corner.ideal(), axis, low + 1) < 0 })
    and (any corner in corners { past(corner.ideal(), axis, high) >= 0 })
    and every corner in corners { past(corner.ideal(), axis, high + 1) < 0 }
}

pub spec fn Bounds.fit(self, corners: [Point]) -> Bool {
  every axis in 0..3 {
    are_extremes(corners, axis, @low[axis].value(), @high[axis].value())
  }
}

// Both ends are rounded down, so if one block is inside another, so are its bounds.
pub fn bounds_of(corners: [Point]) -> Bounds? {
  proved require every corner in corners { corner.w.value() > 0 }
  claim if result is some(bounds) { bounds.fit(corners) } else { corners.is_empty() }

  var all: Bounds? = none
  for at, corner in corners {
    invariant if all is some(earlier) { earlier.fit(corners[..at]) } else { at == 0 }

    Point { x, y, z, w } = corner
    cell = [x.floor_div(w), y.floor_div(w), z.floor_div(w)]
    bounds = Bounds { low: cell, high: cell }
    prove bounds.fit([corner])
    if all is some(earlier) {
      both = earlier.joined(bounds)
      prove every axis in 0..3 {
        are_extremes(corners[..at + 1], axis, both.low[axis].value(), both.high[axis].value())
      } by {
        extremes_grow(
          corners[..at + 1],
          axis,
          earlier.low[axis].value(),
          earlier.high[axis].value(),
          bounds.low[axis].value(),
        )
      }

      all = both
    } else {
      all = bounds
    }
  }

  all
}

pub proof fn later_mark_is_less_passed(point: Ideal, axis: Int, mark: Int, later: Int) {
  require point.w > 0
  claim if mark <= later { past(point, axis, later) <= past(point, axis, mark) }
}

proof fn extremes_grow(corners: [Point], axis: Int, low: Int, high: Int, cell: Int) {
  require corners.size > 0, every corner in corners { corner.w.value() > 0 }
  require are_extremes(corners[..corners.size - 1], axis, low, high)
  require are_extremes([corners[corners.size - 1]], axis, cell, cell)
  claim are_extremes(corners, axis, min(low, cell), max(high, cell))

  prove every corner in corners {
    past(corner.ideal(), axis, min(low, cell)) >= 0
      and past(corner.ideal(), axis, max(high, cell) + 1) < 0
  } by {
    later_mark_is_less_passed(corner.ideal(), axis, min(low, cell), max(low, cell))
  }
}

fn Bounds.joined(self, other: Bounds) -> Bounds {
  claim every axis in 0..3 {
    result.low[axis].value() == min(@low[axis].value(), other.low[axis].value())
      and result.high[axis].value() == max(@high[axis].value(), other.high[axis].value())
  }

  var both = copy self
  for axis in 0..3 {
    if other.low[axis].is_below(@low[axis]) { both.low[axis] = other.low[axis] }
    if @high[axis].is_below(other.high[axis]) { both.high[axis] = other.high[axis] }
  }

  both
}

fn Bounds.is_around(self, inner: Bounds) -> Bool {
  claim result == @surrounds(inner)

  for axis in 0..3 {
    if inner.low[axis].is_below(@low[axis]) or @high[axis].is_below(inner.high[axis]) {
      return false
    }
  }

  true
}

fn Bounds.longest_axis(self) -> Size {
  var longest: Size = 0
  for axis in 1..3 {
    if @length(longest).is_below(@length(axis)) { longest = axis }
  }

  longest
}

fn Bounds.length(self, axis: Size) -> Whole { @high[axis].minus(@low[axis]) }

fn Bounds.twice_center(self, axis: Size) -> Whole { @high[axis].plus(@low[axis]) }

pub type BoxTree { nodes: List<Node> }

data Node { bounds: Bounds, contents: Contents }
type Contents = item(Size) | halves(BoxTree)

// True if a search for boxes around `inner` gets as far as this item.
pub spec fn BoxTree.leads_to(self, item: Int, inner: Bounds) -> Bool {
  any node in @nodes { node.leads_to(item, inner) }
}

spec fn Node.leads_to(self, item: Int, inner: Bounds) -> Bool {
  @bounds.surrounds(inner) and match @contents {
    :item(own) => own == item
    :halves(tree) => tree.leads_to(item, inner)
  }
}

// True if a search leads to each item whose box is around the one that it's given.
pub spec fn BoxTree.indexes(self, boxes: [Bounds?]) -> Bool {
  every item, box in boxes {
    every inner: Bounds {
      if box is some(bounds) and bounds.surrounds(inner) { @leads_to(item, inner) }
    }
  }
}

// An item is a position in `boxes`. One that has no box is left out.
pub fn BoxTree.new(boxes: [Bounds?]) -> BoxTree {
  claim result.indexes(boxes)

  var leaves = List<Node>()
  for at, box in boxes {
    invariant every done in 0..at {
      if boxes[done] is some(bounds) {
        any leaf in leaves {
          leaf.bounds == bounds and leaf.contents is :item(item) and item == done
        }
      }
    }

    if box is some(bounds) { leaves.push(Node { bounds, contents: :item(at) }) }
  }

  BoxTree { nodes: if leaves.is_empty() { [] } else { [grouped(leaves)] } }
}

fn grouped(take leaves: List<Node>) -> Node {
  require leaves.size > 0
  claim every item: Size {
    every inner: Bounds {
      if any leaf in old leaves { leaf.leads_to(item, inner) } { result.leads_to(item, inner) }
    }
  }

  if leaves.size == 1 { return leaves.remove(0) }
  var bounds = copy leaves[0].bounds
  for at, leaf in leaves {
    invariant every done in leaves[..at] { bounds.surrounds(done.bounds) }

    bounds = bounds.joined(leaf.bounds)
  }

  axis = bounds.longest_axis()
  leaves.sort_with((a, b) => a.bounds.twice_center(axis).is_below(b.bounds.twice_center(axis)))
  upper = leaves.split_off(leaves.size / 2)
  Node { bounds, contents: :halves(BoxTree { nodes: [grouped(leaves), grouped(upper)] }) }
}

// Returns the items whose boxes are around `inner`.
pub fn BoxTree.around(self, inner: Bounds) -> List<Size> {
  claim every item: Size {
    if @leads_to(item, inner) { result.has(item) }
  }

  var items = List<Size>()
  @collect_around(inner, edit items)
  items
}

fn BoxTree.collect_around(self, inner: Bounds, edit items: List<Size>) {
  claim every item: Size {
    if (old items).has(item) or @leads_to(item, inner) { items.has(item) }
  }

  for node in @nodes {
    if not node.bounds.is_around(inner) { continue }
    match node.contents {
      :item(item) => items.push(item)
      :halves(tree) => tree.collect_around(inner, edit items)
    }
  }
}

// The box's high end was rounded down, so what's in it may go on nearly to the next whole number.
pub spec fn Bounds.comes_near(self, point: Ideal, reach: Int) -> Bool {
  every axis in 0..3 {
    past(point, axis, @low[axis].value() - reach) >= 0
      and past(point, axis, @high[axis].value() + 1 + reach) < 0
  }
}

pub spec fn BoxTree.has_box(self, item: Int, bounds: Bounds) -> Bool {
  every inner: Bounds {
    if bounds.surrounds(inner) { @leads_to(item, inner) }
  }
}

// Returns the items whose boxes may come within `reach` of the point on every axis.
pub fn BoxTree.near(self, point: Point, reach: Int) -> List<Size> {
  require point.w.sign() > 0
  claim every item: Size {
    every bounds: Bounds {
      if @has_box(item, bounds) and bounds.comes_near(point.ideal(), reach) { result.has(item) }
    }
  }

  Point { x, y, z, w } = point
  cell = [x.floor_div(w), y.floor_div(w), z.floor_div(w)]

  // A box overlaps another just when it's around that one turned inside out.
  inside_out = Bounds { low: shifted(cell, Whole(reach)), high: shifted(cell, Whole(-reach)) }
  prove every bounds: Bounds {
    if bounds.comes_near(point.ideal(), reach) { bounds.surrounds(inside_out) }
  } by {
    prove every axis in 0..3 {
      bounds.low[axis].value() - reach <= cell[axis].value() <= bounds.high[axis].value() + reach
    } by {
      own = cell[axis].value()
      later_mark_is_less_passed(point.ideal(), axis, own + 1, bounds.low[axis].value() - reach)
    }
  }

  @around(inside_out)
}

fn shifted(cell: [Whole; 3], step: Whole) -> [Whole; 3] {
  claim every axis in 0..3 { result[axis].value() == cell[axis].value() + step.value() }

  [cell[0].plus(step), cell[1].plus(step), cell[2].plus(step)]
}
