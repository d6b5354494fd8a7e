// Finds the bounding boxes that are around a given one, without trying every box in the level.
import ./space { Point }
import ./whole { Whole }

pub data Bounds { low: [Whole; 3], high: [Whole; 3] }

// Both ends are rounded down, so if one block is inside another, so are its bounds.
pub fn bounds_of(corners: [Point]) -> Bounds? {
  var all: Bounds? = none
  for corner in corners {
    Point { x, y, z, w } = corner
    cell = [x.floor_div(w), y.floor_div(w), z.floor_div(w)]
    bounds = Bounds { low: cell, high: cell }
    all = if all is some(earlier) { earlier.joined(bounds) } else { bounds }
  }

  all
}

fn Bounds.joined(self, other: Bounds) -> Bounds {
  var both = copy self
  for axis in 0..3 {
    if other.low[axis].is_below(@low[axis]) { both.low[axis] = other.low[axis] }
    if @high[axis].is_below(other.high[axis]) { both.high[axis] = other.high[axis] }
  }

  both
}

fn Bounds.is_around(self, inner: Bounds) -> Bool {
  for axis in 0..3 {
    if inner.low[axis].is_below(@low[axis]) or @high[axis].is_below(inner.high[axis]) {
      return false
    }
  }

  true
}

fn Bounds.longest_axis(self) -> Size {
  var longest: Size = 0
  for axis in 1..3 {
    if @length(longest).is_below(@length(axis)) { longest = axis }
  }

  longest
}

fn Bounds.length(self, axis: Size) -> Whole { @high[axis].minus(@low[axis]) }

fn Bounds.twice_center(self, axis: Size) -> Whole { @high[axis].plus(@low[axis]) }

pub type BoxTree { nodes: List<Node> }

data Node { bounds: Bounds, contents: Contents }
type Contents = item(Size) | halves(BoxTree)

// An item is a position in `boxes`. One that has no box is left out.
pub fn BoxTree.new(boxes: [Bounds?]) -> BoxTree {
  var leaves = List<Node>()
  for at, box in boxes {
    if box is some(bounds) { leaves.push(Node { bounds, contents: :item(at) }) }
  }

  BoxTree { nodes: if leaves.is_empty() { [] } else { [grouped(leaves)] } }
}

fn grouped(take leaves: List<Node>) -> Node {
  require leaves.size > 0

  if leaves.size == 1 { return leaves.remove(0) }
  var bounds = copy leaves[0].bounds
  for leaf in leaves { bounds = bounds.joined(leaf.bounds) }
  axis = bounds.longest_axis()
  leaves.sort_with((a, b) => a.bounds.twice_center(axis).is_below(b.bounds.twice_center(axis)))
  upper = leaves.split_off(leaves.size / 2)
  Node { bounds, contents: :halves(BoxTree { nodes: [grouped(leaves), grouped(upper)] }) }
}

// Returns the items whose boxes are around `inner`.
pub fn BoxTree.around(self, inner: Bounds) -> List<Size> {
  var items = List<Size>()
  @collect_around(inner, edit items)
  items
}

fn BoxTree.collect_around(self, inner: Bounds, edit items: List<Size>) {
  for node in @nodes {
    if not node.bounds.is_around(inner) { continue }
    match node.contents {
      :item(item) => items.push(item)
      :halves(tree) => tree.collect_around(inner, edit items)
    }
  }
}
