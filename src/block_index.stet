// Finds the blocks that may be around another, or near a point, by their bounding boxes.
part proofs/block_index

import ./box_tree { Bounds, BoxTree }
import ./distance { Square, between }
import ./level { planes_of }
import ./search { is_inside }
import ./shape { Shape }
import ./space { Ideal, Point }

// It holds some of a level's closed blocks, and knows each by its position in `shapes`.
pub type BlockIndex { pub readonly shapes: [Shape], boxes: List<Bounds?>, tree: BoxTree }
  claim @boxes.size == @shapes.size
  claim every at, box in @boxes {
    if box is some(bounds) {
      @shapes[at].kind is :closed and bounds.fit(@shapes[at].outline.corners)
    }
  }
  claim @tree.indexes(@boxes)

pub spec fn BlockIndex.has(self, at: Int) -> Bool {
  0 <= at < @boxes.size and @boxes[at] is not none
}

pub spec fn are_closed(shapes: [Shape], among: [Bool]) -> Bool {
  among.size == shapes.size and every at, shape in shapes { not among[at] or shape.kind is :closed }
}

pub fn BlockIndex.new(shapes: [Shape], is_chosen: [Bool]) -> BlockIndex {
  proved require are_closed(shapes, is_chosen)
  claim result.shapes == shapes
  claim every at in 0..shapes.size { result.has(at) == is_chosen[at] }

  prove every shape in shapes {
    if shape.kind is :closed { shape.outline.corners.size > 0 }
  } by {
    closed_block_has_a_corner(shape)
  }

  boxes = List.filled_by(shapes.size, at => {
    if is_chosen[at] { box_tree.bounds_of(shapes[at].outline.corners) } else { none }
  })

  BlockIndex { shapes, tree: BoxTree(boxes), boxes }
}

// Returns each of its blocks that has this one of them within it, and perhaps others.
pub fn BlockIndex.around(self, inner: Size) -> List<Size> {
  require inner < @shapes.size
  claim every at, shape in @shapes {
    if @has(inner) and @has(at) and @shapes[inner].is_within(shape) { result.has(at) }
  }

  bounds = @boxes[inner] else return []
  prove every at, box in @boxes {
    if box is some(outer) and @shapes[inner].is_within(@shapes[at]) { outer.surrounds(bounds) }
  } by {
    if box is some(outer) {
      inner_block_has_smaller_bounds(@shapes[inner], bounds, @shapes[at], outer)
    }
  }

  @tree.around(bounds)
}

pub spec fn are_within(point: Ideal, near: Ideal, reach: Int) -> Bool {
  not Square { top: reach * reach, bottom: 1 }.is_below(between(point, near))
}

pub spec fn is_in_reach(block: Shape, point: Ideal, reach: Int) -> Bool {
  opaque

  any near: Ideal {
    near.w > 0 and is_inside(near, planes_of(block.needed)) and are_within(point, near, reach)
  }
}

// Returns each of its blocks that's within `reach` of the point, and perhaps others.
pub fn BlockIndex.near(self, point: Point, reach: Size) -> List<Size> {
  require point.w.sign() > 0
  claim every at, shape in @shapes {
    if @has(at) and is_in_reach(shape, point.ideal(), reach) { result.has(at) }
  }

  prove every at, shape in @shapes {
    if @has(at) and is_in_reach(shape, point.ideal(), reach) {
      @boxes[at] is some(bounds)
        and @tree.has_box(at, bounds)
        and bounds.comes_near(point.ideal(), reach)
    }
  } by {
    if @boxes[at] is some(bounds) { box_comes_near(shape, bounds, point.ideal(), reach) }
  }

  @tree.near(point, reach)
}
