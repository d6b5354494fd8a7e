// Why twins, and only twins, have the same likeness.
part of twins

import ../solid
import ../trim

spec fn comes_before(a: Side, b: Side) -> Bool { a.plane.ideal().sorts_before(b.plane.ideal()) }

spec fn describes(likeness: Likeness, shape: Shape) -> Bool {
  likeness.owner == shape.block.owner()
    and likeness.has_volume == shape.kind.has_volume()
    and likeness.sides.strictly_sorted(comes_before)
    and (every face in shape.needed {
      any side in likeness.sides { side.plane == face.plane and side.material == face.material }
    })
    and (every side in likeness.sides {
      any face in shape.needed { side.plane == face.plane and side.material == face.material }
    })
}

// True if each face of the first list has one in the second with the same plane and material.
pub spec fn faces_match(faces: [Face], others: [Face]) -> Bool {
  every face in faces {
    any other in others {
      other.plane == face.plane and other.material == face.material
    }
  }
}

proof fn planes_differ(shape: Shape) {
  claim every i, face in shape.needed {
    every j, other in shape.needed { i == j or face.plane.ideal() != other.plane.ideal() }
  }
}

proof fn one_solid_has_one_set_of_planes(block: Shape, other: Shape, at: Int) {
  require block.kind.has_volume(), other.kind.has_volume(), 0 <= at < block.needed.size
  require block.is_within(other), other.is_within(block)
  claim any like in other.needed { like.plane == block.needed[at].plane }

  (planes, others) = (level.planes_of(block.needed), level.planes_of(other.needed))
  shape.needed_planes_bound_it(block)
  shape.needed_planes_bound_it(other)
  prove every inside: space.Ideal {
    every outside: space.Ideal {
      if inside.w > 0
          and solid.is_clear_of(inside, planes)
          and trim.cuts_off_alone(block.needed, at, outside) {
        others.has(planes[at])
      }
    }
  } by {
    convex.needed_plane_is_shared(planes, others, at, inside, outside)
  }
}

pub proof fn twins_have_one_look(block: Shape, other: Shape) {
  require are_twins(block, other)
  claim faces_match(block.needed, other.needed) and faces_match(other.needed, block.needed)

  prove every at, face in block.needed {
    any like in other.needed { like.plane == face.plane }
  } by {
    one_solid_has_one_set_of_planes(block, other, at)
  }

  prove every at, face in other.needed {
    any like in block.needed { like.plane == face.plane }
  } by {
    one_solid_has_one_set_of_planes(other, block, at)
  }
}

proof fn one_look_makes_twins(block: Shape, other: Shape) {
  require have_one_owner(block.block, other.block)
  require block.kind.has_volume(), other.kind.has_volume()
  require faces_match(block.needed, other.needed), faces_match(other.needed, block.needed)
  claim are_twins(block, other)

  prove block.is_within(other) and other.is_within(block)
  prove every i, face in block.needed {
    every j, like in block.needed {
      if convex.divide_alike(face.plane, like.plane) { i == j }
    }
  }
}

proof fn likeness_tells_twins(a: Shape, a_likeness: Likeness, b: Shape, b_likeness: Likeness) {
  require describes(a_likeness, a), describes(b_likeness, b)
  claim are_twins(a, b) == (a.kind.has_volume() and a_likeness == b_likeness)

  if are_twins(a, b) {
    twins_have_one_look(a, b)
    same_members_sorted(a_likeness.sides, b_likeness.sides, comes_before)
  } else if a.kind.has_volume() and a_likeness == b_likeness {
    one_look_makes_twins(a, b)
  }
}
