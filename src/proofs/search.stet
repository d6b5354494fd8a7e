// Why the search may move onto a plane that cuts off its point, and look only there.
part of search

pub spec fn ideal_trace(wall: Plane, axis: Vector, plane: Plane) -> Ideal {
  wall.ideal()
    .blend(-plane.ideal().dot(axis.ideal()), plane.ideal(), wall.ideal().dot(axis.ideal()))
}

pub spec fn are_traces(traces: [Plane], planes: [Plane], wall: Plane, axis: Vector) -> Bool {
  traces.size == planes.size
    and every i in 0..planes.size { traces[i].ideal() == ideal_trace(wall, axis, planes[i]) }
}

// Where the line through `point` along `axis` meets the wall.
pub spec fn lifted(wall: Plane, axis: Vector, point: Ideal) -> Ideal {
  axis.ideal().blend(-wall.ideal().dot(point), point, wall.ideal().dot(axis.ideal()))
}

// Where the line from a point that's outside the wall to one that isn't meets the wall.
pub spec fn slid(wall: Plane, outside: Ideal, inside: Ideal) -> Ideal {
  outside.blend(-wall.ideal().dot(inside), inside, wall.ideal().dot(outside))
}

proof fn lifting_matches_trace(wall: Plane, axis: Vector, plane: Plane, point: Ideal) {
  claim plane.ideal().dot(lifted(wall, axis, point)) == ideal_trace(wall, axis, plane).dot(point)
}

pub proof fn answer_on_wall_lifts(
  planes: [Plane],
  traces: [Plane],
  wall: Plane,
  axis: Vector,
  limit: Plane,
  found: Ideal,
) {
  require are_traces(traces, planes, wall, axis), is_inside(found, traces)
  claim is_inside(lifted(wall, axis, found), planes)
  claim wall.ideal().dot(lifted(wall, axis, found)) == 0
  claim limit.ideal().dot(lifted(wall, axis, found)) == ideal_trace(wall, axis, limit).dot(found)

  prove every i in 0..planes.size { planes[i].ideal().dot(lifted(wall, axis, found)) <= 0 } by {
    lifting_matches_trace(wall, axis, planes[i], found)
  }
}

pub proof fn sliding_keeps_side(
  wall: Plane,
  axis: Vector,
  plane: Plane,
  outside: Ideal,
  inside: Ideal,
) {
  require wall.ideal().dot(axis.ideal()) > 0
  require wall.ideal().dot(outside) > 0, wall.ideal().dot(inside) <= 0
  claim if plane.ideal().dot(outside) <= 0 and plane.ideal().dot(inside) <= 0 {
    ideal_trace(wall, axis, plane).dot(slid(wall, outside, inside)) <= 0
  }

  claim if plane.ideal().dot(outside) > 0 and plane.ideal().dot(inside) > 0 {
    ideal_trace(wall, axis, plane).dot(slid(wall, outside, inside)) > 0
  }

  (w, a, p) = (wall.ideal(), axis.ideal(), plane.ideal())
  on_wall = slid(wall, outside, inside)
  space.dot_of_blend(outside, -w.dot(inside), inside, w.dot(outside), w)
  space.dot_of_blend(outside, -w.dot(inside), inside, w.dot(outside), p)
  space.dot_of_blend(w, -p.dot(a), p, w.dot(a), on_wall)
  prove ideal_trace(wall, axis, plane).dot(on_wall) == w.dot(a) * p.dot(on_wall)
}

proof fn answer_slides_to_wall(
  planes: [Plane],
  traces: [Plane],
  wall: Plane,
  axis: Vector,
  limit: Plane,
  outside: Ideal,
  answer: Ideal,
) {
  require are_traces(traces, planes, wall, axis), wall.ideal().dot(axis.ideal()) > 0
  require is_inside(outside, planes), wall.ideal().dot(outside) > 0, limit.ideal().dot(outside) > 0
  require is_inside(answer, planes), wall.ideal().dot(answer) <= 0, limit.ideal().dot(answer) > 0
  claim is_inside(slid(wall, outside, answer), traces)
  claim ideal_trace(wall, axis, limit).dot(slid(wall, outside, answer)) > 0

  sliding_keeps_side(wall, axis, limit, outside, answer)
  prove every i in 0..traces.size { traces[i].ideal().dot(slid(wall, outside, answer)) <= 0 } by {
    sliding_keeps_side(wall, axis, planes[i], outside, answer)
  }
}
