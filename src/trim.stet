// Finds a block's useless faces.
import ./level { Face }
import ./search { point_outside }
import ./space { Ideal }

pub data Trimmed { needed: List<Face>, useless: List<Face> }

// True if the point is in the solid that these faces bound.
pub spec fn encloses(faces: [Face], point: Ideal) -> Bool {
  point.w >= 0 and every face in faces { face.plane.ideal().dot(point) <= 0 }
}

// True if the solid would grow without the face at this position.
pub spec fn is_needed(faces: [Face], at: Int) -> Bool {
  any point: Ideal { cuts_off_alone(faces, at, point) }
}

pub spec fn cuts_off_alone(faces: [Face], at: Int, point: Ideal) -> Bool {
  point.w >= 0 and every i, face in faces { (face.plane.ideal().dot(point) > 0) == (i == at) }
}

// Faces go one at a time, since two copies of a plane are each useless only while the other stays.
// They're tried from the last, so the first copy is kept, which is the one that Quake would draw.
pub fn trim(faces: [Face]) -> Trimmed {
  claim every point: Ideal { encloses(result.needed, point) == encloses(faces, point) }
  claim every at in 0..result.needed.size { is_needed(result.needed, at) }
  claim is_permutation(result.needed + result.useless, faces)

  var needed = copy faces, useless = List<Face>()
  for at in reverse 0..faces.size {
    // The solid never changes.
    invariant every point: Ideal { encloses(needed, point) == encloses(faces, point) }

    if is_useless(needed, at) {
      // A face that was needed still is once this one has gone.
      proof removal_keeps_others_needed(needed, at)
      useless.insert(0, needed.remove(at))
    }
  }

  Trimmed { needed, useless }
}

fn is_useless(faces: [Face], at: Size) -> Bool {
  require at < faces.size
  claim result == not is_needed(faces, at)
  claim if result {
    every point: Ideal { encloses(faces.without(at), point) == encloses(faces, point) }
  }

  var others = level.planes_of(faces)
  plane = others.remove(at)

  point_outside(others, plane) is none
}

proof fn removal_keeps_others_needed(faces: [Face], at: Int) {
  require 0 <= at < faces.size
  require every later in at + 1..faces.size { is_needed(faces, later) }
  claim every later in at..faces.size - 1 { is_needed(faces.without(at), later) }
}
