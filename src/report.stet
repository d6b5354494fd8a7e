// Words what was found in an entry.
import printf
import ./entry { Entry }
import ./fate { Fate }
import ./level { Face }
import ./shape { Grid, Shape }
import ./space { point_text }

pub data Style { grid: Grid = 1, lists_corners: Bool = false }

pub data Report {
  summary: Text,  // One line.
  details: Text,
  has_problems: Bool,
}

table Finding  | one: Str           | many: Str {
  empty        | "empty block"      | "empty blocks"
  open_ended   | "open-ended block" | "open-ended blocks"
  duplicate    | "duplicate block"  | "duplicate blocks"
  buried       | "buried block"     | "buried blocks"
  useless_face | "useless face"     | "useless faces"
  off_grid     | "off-grid corner"  | "off-grid corners"
}

data Remark { finding: Finding, text: Text }

pub fn report_on(entry: Entry, style: Style) -> Report {
  var details = "", counts = Map<Finding, Int>()
  for at, shape in entry.shapes {
    remarks = remarks_on(entry, at, style.grid)
    for remark in remarks { counts.increment(remark.finding) }
    var lines = remarks.map(remark => remark.text)
    if style.lists_corners { lines.append(outline_lines(shape)) }
    if lines.is_empty() { continue }
    details.add("\n{name_of(shape)}\n")
    for line in lines { details.add("  {line}\n") }
  }

  for entity in emptied_entities(entry) { details.add("\nentity {entity} has no blocks left\n") }
  Report { summary: summary_of(entry, counts), details, has_problems: not counts.is_empty() }
}

fn summary_of(entry: Entry, counts: Map<Finding, Int>) -> Text {
  kept = entry.fates.count(fate => fate.stays())
  found = Finding.all.filter_map(finding => {
    counts.get(finding).map(count => count.with_noun(finding.one, finding.many))
  })

  problems = if found.is_empty() { "no problems" } else { found.join(", ") }
  "kept {kept.with_commas()} of {entry.shapes.size.with_noun("block", "blocks")}; found {problems}"
}

// Faces and corners only matter in a block that stays.
fn remarks_on(entry: Entry, at: Size, grid: Grid) -> List<Remark> {
  (shape, fate) = (entry.shapes[at], entry.fates[at])
  var remarks = List<Remark>()
  if fate_remark(entry.shapes, shape, fate) is some(remark) { remarks.push(remark) }
  if not fate.stays() { return remarks }

  for face in shape.useless {
    text = "removed the {face_name(face)}: {why_useless(shape, face)}"
    remarks.push(Remark { finding: :useless_face, text })
  }

  for corner in shape.off_grid_corners(grid) {
    remarks.push(Remark { finding: :off_grid, text: "off-grid corner {point_text(corner)}" })
  }

  remarks
}

fn fate_remark(shapes: [Shape], shape: Shape, fate: Fate) -> Remark? {
  (finding, text): (Finding, Text) = match fate {
    :kept if shape.kind is :open_ended => (:open_ended, "open-ended: kept, but it needs closing")
    :kept => return none
    :no_volume if shape.kind is :flat => (:empty, "removed: empty, since it has no thickness")
    :no_volume => (:empty, "removed: empty, since no point is inside all of its planes")
    :copy_of(first) => (:duplicate, "removed: identical to {name_of(shapes[first])}")
    :buried_in(host) => (:buried, "removed: buried in {name_of(shapes[host])}")
    :kept_inside(host) => (:buried, why_kept(shape, shapes[host]))
  }

  Remark { finding, text }
}

fn why_kept(shape: Shape, host: Shape) -> Text {
  place = if shape.fills(host) { "the same shape as" } else { "buried in" }
  reason = if shape.block.owner() != host.block.owner() {
    "that's in another entity"
  } else if fate.is_same_stuff(shape, host) {
    "one of a set of identical blocks always is"
  } else {
    "they aren't all of one material"
  }

  "{place} {name_of(host)}: kept, since {reason}"
}

fn why_useless(shape: Shape, face: Face) -> Text {
  if face.plane.is_zero() { return "its three points are in a line" }
  first =
    shape.needed.first_where(other => other.plane == face.plane) else return "it cuts nothing off"

  "it repeats the plane on line {first.span.line}"
}

fn outline_lines(shape: Shape) -> List<Text> {
  var lines = List<Text>()
  for number, corner in shape.outline.corners {
    lines.push("corner {number}: {point_text(corner)}")
  }

  for at, ring in shape.outline.faces {
    numbers = ring.map(number => "{number}").join(" ")
    corners = if ring.is_empty() { "no corners" } else { "corners {numbers}" }
    lines.push("{face_name(shape.needed[at])}: {corners}")
  }

  lines
}

// A game may refuse to load a door or a lift that has no blocks.
fn emptied_entities(entry: Entry) -> List<Size> {
  var has_block_left = Map<Size, Bool>()
  for at, shape in entry.shapes {
    edit has_one = has_block_left.get_or_insert(shape.block.entity, false)
    if entry.fates[at].stays() { has_one = true }
  }

  has_block_left.filter_map((entity, has_one) => if has_one { none } else { entity })
}

fn name_of(shape: Shape) -> Text {
  "entity {shape.block.entity}, block {shape.block.number} (line {shape.block.span.line})"
}

fn face_name(face: Face) -> Text {
  "{printf.replace_control_chars(face.material.name.utf8_lossy())} face on line {face.span.line}"
}
