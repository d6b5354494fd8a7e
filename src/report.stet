// Words what was found in an entry. This is the only module that knows a report's form.
part proofs/report

import printf
import ./cracks { Crack, cracks_in }
import ./entry { Entry }
import ./fate { Fate }
import ./file_names { stem_of }
import ./level { Face, Span }
import ./shape { Grid, Shape, is_grid_point, snapped }
import ./space { Point, point_text }
import ./width { Width }

// What the command line asks of a report. Cracks are only looked for if there's a width.
pub data Style { grid: Grid = 1, lists_corners: Bool = false, crack_width: Width? = none }

pub data Report {
  style: Style,
  file_name: Text,          // The entry's, without its folders.
  summary: Text,            // One line.
  cracks: List<Text> = [],  // A line for each, worst first.
  details: Text,
  has_problems: Bool,
}

// What's saved for an entry that has been checked.
pub fn Report.saved_text(self) -> Text {
  claim result.bytes.ends_with(@details.bytes)
  claim if @style.crack_width is not none {
    result.bytes.ends_with(@cracks.flat_map(line => line.bytes + "\n".bytes) + @details.bytes)
  }

  "{@headline()}\ngrid: {@style.grid}\n{@crack_list()}{@details}"
}

// What's saved for an entry that couldn't be checked.
pub fn not_checked_text(reason: Str) -> Text {
  "not checked: {printf.replace_control_chars(reason)}\n"
}

const cracks_printed = 5

// The headline, and then the worst cracks.
pub fn Report.printed_lines(self) -> List<Text> {
  var lines: List<Text> = [@headline()]
  lines.extend(@cracks.first_items(cracks_printed))
  more = @cracks.size - cracks_printed
  if more > 0 { lines.push("  and {more.with_commas()} more") }
  lines
}

fn Report.crack_list(self) -> Text {
  claim if @style.crack_width is not none {
    result.bytes.ends_with(@cracks.flat_map(line => line.bytes + "\n".bytes))
  }

  width = @style.crack_width else return ""
  var list = ""
  for line in @cracks { list.add("{line}\n") }

  "crack width: {width}\n{list}"
}

// A report's first line. `name_in_headline` reads it back, from reports that older versions saved
// too, so take care in changing its form or the summary's.
fn Report.headline(self) -> Text { "{printf.replace_control_chars(@file_name)}: {@summary}" }

// Returns the entry's file name, if the text begins with a headline for an entry that has this
// stem. With `--keep-names`, the file of that name is taken for a kept level, and is removed.
pub fn name_in_headline(text: [u8], stem: Str) -> Text? {
  // A headline doesn't show a name's control characters, so only the extension is read from it.
  rest = try text.strip_prefix(printf.replace_control_chars(stem))
  (extension, after_name) = rest.cut_bytes(": ")
  name = "{stem}{try extension.utf8()}"
  if stem_of(name) != stem { return none }

  summary = try (try after_name).cut('\n').0.utf8()
  words = summary.split(' ').list()
  if words is ["kept", _, "of", _, "block;" | "blocks;", "found", _, ..] { name } else { none }
}

fn summary_of(entry: Entry, counts: Map<Finding, Int>) -> Text {
  kept = entry.fates.count(fate => fate.stays())
  found = Finding.all.filter_map(finding => {
    counts.get(finding).map(count => count.with_noun(finding.one, finding.many))
  })

  problems = if found.is_empty() { "no problems" } else { found.join(", ") }
  "kept {kept.with_commas()} of {entry.shapes.size.with_noun("block", "blocks")}; found {problems}"
}

table Finding  | one: Str           | many: Str {
  empty        | "empty block"      | "empty blocks"
  open_ended   | "open-ended block" | "open-ended blocks"
  duplicate    | "duplicate block"  | "duplicate blocks"
  buried       | "buried block"     | "buried blocks"
  useless_face | "useless face"     | "useless faces"
  off_grid     | "off-grid corner"  | "off-grid corners"
  crack        | "crack"            | "cracks"
}

// A line of the report, and the block or face that it says was removed, if it says that.
type Remark { finding: Finding, text: Text, removed: Span? = none }
  claim @text.starts_with("removed") == (@removed is not none)

pub fn report_on(file_name: Str, entry: Entry, style: Style) -> Report {
  claim result.style == style

  // Each block's remarks are listed under its name, and no line is added or lost, whether or not
  // cracks are asked for.
  claim if emptied_lines(entry) returns rest {
    has_sections(result.details.bytes, entry, entry.shapes.size, style, rest.bytes)
  }

  // Each crack gets its line, in order, and there are no others.
  claim if style.crack_width is some(width) {
    if cracks_in(entry, style.grid, width) returns found {
      are_lines_of(result.cracks, entry, found)
    }
  } else {
    result.cracks.is_empty()
  }

  var details = "", counts = Map<Finding, Int>()
  for at, shape in entry.shapes {
    remarks = remarks_on(entry, at, style.grid)
    for remark in remarks { counts.increment(remark.finding) }
    text = section_on(shape, remarks, style.lists_corners)
    proof sections_stay(details.bytes, entry, at, style, [], text.bytes)
    details.add(text)
  }

  ending = emptied_lines(entry)
  proof sections_stay(details.bytes, entry, entry.shapes.size, style, [], ending.bytes)
  details.add(ending)

  cracks = style.crack_width.map(width => crack_lines(entry, style.grid, width)) else []
  if not cracks.is_empty() { counts[:crack] = cracks.size }
  Report {
    style,
    file_name,
    summary: summary_of(entry, counts),
    cracks,
    details,
    has_problems: not counts.is_empty(),
  }
}

// True if the text is the sections on the first `count` blocks, and then `rest`.
spec fn has_sections(text: [u8], entry: Entry, count: Size, style: Style, rest: [u8]) -> Bool {
  require count <= entry.shapes.size

  if count == 0 { return text == rest }
  if remarks_on(entry, count - 1, style.grid) returns remarks
      and section_on(entry.shapes[count - 1], remarks, style.lists_corners) returns last {
    has_sections(text, entry, count - 1, style, last.bytes + rest)
  }
}

fn section_on(shape: Shape, remarks: [Remark], lists_corners: Bool) -> Text {
  claim if name_of(shape) returns name and outline_lines(shape) returns outline {
    lines = remarks.map(remark => remark.text) + if lists_corners { outline } else { [] }
    result.bytes == if lines.is_empty() { [] } else { section_of(name, lines) }
  }

  var lines = remarks.map(remark => remark.text)
  if lists_corners { lines.append(outline_lines(shape)) }
  if lines.is_empty() { "" } else { section(name_of(shape), lines) }
}

spec fn section_of(name: Str, lines: [Text]) -> [u8] {
  last = lines.last() else return "\n".bytes + name.bytes + "\n".bytes
  section_of(name, lines[..lines.size - 1]) + "  ".bytes + last.bytes + "\n".bytes
}

fn section(name: Str, lines: [Text]) -> Text {
  claim result.bytes == section_of(name, lines)

  var text = "\n{name}\n"
  for line in lines { text.add("  {line}\n") }

  text
}

spec fn said_to_be_removed(remarks: [Remark]) -> [Span] {
  opaque

  remarks.filter_map(remark => remark.removed)
}

spec fn lists_off_grid(remarks: [Remark], shape: Shape, grid: Grid) -> Bool {
  opaque

  every corner in shape.outline.corners {
    if not is_grid_point(corner, grid) {
      any remark in remarks { names_corner(remark, corner) }
    }
  }
}

spec fn names_corner(remark: Remark, corner: Point) -> Bool {
  opaque

  if point_text(corner) returns place {
    remark.text.bytes == "off-grid corner ".bytes + place.bytes
  }
}

// Faces and corners only matter in a block that stays.
fn remarks_on(entry: Entry, at: Size, grid: Grid) -> List<Remark> {
  require at < entry.shapes.size

  // What's said to be removed is just what the cleaned level loses.
  claim said_to_be_removed(result) == entry.removed_from(at)

  // No off-grid corner of the cleaned level is left out.
  claim if entry.fates[at].stays() { lists_off_grid(result, entry.shapes[at], grid) }

  (shape, fate) = (entry.shapes[at], entry.fates[at])
  var remarks = List<Remark>()
  if fate_remark(entry.shapes, shape, fate) is some(remark) { remarks.push(remark) }
  if not fate.stays() { return remarks }
  remarks + face_remarks(shape) + corner_remarks(shape, grid)
}

fn fate_remark(shapes: [Shape], shape: Shape, fate: Fate) -> Remark? {
  claim result?.removed == if fate.stays() { none } else { some(shape.block.span) }

  span = shape.block.span
  match fate {
    :kept if shape.kind is :open_ended => Remark {
      finding: :open_ended,
      text: "open-ended: kept, but it needs closing",
    }
    :kept => none
    :no_volume if shape.kind is :flat => removal(span, :empty, ": empty, since it has no thickness")
    :no_volume => removal(span, :empty, ": empty, since no point is inside all of its planes")
    :copy_of(first) => removal(span, :duplicate, ": identical to {name_of(shapes[first])}")
    :buried_in(host) => removal(span, :buried, ": buried in {name_of(shapes[host])}")
    :kept_inside(host) => Remark { finding: :buried, text: why_kept(shape, shapes[host]) }
  }
}

fn removal(span: Span, finding: Finding, rest: Str) -> Remark {
  claim result.removed == span

  Remark { finding, text: "removed{rest}", removed: span }
}

fn face_remarks(shape: Shape) -> List<Remark> {
  claim said_to_be_removed(result) == shape.useless.map(face => face.span)

  shape.useless.map(face => {
    removal(face.span, :useless_face, " the {face_name(face)}: {why_useless(shape, face)}")
  })
}

fn corner_remarks(shape: Shape, grid: Grid) -> List<Remark> {
  claim said_to_be_removed(result).is_empty() and lists_off_grid(result, shape, grid)

  shape.off_grid_corners(grid).map(corner_remark)
}

fn corner_remark(corner: Point) -> Remark {
  claim result.removed is none and names_corner(result, corner)

  Remark { finding: :off_grid, text: "off-grid corner {point_text(corner)}" }
}

fn why_kept(shape: Shape, host: Shape) -> Text {
  claim result.size > 0 and result[0] != 'r'  // So it can't be taken for a removal.

  place = if shape.fills(host) { "the same shape as" } else { "buried in" }
  reason = if shape.block.owner() != host.block.owner() {
    "that's in another entity"
  } else if fate.is_same_stuff(shape, host) {
    "one of a set of identical blocks always is"
  } else {
    "they aren't all of one material"
  }

  "{place} {name_of(host)}: kept, since {reason}"
}

fn why_useless(shape: Shape, face: Face) -> Text {
  if face.plane.is_zero() { return "its three points are in a line" }
  first =
    shape.needed.first_where(other => other.plane == face.plane) else return "it cuts nothing off"

  "it repeats the plane on line {first.span.line}"
}

fn outline_lines(shape: Shape) -> List<Text> {
  var lines = List<Text>()
  for number, corner in shape.outline.corners {
    lines.push("corner {number}: {point_text(corner)}")
  }

  for at, ring in shape.outline.faces {
    numbers = ring.map(number => "{number}").join(" ")
    corners = if ring.is_empty() { "no corners" } else { "corners {numbers}" }
    lines.push("{face_name(shape.needed[at])}: {corners}")
  }

  lines
}

spec fn are_lines_of(lines: [Text], entry: Entry, found: [Crack]) -> Bool {
  lines.size == found.size and every at, crack in found {
    if crack_line(entry.shapes, crack) returns line { lines[at] == line }
  }
}

fn crack_lines(entry: Entry, grid: Grid, width: Width) -> List<Text> {
  claim if cracks_in(entry, grid, width) returns found { are_lines_of(result, entry, found) }

  cracks_in(entry, grid, width).map(crack => crack_line(entry.shapes, crack))
}

fn crack_line(shapes: [Shape], crack: Crack) -> Text {
  Point { x, y, z, .. } = snapped(crack.corner, 1)
  place = "near {x} {y} {z}: corner {point_text(crack.corner)} of {name_of(shapes[crack.block])}"
  match crack.flaw {
    :gap(gap) => "  gap of {Width.covering(gap)} {place} misses {name_of(shapes[crack.other])}"
    :seam => "  seam {place} rests on {name_of(shapes[crack.other])}"
  }
}

// A game may refuse to load a door or a lift that has no blocks.
fn emptied_lines(entry: Entry) -> Text {
  emptied_entities(entry).map(entity => "\nentity {entity} has no blocks left\n").join("")
}

fn emptied_entities(entry: Entry) -> List<Size> {
  var has_block_left = Map<Size, Bool>()
  for at, shape in entry.shapes {
    edit has_one = has_block_left.get_or_insert(shape.block.entity, false)
    if entry.fates[at].stays() { has_one = true }
  }

  has_block_left.filter_map((entity, has_one) => if has_one { none } else { entity })
}

fn name_of(shape: Shape) -> Text {
  "entity {shape.block.entity}, block {shape.block.number} (line {shape.block.span.line})"
}

fn face_name(face: Face) -> Text {
  "{printf.replace_control_chars(face.material.name.utf8_lossy())} face on line {face.span.line}"
}
