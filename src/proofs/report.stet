// Why adding to a report takes nothing from what it already says.
part of report

proof fn sections_stay(
  text: [u8],
  entry: Entry,
  count: Size,
  style: Style,
  rest: [u8],
  more: [u8],
) {
  require count <= entry.shapes.size, has_sections(text, entry, count, style, rest)
  decreases count
  claim has_sections(text + more, entry, count, style, rest + more)

  if count > 0
      and remarks_on(entry, count - 1, style.grid) returns remarks
      and section_on(entry.shapes[count - 1], remarks, style.lists_corners) returns last {
    sections_stay(text, entry, count - 1, style, last.bytes + rest, more)
  }
}
