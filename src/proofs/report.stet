// Why adding to a report takes nothing from what it already says.
part of report

proof fn sections_stay(
  text: [u8],
  entry: Entry,
  count: Size,
  style: Style,
  rest: [u8],
  more: [u8],
) {
  require count <= entry.shapes.size, has_sections(text, entry, count, style, rest)
  decreases count
  claim has_sections(text + more, entry, count, style, rest + more)

  if count > 0
      and remarks_on(entry, count - 1, style.grid) returns remarks
      and section_on(entry.shapes[count - 1], remarks, style) returns last {
    sections_stay(text, entry, count - 1, style, last.bytes + rest, more)
  }
}

proof fn remarks_add_up(a: [Remark], b: [Remark], last: [Remark], shape: Shape, grid: Grid) {
  require lists_off_grid(last, shape, grid)
  claim lists_off_grid(a + b + last, shape, grid)
  claim said_to_be_removed(a + b + last)
    == said_to_be_removed(a) + said_to_be_removed(b) + said_to_be_removed(last)

  prove every remark in last { (a + b + last).has(remark) }
}
