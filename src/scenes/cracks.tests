// What the command prints and reports with --cracks.
import server/scenarios { read_file }
import ../main { expect_printed, with_tool }
import ../samples { box_lines, class_text, entity_text, key_line, pillar, ramp_lines, wall, world }

fn ramp_gap(y: Int, other: Str = "entity 0, block 1 (line 10)") -> Text {
  "  gap of 0.334 near 64 {y} 21: corner (64, {y}, 64/3) of entity 0, block 0 (line 3) "
    + "misses {other}\n"
}

test "cracks are printed, and listed before the report's sections" with scenarios {
  (options, count, heading, lines) = each(
    ("--cracks 0.5", ", 2 cracks", "crack width: 0.500\n", ramp_gap(0) + ramp_gap(32)),
    ("--cracks 0.333", "", "crack width: 0.333\n", ""),
    ("", "", "", ""),
  )
  text = world([ramp_lines(), wall(21)])
  summary = "kept 2 of 2 blocks; found 2 off-grid corners{count}"
  with_tool(() => {
    expect_printed(text, summary, options, lines)
    expect read_file("out/entry.clean.map") == text
    expect read_file("out/entry.report.txt") == """
      entry.map: {summary}
      grid: 1
      {heading}{lines}
      entity 0, block 0 (line 3)
        off-grid corner (64, 0, 64/3)
        off-grid corner (64, 32, 64/3)

      """
  })
}

test "five cracks are printed, and the report has the rest too" with scenarios {
  text = world([
    box_lines([-64; 3], [0, 0, 64]),
    box_lines([3, 4, 0], [32; 3]),
    box_lines([-32, 4, 0], [-16, 32, 32]),
    box_lines([4, -96, 0], [32, -68, 32]),
  ])
  summary = "kept 4 of 4 blocks; found 16 off-grid corners, 6 cracks"
  lines = [
    "5.000 near 3 4 0: corner (3, 4, 0) of entity 0, block 1 (line 11)",
    "5.000 near 3 4 32: corner (3, 4, 32) of entity 0, block 1 (line 11)",
    "4.000 near -32 4 0: corner (-32, 4, 0) of entity 0, block 2 (line 19)",
    "4.000 near -32 4 32: corner (-32, 4, 32) of entity 0, block 2 (line 19)",
    "4.000 near -16 4 0: corner (-16, 4, 0) of entity 0, block 2 (line 19)",
    "4.000 near -16 4 32: corner (-16, 4, 32) of entity 0, block 2 (line 19)",
  ].map(middle => "  gap of {middle} misses entity 0, block 0 (line 3)\n")
  with_tool(() => {
    expect_printed(text, summary, "--grid 8 --cracks 5", "{lines[..5].join("")}  and 1 more\n")
    start = "entry.map: {summary}\ngrid: 8\ncrack width: 5.000\n{lines.join("")}\nentity 0, block 1"
    expect read_file("out/entry.report.txt")?.starts_with(start) == true
  })
}

test "a corner that's halfway between two grid points is near the greater" with scenarios {
  var wedge = box_lines([-8, 0, -8], [1, 32, 0], "wood")
  wedge[5] = "( 0 0 0 ) ( 0 1 0 ) ( 2 0 -1 ) wood 0 0 0 1 1\n"
  text = world([wedge, box_lines([1, 0, -8], [64, 32, -1])])
  summary = "kept 2 of 2 blocks; found 2 off-grid corners, 2 cracks"
  blocks = "of entity 0, block 0 (line 3) misses entity 0, block 1 (line 11)"
  lines = "  gap of 0.500 near 1 0 0: corner (1, 0, -1/2) {blocks}\n"
    + "  gap of 0.500 near 1 32 0: corner (1, 32, -1/2) {blocks}\n"
  with_tool(() => {
    expect_printed(text, summary, "--cracks 016.0", lines)
    expect read_file("out/entry.clean.map") == text
    expect read_file("out/entry.report.txt") == """
      entry.map: {summary}
      grid: 1
      crack width: 16.000
      {lines}
      entity 0, block 0 (line 3)
        off-grid corner (1, 0, -1/2)
        off-grid corner (1, 32, -1/2)

      """
  })
}

test "a post on a ramp makes seams, but a ramp beside another doesn't" with scenarios {
  var post = box_lines([8, 8, 0], [16, 16, 64], "wood")
  post[4] = "( 3 0 1 ) ( 0 1 0 ) ( 0 0 0 ) wood 0 0 0 1 1\n"
  blocks = "of entity 0, block 1 (line 10) rests on entity 0, block 0 (line 3)"
  with_tool(() => {
    expect_printed(
      world([ramp_lines(), post, wall(64)]),
      "kept 3 of 3 blocks; found 6 off-grid corners, 2 cracks",
      "--cracks 1",
      "  seam near 8 8 3: corner (8, 8, 8/3) {blocks}\n"
        + "  seam near 8 16 3: corner (8, 16, 8/3) {blocks}\n",
    )
    pair = world([ramp_lines(0, 32, length: 65), ramp_lines(32, 64, length: 65)])
    expect_printed(pair, "kept 2 of 2 blocks; found 4 off-grid corners", "--cracks 1")
  })
}

test "a point that several blocks share is one crack" with scenarios {
  ramps = [ramp_lines(), ramp_lines(), ramp_lines(32, 64)]
  walls = [box_lines([64, 0, 22], [128, 64, 32]), box_lines([64, 32, 0], [128, 64, 21])]
  summary = "kept 4 of 5 blocks; found 1 duplicate block, 4 off-grid corners, 3 cracks"
  lines = """
      gap of 0.667 near 64 0 21: corner (64, 0, 64/3) of entity 0, block 0 (line 3) misses entity 0, block 3 (line 24)
      gap of 0.334 near 64 32 21: corner (64, 32, 64/3) of entity 0, block 0 (line 3) misses entity 0, block 4 (line 32)
      gap of 0.334 near 64 64 21: corner (64, 64, 64/3) of entity 0, block 2 (line 17) misses entity 0, block 4 (line 32)

    """
  with_tool(() => expect_printed(world(ramps[..] + walls), summary, "--cracks 1", lines))
}

test "a group hides the world's corners, unless a layer is omitted, and a door doesn't"
    with scenarios {
  summary = "kept 3 of 3 blocks; found 2 off-grid corners"
  both = world([ramp_lines(), wall(21)])
  omit = key_line("classname", "func_group") + key_line("_tb_layer_omit_from_export", "1")
  grouped_wall = "entity 1, block 0 (line 13)"
  (text, count, lines) = each(
    (both + class_text("func_group", [pillar()]), "1 crack", ramp_gap(32)),
    (both + class_text("func_door", [pillar()]), "2 cracks", ramp_gap(0) + ramp_gap(32)),
    (
      world([ramp_lines()]) + class_text("func_group", [wall(21)]) + entity_text([pillar()], omit),
      "2 cracks",
      ramp_gap(0, grouped_wall) + ramp_gap(32, grouped_wall),
    ),
  )
  with_tool(() => expect_printed(text, "{summary}, {count}", "--cracks 1", lines))
}

test "see-through and open-ended blocks take no part in cracks" with scenarios {
  stone_topped = wall(21, "skip")[..5] + wall(21)[5..]
  with_tool(() => {
    expect_printed(
      world([ramp_lines(), stone_topped, pillar("*water1")]),
      "kept 3 of 3 blocks; found 2 off-grid corners, 2 cracks",
      "--cracks 1",
      ramp_gap(0) + ramp_gap(32),
    )
    expect_printed(
      world([ramp_lines(), wall(21, "e1u1/CLIP")]),
      "kept 2 of 2 blocks; found 2 off-grid corners",
      "--cracks 1",
    )
    expect_printed(
      world([ramp_lines(), wall(21)[..4] + wall(21)[5..]]),
      "kept 2 of 2 blocks; found 1 open-ended block, 2 off-grid corners",
      "--cracks 1",
    )
  })
}
