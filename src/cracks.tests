import ./samples { box_lines, class_text, entity_text, pillar, ramp_lines }
import ./space { point_text }

fn listed(text: Str, thousandths: Int = 1000, grid: Grid = 1) -> List<Text> {
  cracks_in(entry.check(text), grid, Width { thousandths }).map(crack => {
    flaw = if crack.flaw is :gap(gap) { "{Width.covering(gap)}" } else { "seam" }
    "{flaw} at {point_text(crack.corner)} from {crack.block} to {crack.other}"
  })
}

// The ramp's corner (64, 0, 64/3) is above it, and its other corners are far off.
fn ledge(height: Int = 21, material: Str = "stone") -> List<Text> {
  box_lines([64, 0, 0], [128, 8, height], material)
}

const missed_ledge = "0.334 at (64, 0, 64/3) from 0 to 1"

test "a see-through block neither has, causes nor hides a crack" {
  texture = each("*water1", "\{fence", "clip", "TRIGGER", "Hint", "skip", "a/b/Clip", "e1/*lava")
  ramp = ramp_lines().map(line => line.replace("wood", texture))
  expect listed(entity_text([ramp, ledge()])) == []
  expect listed(entity_text([ramp_lines(), ledge(material: texture)])) == []
  expect listed(entity_text([ramp_lines(), ledge(), pillar(texture)])) == [missed_ledge]
}

test "a name that's only like those isn't see-through" {
  texture = each("clips", "myclip", "clip/stone", "*lava/stone", "clip/", "a*", `a\clip`, `""`)
  expect listed(entity_text([ramp_lines(), ledge(material: texture)])) == [missed_ledge]
}

test "a block is see-through by its needed faces, which needn't be alike" {
  lid = box_lines([0; 3], [999; 3])[5..]
  mixed = ledge(material: "hint")[..1] + ledge(material: "skip")[1..] + lid
  expect listed(entity_text([ramp_lines(), mixed])) == []
}

test "an open-ended block neither has nor hides a crack" {
  expect listed(entity_text([ramp_lines()[..3] + ramp_lines()[4..], ledge()])) == []
  expect listed(entity_text([ramp_lines(), ledge(), pillar()[..5]])) == [missed_ledge]
}

test "a corner that only two blocks together cover isn't hidden" {
  halves = [box_lines([56, -8, 8], [72, 0, 64]), box_lines([56, 0, 8], [72, 8, 64])]
  expect listed(entity_text([ramp_lines(), ledge()] + halves)) == [missed_ledge]
}

test "a point that's hidden for one owner still makes a crack for another" {
  text = entity_text([ramp_lines(), ledge(), pillar()]) + class_text("func_door", [ramp_lines()])
  expect listed(text) == ["0.334 at (64, 0, 64/3) from 3 to 1"]
}

test "a point's crack is its narrowest gap, to the first such block, or else a seam" {
  (wide, narrow) = (box_lines([64, 0, 23], [128, 8, 64]), box_lines([64, -8, 0], [128, 0, 21]))
  blocks = [ramp_lines(), box_lines([64, -8, 0], [72, 0, 22]), wide, narrow, ledge()]
  (count, crack) = each(
    (2, "seam at (64, 0, 64/3) from 0 to 1"),
    (3, "1.667 at (64, 0, 64/3) from 0 to 2"),
    (5, "0.334 at (64, 0, 64/3) from 0 to 3"),
  )
  found = listed(entity_text(blocks[..count]), thousandths: 2000, grid: 8)
  expect found.filter(line => line.contains("64/3")) == [crack]
}

test "a gap is found right up to the width" {
  text = entity_text([ramp_lines(), ledge(height: 6)])
  expect listed(text, thousandths: 15_334) == ["15.334 at (64, 0, 64/3) from 0 to 1"]
  expect listed(text, thousandths: 15_333) == []
}
