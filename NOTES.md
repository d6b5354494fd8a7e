# Notes

## Open questions
None.

## Rules that must always hold
1. Every corner that's reported lies on or inside all of its block's planes, in exact fractions.
2. A plane is removed only if the block's solid stays identical.
3. Of identical blocks with the same material, exactly one is kept, even if they're spread over the
   world and its groups. There are three exceptions:
   - Empty blocks hold no solid, so all of them go.
   - Blocks in any other two entities both stay, and are reported, since they do different jobs.
     That covers doors, triggers, `func_detail` and an entity with no `classname`.
   - If any entity has `"_tb_layer_omit_from_export" "1"`, all of that entry's entities stay
     separate, so the world and each group keep their own copy.
4. Cleaning never opens a hole. A block goes only if it has no volume, or if a block that stays, of
   the same material, fills all of its space. The two have to be in one entity, or both in the world
   and its groups with no layer omitted. So no block of the world or its groups is removed in favor
   of a door's, a trigger's or any other such entity's, nor the other way round.
5. No off-grid corner of the cleaned level is left out of the report.
6. My entry is never overwritten, and the cleaned level is my entry byte for byte, apart from the
   blocks and faces that the report says were removed.
7. No comment hides text that follows a carriage return in an entry that gets checked.
8. No block is removed in favor of one that has flags where it has none, or the other way round.
9. Every listed crack is real, and no point that makes one is left out of the report, judged in
   exact fractions however large the coordinates.
10. Asking for cracks changes no cleaned level, and no block's section of a report.
11. For an entry that's checked, the cleaned level's bytes, the report and the printed lines are the
    same with `--keep-names` as without it.
12. With `--keep-names`, no cleaned level from an earlier run is left beside that entry's new
    report.
13. No entry that's checked has a zero byte, or a line that starts with a brace inside quotes.
14. No entry is ever overwritten or removed, and nor is any file but an entry's report, its
    `NAME.clean.map`, its kept level or the program's own unfinished save.
15. With `--keep-names`, no kept level outlasts its report.

## Other rules
- An entry is in Quake's text `.map` format, which includes the Valve 220 and Quake II forms of a
  face.
- Only a line feed ends a line. Outside a comment or a value, a carriage return is white space, and
  so is every other byte below a space, apart from zero.
- An entry isn't checked if a comment holds a carriage return, and anything but white space follows
  it before the next line feed or the end of the file. The reason gives the comment's line, and says
  to save the file with other line endings. A `//` in a quoted value starts no comment.
- In a value, `\"` is a quote, unless it's the last one on its line or the next one opens a word.
  Then the value ends with the backslash, as `"c:\quake\"` does. With old Mac line endings the whole
  file is one line, so such a value can run on to a stray quote.
- The rule on a line that starts with a brace holds for a quoted texture too. For that rule, a
  carriage return starts a line as a line feed does, though only line feeds count in line numbers.
- A coordinate is a whole number that fits in 64 bits, and may be written as `64.000`. An entry
  with any other, or with Quake III's patches or `brushDef`, isn't checked.
- An entry that isn't checked gets a report that says why, and its old cleaned level is removed.
  README.md gives the exceptions for `--keep-names`. The other entries are still checked.
- If one of an entry's results is out of reach, as when its name is too long or it's a link out of
  the folder, both are left alone, and the reason is only printed.
- Nothing is checked if two entries have the same name, apart from case, or if a result would be
  written over an entry, or if the disk fails while that's being looked for.
- An entry that's reached through a link inside the output folder is denied, as `entries/a.map` is
  with `--out .` if `entries` links elsewhere. The way round is another output folder. The program
  gets no wider access.
- Runs that share an output folder take turns.
- Entities, and the blocks in each, are numbered from 0. Line numbers are the entry's own.
- A material is a texture's name, in either case, and any Quake II flags. Alignment doesn't count,
  and nor does a useless face's material.
- A face with no flags and a face with flags, even all zeros, are of different materials, in the
  Valve 220 form too. Between faces that both have flags, zeros left off the end don't count, so `0`
  is `0 0 0`, and `1` is `1 0 0`.
- Identical blocks are compared face by face, and the first in the file is kept.
- That one is kept even if it's buried in a third block, so a second cleaning removes it.
- A buried block is removed only if it's inside a closed block of the same entity, counting the
  world and its groups as one, and both are all of one material. So a rock in a pool stays, and so
  does a door in a wall. It may touch the other's surface. One that's only covered by several blocks
  together isn't buried.
- An open-ended block is kept, and the report asks for a repair. It neither buries nor is buried,
  but it can be a duplicate or have useless faces.
- An entity's keys may come before, among or after its blocks. Keys and values are matched exactly,
  so `FUNC_GROUP` isn't a group.
- An entity with several `classname` keys is the world's only if each is `worldspawn` or
  `func_group`.
- No block moves to another entity, and the report gives each block its own entity's number. Where
  the world and its groups count as one, "that's in another entity" is never the reason between two
  of their blocks.
- A flat block counts as empty. A block with no faces is open-ended, since nothing bounds it.
- A face whose points are in a line is useless. Of faces with the same plane, the first is kept.
- A useless face goes even if it's its block's only one of that material. The report names the
  material, by its texture, so that the author can look.
- Useless faces and off-grid corners are reported only for blocks that stay.
- An entity that loses all of its blocks stays, even a group, and the report says so.
- A removed face or block that has its lines to itself takes them along, and any comment that ends
  the last one.
- Cleaning may join two lines. Where a value that ends in a backslash then shares its line with a
  stray quote, the cleaned level can't be checked again. No line break is added for that.
- `--corners` lists a face's corners clockwise, as seen from outside.

### Keeping names
- A link, a folder or another level's report is never a kept level, so one under an entry's own name
  is in its way.
- An entry that's a folder, or whose reading fails, counts as one that can't be opened.
- A file is in an entry's way if it's there when that entry's turn comes. One that arrives during
  the check isn't overwritten either, and the entry then fails with no report.
- Whatever file the output folder has as an entry's `NAME.clean.map` is taken for a leftover, unless
  this run saved it. So `a.map` and `a.clean.map` both get their levels when they're checked
  together, unless `a.clean.map` comes first and finds the other's leftover in its way.
- The kept level and the `NAME.clean.map` that would be removed count among the entry's results. So
  nothing is checked if one is an entry, and if one is out of reach, the others are left alone too.
- Nothing is checked if one entry's level would have the name of another's report, apart from case,
  as with `a.report.txt` and `a.map`.
- Without the option, a level that was saved under its entry's own name is left alone.

### Cracks
- The WIDTH of `--cracks` is digits, with perhaps a point and one to three more digits, from 0.001
  to 16. So `016.0` will do, but `.5`, `1.`, `+1` and `0.5000` are a wrong command line.
- Closed blocks that stay take part, in any entity, unless they're see-through. Other blocks neither
  have, cause nor hide a crack.
- A block is see-through if each needed face's texture, after any last `/` and in either case,
  starts with `*` or `{`, or is `clip`, `trigger`, `hint` or `skip`. They needn't all be the same.
- A block's off-grid corner is hidden, and makes no crack, if it's strictly inside a block of the
  same entity. Entities count as they do for duplicates.
- Any other makes a gap if it's outside another block, in any entity, by WIDTH or less. That's the
  straight distance to the solid's nearest point. It does so even if it touches a third block.
- It makes a seam if it's on another block's surface, isn't one of that block's corners, and would
  be outside that block if snapped to the grid. Snapping takes each coordinate to the nearest
  multiple of the grid, and a tie goes to the greater, so -1/2 goes to 0.
- Each point is one crack at most: its narrowest gap, or else a seam. Its line names the first block
  in the file whose corner there isn't hidden, and on a tie the first other block.
- Gaps are listed first, widest first by exact width, and then seams. Ties, and seams, go by the
  corner's x, then y, then z, least first.
- A gap's width is rounded up to three decimals. After `near` comes the corner snapped to a grid of
  1, whatever `--grid` is.
- The summary counts cracks last, and leaves out a count of none. The report has its `crack width:`
  line even then.
