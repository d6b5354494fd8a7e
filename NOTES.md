# Notes

## Open questions
None.

## Rules that must always hold
1. Every corner that's reported lies on or inside all of its block's planes, in exact fractions.
2. A plane is removed only if the block's solid stays identical.
3. Of identical blocks with the same material and the same owner, exactly one is kept, unless
   they're empty, when all of them go. Those of different owners all stay, and are reported.
   README.md says what an owner is.
4. Cleaning never opens a hole. A block goes only if it has no volume, or if a block that stays, of
   the same material and owner, fills all of its space. Having no flags is never the same material
   as having some.
5. No off-grid corner of the cleaned level is left out of the report.
6. The cleaned level is the entry byte for byte, apart from the blocks and faces that the report
   says were removed.
7. No entry is ever overwritten or removed, and nor is any file but an entry's report, its
   `NAME.clean.map`, its kept level or the program's own unfinished save.
8. No entry that's checked has a zero byte, a comment that hides text after a carriage return, or a
   line that starts with a brace inside quotes.
9. Every listed crack is real, and no point that makes one is left out of the report, judged in
   exact fractions however large the coordinates.
10. Neither `--cracks` nor `--keep-names` changes a cleaned level's bytes or a block's section of a
    report. For an entry that's checked, `--keep-names` changes no other line of the report either,
    and none that's printed.
11. With `--keep-names`, no kept level outlasts its report, and no cleaned level from an earlier run
    is left beside an entry's new report.

## Other rules

### Reading an entry
- An entry is in Quake's text `.map` format, which includes the Valve 220 and Quake II forms of a
  face. One with Quake III's patches or `brushDef` isn't checked.
- A coordinate has to fit in 64 bits, and may be written as `64.000`.
- Only a line feed ends a line. Outside a comment or a value, a carriage return is white space, and
  so is every other byte below a space, apart from zero.
- A `//` in a quoted value starts no comment. If an entry is refused for a carriage return in a
  comment, the reason gives the comment's line.
- In a value, `\"` is a quote, unless it's the last one on its line or the next one opens a word.
  Then the value ends with the backslash, as `"c:\quake\"` does. With old Mac line endings the whole
  file is one line, so such a value can run on to a stray quote.
- An entity's keys may come before, among or after its blocks. Keys and values are matched exactly,
  so `FUNC_GROUP` isn't a group.
- An entity with several `classname` keys is the world's only if each is `worldspawn` or
  `func_group`. One with none isn't the world's.

### Cleaning
- A texture's name is the same in either case. A useless face's material doesn't count.
- Between faces that both have flags, zeros left off the end don't count, so `0` is `0 0 0`, and `1`
  is `1 0 0`.
- The first of several identical blocks is kept even if it's buried in a third block, so a second
  cleaning removes it.
- A buried block may touch the other's surface. One that's only covered by several blocks together
  isn't buried.
- An open-ended block neither buries nor is buried, but it can be a duplicate or have useless faces.
  A block with no faces is open-ended, since nothing bounds it.
- A face whose points are in a line is useless. Of faces with the same plane, the first is kept.
- A removed face or block that has its lines to itself takes them along, and any comment that ends
  the last one.

### The report
- Entities, and the blocks in each, are numbered from 0. A group's block has its group's number, and
  line numbers are the entry's own.
- Useless faces and off-grid corners are reported only for blocks that stay.
- "That's in another entity" is never the reason given between two blocks of one owner.
- An entity that loses all of its blocks stays, even a group, and the report says so.
- `--corners` lists a face's corners clockwise, as seen from outside.

### The output folder
- An entry that isn't checked gets a report that says why, and its old cleaned level is removed.
  README.md gives the exceptions for `--keep-names`. The other entries are still checked.
- If one of an entry's results is out of reach, as when its name is too long or it's a link out of
  the folder, the others are left alone too, and the reason is only printed.
- Nothing is checked if two entries would have reports of the same name, apart from case, or if one
  of the results is an entry, or if the disk fails while that's being looked for.
- Runs that share an output folder take turns.

### Keeping names
- The kept level and the `NAME.clean.map` that would be removed count among the entry's results.
- A link, a folder or another level's report is never a kept level, so one under an entry's own name
  is in its way.
- An entry that's a folder, or whose reading fails, counts as one that can't be opened.
- A file is in an entry's way if it's there when that entry's turn comes. One that arrives during
  the check isn't overwritten either, and the entry then fails with no report.
- An entry's `NAME.clean.map` isn't removed if this run saved it. So `a.map` and `a.clean.map` both
  get their levels when they're checked together, unless `a.clean.map` comes first and finds the
  other's old level in its way.
- Case doesn't count in whether an entry has the name of another's report, so `A.Report.TXT` can't
  be checked with `a.map`.

### Cracks
- The WIDTH of `--cracks` is digits, with perhaps a point and one to three more digits. So `016.0`
  will do, but `.5`, `1.`, `+1` and `0.5000` are a wrong command line.
- A block that takes no part neither has, causes nor hides a crack. A see-through block's textures
  needn't all be the same.
- A corner makes a gap or a seam with a block of any owner, even if it touches a third block.
- Snapping takes each coordinate to the nearest multiple of the grid, and a tie goes to the greater,
  so -1/2 goes to 0.
- A crack's line names the first block in the file whose corner there isn't hidden, and on a tie the
  first other block.
- Gaps are ordered by their exact widths. Ties, and seams, go by the corner's x, then y, then z,
  least first.
- After `near` comes the corner snapped to a grid of 1, whatever `--grid` is.
- The summary counts cracks last, and leaves out a count of none. The report has its `crack width:`
  line even then.
