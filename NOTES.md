# Notes

## Open questions
SPEC.md is a short brief. Where it's silent, the program does this, and the owner may want otherwise.

- **Which file format?** Quake's text `.map`, which gives each plane by three points. That includes
  the Valve 220 and Quake II forms of a face.
- **Should the cleaned level lose its open-ended blocks?** It keeps them, and the report asks for a
  repair. One is usually a wall that lost a face, so dropping it could open a hole.
- **Should it lose its buried blocks?** Only one that's inside a closed block of the same material
  and the same entity. A rock in a pool stays, and so does a door in a wall.
- **Does "exactly one is kept" hold between entities?** No, both are kept and reported. Two triggers
  often have one shape and different jobs.
- **Does it hold for identical blocks that are buried in a third?** Yes, since the spec makes no
  exception. So cleaning that level a second time removes the one that was kept.
- **Does it hold for identical empty blocks?** No. They hold no solid, so both go.

## Rules that must always hold
1. Every corner that's reported lies on or inside all of its block's planes, in exact fractions.
2. A plane is removed only if the block's solid stays identical.
3. Of two identical blocks with the same material, exactly one is kept.
4. Cleaning never opens a hole. A block goes only if it has no volume, or if a block that stays, of
   the same entity and material, fills all of its space.
5. No off-grid corner of the cleaned level is left out of the report.
6. My entry is never overwritten, and the cleaned level is my entry byte for byte, apart from the
   blocks and faces that the report says were removed.

## Other rules
- A coordinate is a whole number that fits in 64 bits, and may be written as `64.000`. An entry
  with any other, or with Quake III's patches or `brushDef`, isn't checked.
- An entry that isn't checked gets a report that says why, and its old cleaned level is removed. The
  other entries are still checked.
- Nothing is checked if two entries have the same name, apart from case, or if a result would be
  written over an entry.
- Runs that share an output folder take turns.
- Entities, and the blocks in each, are numbered from 0. Line numbers are the entry's own.
- A material is a texture's name, in either case, and any Quake II flags. Alignment doesn't count,
  and nor does a useless face's material.
- Identical blocks are compared face by face, and the first in the file is kept.
- A buried block is removed only if both blocks are all of one material. It may touch the other's
  surface. One that's only covered by several blocks together isn't buried.
- An open-ended block neither buries nor is buried, but it can be a duplicate or have useless faces.
- Each `func_group` or editor layer counts as an entity of its own.
- A flat block counts as empty. A block with no faces is open-ended, since nothing bounds it.
- A face whose points are in a line is useless. Of faces with the same plane, the first is kept.
- Useless faces and off-grid corners are reported only for blocks that stay.
- An entity that loses all of its blocks stays, and the report says so.
- A removed face or block that has its lines to itself takes them along, and any comment that ends
  the last one.
- `--corners` lists a face's corners clockwise, as seen from outside.
