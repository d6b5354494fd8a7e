# Reviews

## 2027-01-07, at 960b749

One bug was found, in `--keep-names`. None was found in the geometry or the cleaning.

### Bug: a resent entry's old level stays in the pack if its extension is spelled differently

On a disk that tells upper case from lower:

    mkdir first resent
    cp examples/yard.map first/E1M1.MAP
    cp examples/ramp.map resent/E1M1.map
    tmp/main first/E1M1.MAP --out pack --keep-names
    tmp/main resent/E1M1.map --out pack --keep-names

**Right answer:** `pack` has `E1M1.map` and `E1M1.report.txt`, and nothing else, or at the least the
second run says that it can't go on. Rule 12 of NOTES.md, which is the ticket's too, is that no
cleaned level from an earlier run is left beside the entry's new report. Elsewhere the program takes
these two for one entry: they have one report, and without the option the second level replaces the
first.

**What it did:** it replaced the report, and left the yard as `pack/E1M1.MAP` beside the ramp in
`pack/E1M1.map`, with no warning. The owner compiles every level in that folder, so the withdrawn
one gets into the pack, under the same name in the game.

It's the same if the resent entry is refused. Check a good `first/arena` and then a broken
`resent/arena.map`: `arena.report.txt` says "not checked", and the old `pack/arena` is still there.
Without the option, the old level is removed.

### For the owner to decide

Each of these was seen, and could hurt. Most are deliberate. The worst come first.

1. **A slip on the command line destroys an original.** With `--keep-names`,
   `entires/start.map --out entries` deletes `entries/start.map`, and prints only "no such file or
   folder". `old/start.map --out entries` overwrites it without a word. And `entries/* --out pack`
   deletes the organizer's own `pack/start.txt` if `entries` has a `start.txt`, which is no level.
   README.md warns of this. Should a file that has no report beside it be spared?
2. **An entry can pass with its blocks unread.** With old Mac line endings, `"wad" "c:\quake\"`,
   a block and then the comment `// 5"` give "kept 0 of 0 blocks; found no problems". The exit code
   is 0. NOTES.md allows it, but README.md's limits don't mention it.
3. **A run that stops or can't save leaves the old level in the pack, with no report.** That's so
   after Ctrl-C during the check, and when the level can't be written, which exits with 2. If
   `pack/a.map` is a link out of the folder, the old `a.clean.map` and the old report both stay,
   even if the entry is now broken.
4. **A run without `--keep-names` leaves an out-of-date `a.map`,** even beside a report that says
   "not checked". The ticket asks for this.
5. **`Start.map`, resent as `start.map`, leaves two levels and two reports,** though in one run
   those names are refused as the same. It's close to the bug above, but each level has its report.
6. **An entry named `a.clean.map` loses its kept level to a later run of `a.map`.** With the option
   the level is removed, and without it the level is overwritten with `a.map`'s. Either way
   `a.clean.report.txt` stays, and nothing is said. NOTES.md says that a run without the option
   leaves such a level alone, but the ticket also says that such a run doesn't change.
7. **A link can cost an entry its old results.** If `pack/a.map` is a link to `a.clean.map`, a run
   with `--keep-names` removes that level and the report, and then fails with "access is denied". A
   sound entry that's denied for being reached through a link loses its old level too.
8. **Quake II water hides cracks.** The two cracks of `examples/ramp.map` aren't listed if it's
   inside a block of `e1u1/water` with the water flag. Inside `*water` they are. A slit between two
   blocks that are on the grid isn't listed either.
9. **Cleaning can change or spoil a level in two ways that README.md names.** A stone block loses
   its only `*water` face if that's useless, and the report says so. And once an empty block between
   `"c:\quake\"` and `// 5" wide` is removed, the cleaned level can't be checked again, with no
   warning.
10. **Two things refuse an entry that NOTES.md doesn't name:** a texture whose name starts with `(`
    or `}`, and an alignment such as `-nan` or `-1.#IND`. The reason gives the line.

### What was tried

- The 30 given cases, which all pass.
- 2,000 drawn levels of closed, open-ended, flat, repeated and slanted blocks in three entities,
  against a new model in Python's fractions. Fates, useless faces, corners, their order on each face
  and the cleaned bytes all agreed. Lists of cracks were read in the code, but got no new model.
- A level cut short at every byte, and 4,000 damaged copies. None panicked, and each cleaned level
  read back with the blocks that stayed. Also odd textures, flags and quotes, a level twice over,
  and a level inside a value, a comment or another level.
- Entries that reach the output folder by `..` or by links, none of which was overwritten. Names
  that are long, hidden or not UTF-8, entries from pipes, and an entry replaced during its check.
- Four runs at once into one folder, and runs that were killed while checking and while saving. No
  report was left beside the wrong level.
- Large levels: 100,000 boxes, a terrain of 45,000 prisms, fans, long slanted slats, nested boxes
  and balls of up to 1,000 faces. Each took under 7 s, also where cracks were asked for. Only
  10,000 entities stacked on one off-grid spot were slow, at over 70 s with `--cracks` (3,000 took
  6 s). No real entry is likely to have that.
- Not tried: a disk that ignores case, and a user who lacks permissions.

## 2027-01-07, a second review, at 2a0d91b

This one looked where the first didn't, and found one small bug. None was found in the cracks, the
geometry or the cleaning. The first review's bug is still there.

### Bug: an output folder whose path ends in `/.` is refused

    mkdir results
    tmp/main examples/yard.map --out results/.

**Right answer:** the yard is checked, and its two files are saved in `results`. That's an ordinary
name for the folder, as a script's `"$contest/$round"` gives when the round is `.`. No limit rules it
out, and `.`, `results/./` and `results/..` all work.

**What it did:** it checked nothing, and exited with 2. The message names neither the option nor the
path:

    brushcheck: (an invalid path, such as one with a name that's empty, . or .., or contains a slash): the path or the operation is invalid

It's the same for `./.` and `../.`. Nothing is lost.

### For the owner to decide

Each of these was seen. The worst come first.

1. **A missing quote can pass an entry with its blocks unread, with ordinary line endings too.** The
   first review's case needed old Mac ones and a backslash. This gives "kept 0 of 0 blocks; found no
   problems" and exit code 0, though the ramp has two off-grid corners:

       sed -e '2a "message" "My yard' -e '17a // the step is 5"' examples/ramp.map > slip.map

   Neither NOTES.md nor README.md says that a value may run over line feeds. Should it?
2. **A damaged file can pass as sound.** Overwrite lines 11 to 42 of `examples/yard.map` with zero
   bytes, as a broken download might. That gives "kept 1 of 1 block; found no problems" and exit code
   0, with four of its five blocks gone. NOTES.md counts those bytes as white space.
3. **Invisible blocks hide cracks unless they have one of the four listed names.** A world block from
   (60, -8, 16) to (70, 40, 30) hides both cracks of `examples/ramp.map` if it's of `playerclip`,
   `e1u1/clip_mon`, `hintskip`, `origin` or `AAATRIGGER`. One of `clip` doesn't. That's the rule.
4. **A block that can be seen may go as buried.** A panel that's flush with its wall, and has the
   wall's texture turned and scaled, is removed, so the wall's look changes. A `hint` block inside
   another goes too, though it's only there for its planes. NOTES.md allows both.
5. **A face with no texture is misread, and not refused.** Its first number is taken for the texture.
   So of two blocks whose faces end in `) 0 0 0 1 1 32 0 0` and `) 0 0 0 1 1 1 0 0`, the solid one
   is removed as identical to the water.
6. **Three unlikely shapes of level are slow.**
   - A stack of 150 by 150 beams, each 4096 by 8 by 8, took 96 s with `--grid 16 --cracks 16` when
     they were shuffled, and 1.7 s in rows. For 100 by 100 it was 16 s and 0.8 s.
   - 10,000 rocks buried in one boulder took 12 s if that had about 320 faces, and 44 s with 1,000.
   - A cylinder with no ends took 1.3 s for 500 sides and 11 s for 1,000. That's the cube of its
     faces, where README.md says the square.
7. **A coordinate written as `1e+06` is refused with "isn't a whole number",** though it is one.

### What was tried

- 2,000 drawn levels against a new model of the report, in Python's fractions. They had 14,068
  cracks, 1,071 of them seams, with odd grids, widths from 0.001 to 16, mixed and nearly see-through
  textures, several doors, repeated `classname` keys and omitted layers. Every line, reason, count,
  printed line and exit code agreed. They had no open-ended blocks, and `--corners` was off.
- The edges of each option, repeated options, and about 25 spellings of the output folder.
- 805 names of entries, with and without `--keep-names`, with each byte at the start, in the middle
  and at the end. Only those that are too long failed, as NOTES.md says.
- Absolute links, and an output folder that's itself a link. No entry was overwritten. Also folders,
  pipes and hard links in a result's place, and a limit on a file's size.
- A run that's killed while saving, whose hidden file the next run removed. And 3,000 entries in one
  run, with only 64 open files allowed.
- UTF-16, Shift JIS, a DOS end-of-file mark, mixed line endings, and flags spelled in several ways.
- 10,000 rocks in a heap, as gravel, spaced out and among 3,000 long walls and floors, and 32,768
  small cubes. Each took under 10 s with `--cracks 16`. A double cone of 1,000 faces took 11 s.
- Still not tried: a disk that ignores case, and a user who lacks permissions.
