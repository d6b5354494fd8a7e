#!/bin/sh
# Runs the built program on the README's examples, and on links, which only a real disk has.
set -eu

yard="$(dirname "$0")/../examples/yard.map"

expect_exit() {
  expected=$1
  shift
  code=0
  "$PROGRAM" "$@" > stdout 2> stderr || code=$?
  [ "$code" = "$expected" ] || { echo "$*: exit code $code, not $expected: $(cat stderr)"; exit 1; }
}

expect_exit 1 "$yard" --out results
diff - results/yard.report.txt <<'REPORT'
yard.map: kept 3 of 5 blocks; found 1 open-ended block, 1 duplicate block, 1 buried block, 1 useless face, 2 off-grid corners
grid: 1

entity 0, block 0 (line 4)
  removed the sky face on line 11: it cuts nothing off

entity 0, block 1 (line 14)
  off-grid corner (64, 0, 64/3)
  off-grid corner (64, 32, 64/3)

entity 0, block 2 (line 22)
  removed: identical to entity 0, block 1 (line 14)

entity 0, block 3 (line 30)
  removed: buried in entity 0, block 0 (line 4)

entity 0, block 4 (line 37)
  open-ended: kept, but it needs closing
REPORT
sed '11d; 22,28d; 30,35d' "$yard" | diff - results/yard.clean.map

cp -R results pack
expect_exit 1 "$yard" --keep-names --out pack
cmp pack/yard.map results/yard.clean.map
cmp pack/yard.report.txt results/yard.report.txt
[ ! -e pack/yard.clean.map ]

expect_exit 1 "$(dirname "$0")/../examples/ramp.map" --cracks 0.5 --out results
diff - stdout <<'CRACKS'
ramp.map: kept 2 of 2 blocks; found 2 off-grid corners, 2 cracks
  gap of 0.334 near 64 0 21: corner (64, 0, 64/3) of entity 0, block 0 (line 3) misses entity 0, block 1 (line 10)
  gap of 0.334 near 64 32 21: corner (64, 32, 64/3) of entity 0, block 0 (line 3) misses entity 0, block 1 (line 10)
CRACKS

# An entry isn't overwritten through a link, whichever way that points.
cp "$yard" mine.map
mkdir linked
ln -s ../mine.map linked/mine.clean.map
expect_exit 2 mine.map --out linked
cmp mine.map "$yard"

cp "$yard" results/yard.clean.map
ln -s results/yard.clean.map other.map
expect_exit 2 "$yard" other.map --out results
cmp other.map "$yard"

# An entry whose file or results are out of reach doesn't stop the next one.
long=$(printf '%0246d' 0).map
cp "$yard" "$long"
mkdir other
cp "$yard" other/mine.map
ln -s loop.map loop.map
for bad in loop.map "$long" other/mine.map; do
  rm -f linked/yard.*
  expect_exit 2 "$bad" "$yard" --out linked
  cmp linked/yard.report.txt results/yard.report.txt
done
grep -q '^not checked: loop.map: ' linked/loop.report.txt
cmp mine.map "$yard"

# A result that's out of reach is left alone, since it may be an entry too.
mkdir hidden
ln -s ../mine.map hidden/yard.report.txt
expect_exit 2 "$yard" hidden/yard.report.txt --out hidden
cmp hidden/yard.report.txt "$yard"

# With --keep-names, an entry isn't removed as another's leftover, whichever way a link points.
mkdir kept
cp "$yard" kept/yard.clean.map
ln -s kept/yard.clean.map second.map
expect_exit 2 "$yard" second.map --out kept --keep-names
cmp second.map "$yard"

ln -sf ../mine.map kept/yard.clean.map
expect_exit 2 "$yard" kept/yard.clean.map --out kept --keep-names
cmp kept/yard.clean.map "$yard"
[ "$(ls kept)" = yard.clean.map ]

# An entry that's reached through a link inside the output folder is denied. Another folder works.
mkdir contest elsewhere
cp "$yard" elsewhere/a.map
ln -s ../elsewhere contest/entries
cd contest
expect_exit 2 entries/a.map --out .
grep -q 'access is denied' stderr
expect_exit 1 entries/a.map --out results
