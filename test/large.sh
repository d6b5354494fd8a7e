#!/bin/sh
# Runs the built program on levels of 60,000 blocks, and on a block of 301 faces.
set -eu

# Each of 20,000 cubes has a copy, and a smaller cube inside it.
awk 'function cube(x, y, size) {
  print "{"
  print "(", x, "0 0 ) (", x, "1 0 ) (", x, "0 1 ) stone"
  print "(", x + size, "0 0 ) (", x + size, "0 1 ) (", x + size, "1 0 ) stone"
  print "( 0", y, "0 ) ( 0", y, "1 ) ( 1", y, "0 ) stone"
  print "( 0", y + size, "0 ) ( 1", y + size, "0 ) ( 0", y + size, "1 ) stone"
  print "( 0 0 0 ) ( 1 0 0 ) ( 0 1 0 ) stone"
  print "( 0 0", size, ") ( 0 1", size, ") ( 1 0", size, ") stone"
  print "}"
}
BEGIN {
  print "{"
  for (x = 0; x < 200; x++) for (y = 0; y < 100; y++) {
    cube(16 * x, 16 * y, 8); cube(16 * x, 16 * y, 16); cube(16 * x, 16 * y, 16)
  }
  print "}"
}' > town.map

# The same blocks, each in a group of its own.
sed '1d; $d' town.map | awk '
  $0 == "{" { print "{ \"classname\" \"func_group\"" }
  { print }
  $0 == "}" { print "}" }
' > groups.map

# A spire over a parabola, whose 300 sides all meet at its tip.
awk 'BEGIN {
  print "{ {"
  print "( 0 0 0 ) ( 1 0 0 ) ( 0 1 0 ) stone"
  for (i = 0; i < 300; i++) {
    j = (i + 1) % 300
    print "(", i, i * i, "0 ) ( 150 30000 512 ) (", j, j * j, "0 ) stone"
  }
  print "} }"
}' > spire.map

code=0
"$PROGRAM" town.map groups.map spire.map --out out --corners > stdout || code=$?
[ "$code" = 1 ]
diff - stdout <<'SUMMARY'
town.map: kept 20,000 of 60,000 blocks; found 20,000 duplicate blocks, 20,000 buried blocks
groups.map: kept 20,000 of 60,000 blocks; found 20,000 duplicate blocks, 20,000 buried blocks
spire.map: kept 1 of 1 block; found no problems
SUMMARY
[ "$(grep -c '^  corner' out/spire.report.txt)" = 301 ]
[ "$(grep -c 'has no blocks left$' out/groups.report.txt)" = 40000 ]
"$PROGRAM" out/town.clean.map --out again
cmp out/town.clean.map again/town.clean.clean.map
