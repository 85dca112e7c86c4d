#!/bin/sh
# Checks a file that sets a million different characters twice, first with no table.
set -eu

# The page sets the codes from 0 to 999,999 in font f, with four bytes for each.
LC_ALL=C awk '
  function bytes(value, size) {
    while (size-- > 0) printf "%c", int(value / 256 ^ size) % 256
  }
  function units() { bytes(25400000, 4); bytes(473628672, 4); bytes(1000, 4) }
  function font() { bytes(243, 1); bytes(0, 5); bytes(64, 4); bytes(64, 4); bytes(1, 2); printf "f" }
  BEGIN {
    bytes(247, 1); bytes(2, 1); units(); bytes(0, 1); font()
    bytes(139, 1); bytes(0, 40); bytes(2 ^ 32 - 1, 4); bytes(171, 1)
    for (i = 0; i < 2000000; i++) { bytes(130, 1); bytes(i % 1000000, 3) }
    bytes(140, 1)
    bytes(248, 1); bytes(32, 4); units(); bytes(0, 10); bytes(1, 2); font()
    bytes(249, 1); bytes(8000079, 4); bytes(2, 1); printf "\337\337\337\337"
  }' > in.dvi

# This takes seconds, and would take hours if each width were compared with all those before it.
code=0
timeout 60 "$PROGRAM" in.dvi --widths /dev/null > out 2> err || code=$?
[ "$code" = 2 ] || { echo "expected exit code 2, but got $code"; exit 1; }
awk 'BEGIN {
  for (i = 0; i < 1000000; i++) {
    printf "dvi-inspect: /dev/null: no width for f %d, which is set at byte %d\n", i, 78 + 4 * i
  }
}' | cmp - err

awk '{ print $6, $7 + 0, 0.5 }' err > widths
"$PROGRAM" in.dvi --widths widths | tail -n 1 > out
echo 'ok: 1 page, and every backpointer matches' | diff - out
