#!/bin/sh
# Lists a special of 60 MB, in which text, a control code and a sequence that's cut short alternate.
set -eu
examples=$(dirname "$0")/../examples

repeated() { yes "$1" | head -n 5000000 | tr -d '\n'; }

# The special follows the example's first page's header, and the file is cut short after it.
{
  head -c 65 "$examples/hello.dvi"
  printf '\362\3\223\207\0'
  repeated "$(printf 'Maß図\302\233\342\202"')"
} > in.dvi

{
  head -n 2 "$examples/hello.out"
  printf '65:   special h=0 v=0 hh=0 vv=0 "'
  repeated 'Maß図\xc2\x9b\xe2\x82\"'
  printf '"\nexit 1\n'
} > expected

timeout 60 "$PROGRAM" in.dvi --widths /dev/null > out 2> err || echo "exit $?" >> out
cmp expected out
grep -q 'damaged at byte 60000070' err
