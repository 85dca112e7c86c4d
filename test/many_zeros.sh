#!/bin/sh
# Checks a page with 100,000 stretches of zeros, and then one of 100 MB in which the file ends.
set -eu
examples=$(dirname "$0")/../examples

# The example has selected a font by byte 91. Each stretch is followed by a newline, which is code 10.
{
  head -c 91 "$examples/hello.dvi"
  yes "$(printf '%64s' '')" | head -n 100000 | tr ' ' '\0'
} > in.dvi
truncate -s +100000000 in.dvi

timeout 60 "$PROGRAM" in.dvi --pages none > out 2> err || echo "exit $?" >> err
awk 'BEGIN {
  for (i = 0; i <= 100000; i++) {
    printf "dvi-inspect: in.dvi: warning: 64 or more commands in a row are zeros from byte %d,", 91 + 65 * i
    print " so this page may have been overwritten"
  }
  print "dvi-inspect: in.dvi: damaged at byte 106500091: the file ends without the end of the page"
  print "exit 1"
}' | cmp - err
