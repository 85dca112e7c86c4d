#!/bin/sh
# Gives the program more input than it should hold. The files are sparse, and take no disk space.
set -eu
examples=$(dirname "$0")/../examples

inspect() { "$PROGRAM" "$1" --widths "$2" 2>&1 > /dev/null || echo "exit $?"; }

# What isn't DVI is refused by its first bytes, and the rest is left unread.
{ head -c 100000000 /dev/zero 2> /dev/null && touch all_read; } | inspect /dev/stdin /dev/null > out
diff - out <<'END'
dvi-inspect: /dev/stdin: damaged at byte 0: this isn't a DVI file, since it doesn't begin with a preamble
exit 1
END
if [ -e all_read ]; then
  echo "all of the input was read before it was refused"
  exit 1
fi

# Either file may be 2 GiB long, and no longer.
cp "$examples/hello.dvi" in.dvi
truncate -s 2147483648 in.dvi
inspect in.dvi "$examples/widths.txt" > out
truncate -s 2147483649 in.dvi table
inspect in.dvi "$examples/widths.txt" >> out
inspect "$examples/hello.dvi" table >> out
diff - out <<'END'
dvi-inspect: in.dvi: damaged at byte 238: the trailer must be followed by four or more bytes of 223, and nothing else
exit 1
dvi-inspect: "in.dvi": it's too large
exit 2
dvi-inspect: "table": it's too large
exit 2
END
