#!/bin/sh
# Tests the output and exit codes of the built program, $PROGRAM. It runs in an empty folder.
set -eu
examples=$(dirname "$0")/../examples

# Runs a command, saves what it prints in the files out and err, and checks its exit code.
expect_exit() {
  expected_code=$1
  shift
  code=0
  "$@" > out 2> err || code=$?
  if [ "$code" != "$expected_code" ]; then
    echo "$*: expected exit code $expected_code, but got $code: $(cat err)"
    exit 1
  fi
}

expect_text() {
  grep -qF -- "$2" "$1" || { echo "expected '$2' in $1, but got: $(cat "$1")"; exit 1; }
}

expect_exit 0 "$PROGRAM" "$examples/hello.dvi" --widths "$examples/widths.txt"
diff "$examples/hello.out" out

# The report is in UTF-8, whatever the locale.
{ head -c 167 "$examples/hello.dvi"; printf 'PSfile=Maß.ps'; tail -c +182 "$examples/hello.dvi"; } > utf8.dvi
for locale in C C.UTF-8 de_DE.ISO-8859-1; do
  expect_exit 0 env LC_ALL=$locale "$PROGRAM" utf8.dvi --widths "$examples/widths.txt"
  sed 's/color push Red/PSfile=Maß.ps/' "$examples/hello.out" | diff - out
done

# The file may come from a pipe, and the complaint follows the lines that could be listed.
head -c 150 "$examples/hello.dvi" | "$PROGRAM" /dev/stdin -w "$examples/widths.txt" > both 2>&1 ||
  echo "exit $?" >> both
{
  head -n 14 "$examples/hello.out"
  echo 'dvi-inspect: /dev/stdin: damaged at byte 120: the file ends before this command is complete'
  echo 'exit 1'
} | diff - both

expect_exit 2 "$PROGRAM" "$examples/hello.dvi" --widths /dev/null
expect_text err 'no width for cmr10 72'

# A report that can't be written is never passed over, however the listing ends.
to_full_disk() { "$PROGRAM" "$@" > /dev/full; }
head -c 150 "$examples/hello.dvi" > cut.dvi

expect_exit 2 to_full_disk "$examples/hello.dvi" -w "$examples/widths.txt"
expect_text err 'the disk is full'

expect_exit 2 to_full_disk cut.dvi -w "$examples/widths.txt"
expect_text err 'damaged at byte 120'
expect_text err 'the disk is full'

expect_exit 2 to_full_disk "$examples/hello.dvi" -w /dev/null
expect_text err 'no width for cmr10 72'
expect_text err 'the disk is full'

# A warning that can't be written changes neither the report nor the exit code.
expect_exit 0 "$PROGRAM" "$examples/hello.dvi" -w "$examples/widths.txt" --find file
expect_text err 'warning:'
"$PROGRAM" "$examples/hello.dvi" -w "$examples/widths.txt" --find file > same 2> /dev/full
diff out same

expect_exit 0 "$PROGRAM" --help
expect_text out usage
