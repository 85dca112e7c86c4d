#!/bin/sh
# Lists a file the size of a long book, with 1,000 pages of 3,000 characters each.
set -eu

# Prints a number as four big-endian bytes.
quad() {
  for shift in 24 16 8 0; do
    byte=$(($1 >> shift & 255))
    printf "\\$((byte / 64))$((byte / 8 % 8))$((byte % 8))"
  done
}

units() { quad 25400000; quad 473628672; quad 1000; }
font() { printf '\363\0'; quad 0; quad 655360; quad 655360; printf '\0\5cmr10'; }

text=$(printf '%3000s' '' | tr ' ' l)
{
  printf '\367\2'; units; printf '\0'; font
  previous=-1
  start=36
  for page in $(seq 1000); do
    printf '\213'; quad "$page"; for _ in 1 2 3 4 5 6 7 8 9; do printf '\0\0\0\0'; done
    quad "$previous"; printf '\253%s\214' "$text"
    previous=$start
    start=$((start + 3047))
  done
  printf '\370'; quad "$previous"; units; quad 0; quad 0; quad 1000; font
  printf '\371'; quad "$start"; printf '\2\337\337\337\337'
} > book.dvi

echo 'cmr10 108 0.277779' > widths
"$PROGRAM" book.dvi --widths widths | awk '
  $2 == "char" { count++; last = $3 " " $5 }
  END { print count, last; print }' > out

# The last character comes after 2,999 others, of 182,045 units and 12 pixels each.
diff - out <<'END'
3000000 h=545952955 hh=35988
ok: 1000 pages, and every backpointer matches
END

# Prints the `listed:` line of a narrowed report.
listed() { timeout 60 "$PROGRAM" book.dvi "$@" | tail -n 2 | head -n 1; }
{
  listed --pages none
  listed -w widths --pages "$(seq -s , 1 2 20000)" --region 12,0,24,0
  listed -w widths --counts 37 --find ll
  listed -w widths --find "${text%l}"
  listed -w widths --find "${text}l"
} > out

diff - out <<'END'
listed: pages=0 marks=0 (positions not checked on 1000 pages)
listed: pages=500 marks=1000 (positions not checked on 500 pages)
listed: pages=1 marks=3000 (positions not checked on 999 pages)
listed: pages=1000 marks=3000000
listed: pages=0 marks=0
END
