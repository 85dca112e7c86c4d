# dvi-inspect

dvi-inspect helps you to debug typeset output. It reads a DVI version 2 file, such as TeX writes,
and prints where every character and rule (a filled rectangle) lands, in the file's own units and in
pixels. It also checks the file, including the backpointers that link its pages, and tells you the
byte where it's damaged.

## An example
Run these from the project's root, like every command on this page. They build the program, and list
a file of two pages:

    stet build -o tmp/dvi-inspect
    tmp/dvi-inspect examples/hello.dvi --widths examples/widths.txt

The second command prints this report:

    0: preamble version=2 units=25400000/473628672 magnification=1000 dpi=300 comment="hello"
    20: page 1 counts=1 previous=-1
    69: font 0 name=cmr10 size=655360 design=655360 checksum=1274110073
    91:   char h=0 v=655360 hh=0 vv=42 font=0 name=cmr10 code=72 (H)
    92:   char h=491521 v=655360 hh=31 vv=42 font=0 name=cmr10 code=101 (e)
    93:   char h=782792 v=655360 hh=49 vv=42 font=0 name=cmr10 code=108 (l)
    94:   char h=964837 v=655360 hh=61 vv=42 font=0 name=cmr10 code=108 (l)
    95:   char h=1146882 v=655360 hh=73 vv=42 font=0 name=cmr10 code=111 (o)
    101:   char h=1693016 v=655360 hh=107 vv=42 font=0 name=cmr10 code=119 (w)
    105:   char h=2148127 v=655360 hh=136 vv=42 font=0 name=cmr10 code=111 (o)
    106:   char h=2475808 v=655360 hh=157 vv=42 font=0 name=cmr10 code=114 (r)
    107:   char h=2732491 v=655360 hh=173 vv=42 font=0 name=cmr10 code=108 (l)
    108:   char h=2914536 v=655360 hh=185 vv=42 font=0 name=cmr10 code=100 (d)
    110:   rule h=1474563 v=655360 hh=94 vv=42 width=218453 height=26214 pixels=14x2
    120: page 2 counts=2 previous=20
    165:   special h=0 v=0 hh=0 vv=0 "color push Red"
    186:   char h=0 v=655360 hh=0 vv=42 font=0 name=cmr10 code=50 (2)
    188: postamble last=120 pages=2 depth=1 height=655360 width=3278057
    217: font 0 name=cmr10 size=655360 design=655360 checksum=1274110073
    238: trailer postamble=188
    ok: 2 pages, and every backpointer matches

Each line begins with its command's byte offset. So the command at byte 92 sets an "e" that's 31
pixels to the right of the page's origin and 42 below it, at 300 dpi. The last line says that the
file is sound.

## From a file with no table to a full listing
A DVI file doesn't hold the widths of its characters, so you supply them in a table. The program
tells you which ones it needs.

**1. Run it with an empty table.**

    tmp/dvi-inspect examples/hello.dvi --widths /dev/null

The listing stops before the "H", but the rest of the file is still checked for damage, apart from
positions that are out of range. Standard error names each font and code that needs a width:

    dvi-inspect: /dev/null: no width for cmr10 72, which is set at byte 91
    dvi-inspect: /dev/null: no width for cmr10 101, which is set at byte 92
    dvi-inspect: /dev/null: no width for cmr10 108, which is set at byte 93
    dvi-inspect: /dev/null: no width for cmr10 111, which is set at byte 95
    dvi-inspect: /dev/null: no width for cmr10 119, which is set at byte 101
    dvi-inspect: /dev/null: no width for cmr10 114, which is set at byte 106
    dvi-inspect: /dev/null: no width for cmr10 100, which is set at byte 108
    dvi-inspect: /dev/null: no width for cmr10 50, which is set at byte 186

**2. Write a line for each of them,** with the font, the code and the width as a fraction of the
font's size. That's the `CHARWD` that TeX's tool `tftopl` prints from the font's TFM file.

    cat > tmp/widths.txt <<'END'
    cmr10  72 0.750002
    cmr10 101 0.444446
    cmr10 108 0.277779
    cmr10 111 0.500002
    cmr10 119 0.722224
    cmr10 114 0.391668
    cmr10 100 0.555557
    cmr10  50 0.500002
    END

**3. Run it again with that table,** and you get the full report that's shown above.

    tmp/dvi-inspect examples/hello.dvi --widths tmp/widths.txt

## The report
These are the values in its lines:
- `h` and `v` are file units to the right and down from the page's origin, and `hh` and `vv` are
  pixels. They locate a character's reference point, or a rule's bottom left corner.
- A rule's size in `pixels` is width by height, rounded up. If its width or height isn't positive,
  it's listed as `invisible`.
- `counts` are TeX's page numbers, and `previous` is the backpointer.
- The letter in parentheses is the code in ASCII, which may not be the font's glyph.

The report is in UTF-8, whatever the locale. In a special, and in the preamble's comment,
well-formed UTF-8 is shown as the text that it spells, with no normalizing:

    165:   special h=0 v=0 hh=0 vv=0 "PSfile=Maß.eps"

Any other byte above 127 is escaped, as in `\xe9`. So are control codes, even U+0080 to U+009F,
which are well formed: U+009B is `\xc2\x9b`. The other escapes are `\t`, `\n`, `\r`, `\\`, `\'` and
`\"`. A font's name is always in ASCII, so "cé10" is `c\xc3\xa910`.

U+2028 to U+202E and U+2066 to U+2069 are escaped too, as in `\xe2\x80\xa8`, since they can split a
line or make it read backwards. Other invisible characters, such as U+200B to U+200F, are shown as
text, since Persian and Hebrew titles need some of them.

## The width table
Give the table with `--widths`, or `-w`. Each line has a font's name as the report prints it, a
character's code in decimal, and its width as a fraction of the font's size. So one line serves the
font at every size. `#` starts a comment, as in [the example's table](examples/widths.txt).

The table is trusted. If its widths are given in points, as 7.5 for 0.75, the positions are wrong
with no warning, and a sound file can be blamed for leaving the 32-bit range.

The listing stops just before the first character that's set and has no width, and has no `ok:`
line. The check goes on, to the end of the file or to the first damage. But from that character on,
no position is checked against the 32-bit range, across or down, on that page or a later one.

Standard error names every width that's missing as far as the check goes, however many there are.
Each font name and code is named once, with the byte where it's first set, in the order of those
bytes. Any damage is told after those lines, and the exit code is then 1. Otherwise it's 2.

## Narrowing the report
Four options narrow the report, alone or together. A page has to pass both of the first two. A mark
on such a page, which is a character, a rule or a special, has to pass both of the others.

- `--pages 2,5-7,40-` chooses pages by their place in the file, from 1. Ranges include both ends,
  and `40-` runs to the last page. `--pages none` chooses no page, and needs no `--widths`.
- `--counts '3.*.-1'` chooses pages by TeX's counts. It has one to ten fields, each a whole number
  or `*` for any. Fields left off match anything.
- `--region LEFT,TOP,RIGHT,BOTTOM` is in whole pixels, edges included. It keeps a mark whose `hh`
  and `vv` are inside, and a visible rule if any of its pixels is. One of W by H covers `hh` to
  `hh`+W-1, and `vv`-H+1 to `vv`.
- `--find TEXT` keeps only the characters that are part of a match: a run of one page's characters
  whose codes spell TEXT, whatever other commands come between them and whatever the region. TEXT
  is printable ASCII, and its spaces are ignored. `\x` and two hex digits stand for that code.

This command finds the word "world" on the example's first page:

    tmp/dvi-inspect examples/hello.dvi --widths examples/widths.txt --pages 1 --find world

It prints this report:

    0: preamble version=2 units=25400000/473628672 magnification=1000 dpi=300 comment="hello"
    20: page 1 counts=1 previous=-1
    101:   char h=1693016 v=655360 hh=107 vv=42 font=0 name=cmr10 code=119 (w)
    105:   char h=2148127 v=655360 hh=136 vv=42 font=0 name=cmr10 code=111 (o)
    106:   char h=2475808 v=655360 hh=157 vv=42 font=0 name=cmr10 code=114 (r)
    107:   char h=2732491 v=655360 hh=173 vv=42 font=0 name=cmr10 code=108 (l)
    108:   char h=2914536 v=655360 hh=185 vv=42 font=0 name=cmr10 code=100 (d)
    188: postamble last=120 pages=2 depth=1 height=655360 width=3278057
    217: font 0 name=cmr10 size=655360 design=655360 checksum=1274110073
    238: trailer postamble=188
    listed: pages=1 marks=5 (positions not checked on 1 page)
    ok: 2 pages, and every backpointer matches

A narrowed report has the preamble's line, each chosen page's and its kept marks', and all from the
postamble on. With `--region` or `--find`, a page that keeps no mark gets no line. Just before the
`ok:` line, the `listed:` line counts the page lines and mark lines. Finding nothing isn't an error.

The whole file is still checked. A page that isn't chosen needs no widths and names none, so **its
positions aren't checked against the 32-bit range.** It's checked for every other kind of damage. If
there are such pages, the `listed:` line ends with how many, as it does above.

A chosen page needs all its widths, whatever the region or the text. If damage or a missing width
stops the listing, a match counts only if it was complete before that.

TeX sets "fi" in cmr10 as one ligature, whose code is 12, so the text that finds "file" is `\x0cle`.
A text with `ff`, `fi` or `fl` as plain letters, side by side, gets a warning that matches may be
missed, before any file is read. It gives cmr10's codes: `\x0b` to `\x0f` for ff, fi, fl, ffi and
ffl. Other fonts have other codes, and other ligatures, such as `--` for a dash, get no warning.

## Pixels
The resolution is 300 dpi unless you choose another with `--dpi`, or `-r`. It can be up to
1,000,000, with up to three decimal places. The file's magnification applies too. Lengths round to
the nearest pixel, with halves away from zero.

- A character advances `hh` by its rounded width, and a rule by its width rounded up.
- **The realignment threshold** is a thin space: a sixth of the current font's size, rounded down
  to whole file units. A move of one thin space or more to the right, or of four or more to the
  left, sets `hh` to `h` rounded. A smaller move adds its own rounded length. With no font
  selected, every move realigns.
- A push saves `h` and `hh`, and a pop restores both without rounding again.
- Drift isn't capped, so in a long word `hh` can be several pixels from `h` rounded.
- `vv` is always `v` rounded.

## Damage, warnings and exit codes
Damage is reported on standard error, with the offset of the command at fault:

    dvi-inspect: in.dvi: damaged at byte 120: this page's backpointer is 7, but the previous page starts at byte 20

A warning is one line on standard error, with `warning:` in it. It changes neither the report nor
the exit code.

Zero is a valid command, so a page that a crash has overwritten with zeros may not be damaged. But
wherever a page has 64 or more commands in a row that are each the byte 0, that stretch gets one
warning, with the byte of its first command:

    dvi-inspect: in.dvi: warning: 64 or more commands in a row are zeros from byte 4096, so this page may have been overwritten

Zeros in a special or in a command's operands don't count. Every page is watched, chosen or not and
whatever the table lacks, as far as the check goes, and any damage is told afterward. Other
overwritten bytes that happen to be valid commands go unnoticed.

| Exit code | Meaning |
|-|-|
| 0 | The file is sound, and the report ends with an `ok:` line. |
| 1 | The file is damaged, or isn't DVI version 2. It's listed up to the first fault or missing width. |
| 2 | An option or the table is wrong, a width is missing, or reading or writing failed. |

If the report can't be written, the code is 2, even if damage was found too. Both files are held in
memory, and one that's over 2 GiB, which is as far as a backpointer can reach, is refused with 2. A
file whose first byte isn't a preamble's is refused at once with 1, whatever its size, and before
the table is read.

An option whose value is malformed is refused with 2, before any file is read. So is one that's
given twice, even if the values agree, and even if it's spelled once in short and once in full.

## What's left out
Every standard command, opcodes 0 to 249, is read. These aren't covered:
- Font files (TFM, PK and virtual fonts), so a checksum is only compared with the postamble's.
- Drawing glyphs, and interpreting specials, which are only listed.
- Extensions such as pTeX's, XeTeX's and TeX-XeT's, whose files are refused.
- DVItype's cap on drift and its tracking of vertical pixels, so its pixels can differ from these.
- Checking the marks against the page height and width that the postamble gives.

## What's proved, and what's tested
In short, it's proved that a file with a wrong backpointer is never called sound, and that a mark
is found at the position that the commands and widths before it give. Reading the options and the
table, reporting other damage, and printing what was found are only tested.

A proof covers every file. The claims compare the program with a second account of the format, in
[src/spec](src/spec), which starts from the file's bytes. Each subject below says what's proved, and
then what's only tested.

### Damage and warnings
These are proved:
- **Backpointers.** The `ok:` line and exit code 0 are only given for a file whose backpointers all
  match. If they all match, none is blamed. A page's real start is found by stepping through the
  bytes from the first.
- **Faults on a page.** The check of one command finds a fault just when the command:
  - is a character with no font selected,
  - unbalances or overfills the stack,
  - selects an undefined font, or defines one wrongly, or
  - leaves the 32-bit range, on a chosen page and before any width is missing.

  Only the last of these depends on the table or on which pages are chosen.
- **Zeros.** Each stretch of 64 or more zero commands is found once, in order, by its first byte,
  and nothing else is, whatever the table and the choice of pages. If the check stops at damage, it
  has found each stretch whose 64th command is before that byte, and none whose 64th is after it.

These are only tested:
- A sound file is accepted.
- The check for faults is run on every command, and any damage other than a backpointer is reported,
  at the right byte. That covers the faults above, commands that are cut short or misplaced, the
  preamble, the postamble's totals and fonts, and the padding.
- A run tells of the same damage whatever the table lacks and whatever is chosen.
- The warnings are printed, and the exit code is the right one of 1 and 2.

### Positions and widths
These are proved:
- **The listing.** Every font, every chosen page and every mark on such a page is found once, in
  order, with its offset and its operands. Each mark has the font and the position, in file units
  and in pixels, that the commands before it give by the rules in "Pixels". If the listing stops at
  damage or at a missing width, it has all that comes before that.
- **Push and pop.** A pop restores the position, the pixel position and the four stored spacings
  that its push saved, whatever the page does between the two.
- **Pixels.** The scale follows from the file's units and the resolution, and rounding is exact.
  Each character, rule or move adds at most one pixel to the drift between `hh` and `h` rounded.
- **Widths.** A character that's set moves by the width that's found in the table, scaled to the
  font's size as TeX does it.
- **Missing widths.** Nothing is listed from the first character whose width isn't found. Each
  missing width that's needed before any damage is named once, where it's first set on a chosen
  page. No width that the table has is named. Once those named are added,
  [none is missing](src/spec/missing_rules.stet) up to that point.

These are only tested:
- The table and `--dpi` are read rightly, a font's name is spelled rightly, and its widths are
  found.
- Each thing that's found gets printed, with the right numbers and words.
- No width is named from beyond the damage.

### Narrowing
These are proved:
- **Choosing pages.** A page is chosen just when it passes `--pages` and `--counts`. If no width is
  missing, a chosen page has [the same marks at the same positions](src/spec/choice_rules.stet) as
  in the full listing.
- **Regions and matches.** A mark counts as in the region just when one of its pixels is. Given a
  page's character codes in order, the search finds every match of the text, and nothing else.

These are only tested:
- The options are read rightly, a repeated one is refused, and a ligature's letters are noticed.
- A narrowed report keeps the right lines, and its `listed:` line has the right counts, including
  that of the unchecked pages.

### Text from the file
These are proved:
- **Quoted text.** A special's line, and the preamble's, ends with its own bytes in quotes, shown as
  text or escaped just as "The report" says. Undoing the escapes gives back exactly those bytes.
- **The terminal.** No line of the report has a control code (U+0000 to U+001F, or U+007F to U+009F)
  before its newline, nor any of U+2028 to U+202E and U+2066 to U+2069. So no special or comment can
  add a line, wherever Unicode splits them. Apart from those two, the report is printable ASCII, and
  so is each description of damage. Other invisible characters aren't escaped.

The escapes in other messages are only tested.

### Crashes, hangs and lost output
These are proved:
- **Lost output.** If a write of the report fails, the exit code isn't 0 or 1.
- **No crash.** No index or arithmetic in the program's own code can fail. This assumes that memory
  doesn't run out, and that a count of pages or marks fits in 64 bits.
- **No hang in the check.** Neither file is read beyond 2 GiB. The check of a file's sections and
  pointers always ends, and so does carrying out any one command.

That `hh` fits in 128 bits is checked at run time. It's only tested that reading the options and the
table, and narrowing and printing the report, always end.

### What the tests try
The tests compare generated pages, tables, texts and mixes of options with plain models, try each
opcode in each section, change each byte of the example in every way, list and search a book of
three million characters, list a special of 60 MB, name a million missing widths, and warn of
100,000 stretches of zeros. Their files were all assembled by hand or by the tests, and none was
written by TeX. So a misreading of the format that the code, the claims and the tests all share
would go unnoticed.

## Working on it
These run the proofs, and then all the tests:

    stet prove --thorough
    stet test --thorough --scripts

| Place | What's there |
|-|-|
| [src](src) | The program, starting at main.stet. A module's own tests are beside it. |
| [src/spec](src/spec) | What the claims are stated in, and proofs about that. None of it runs. |
| [src/end_to_end](src/end_to_end) | Tests that run the whole command on a simulated machine, by subject. |
| [src/testing](src/testing) | The tests' shared helpers and file generators. |
| [test](test) | Scripts that run the built program, mostly on large input. |
| [NOTES.md](NOTES.md) | The rules that must always hold, and the fine points that this page leaves out. |

The spec functions and the tests' plain models look like copies of the code on purpose. Keep them
apart from it, or one slip would change both.
