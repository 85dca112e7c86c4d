# dvi-inspect

Reads a DVI version 2 file, prints where every character and rule lands, in file units and in
pixels, and checks the backpointers that link its pages.

    stet build -o tmp/dvi-inspect
    tmp/dvi-inspect examples/hello.dvi --widths examples/widths.txt --dpi 300

| Exit code | Meaning |
|-|-|
| 0 | The file is sound, and the report ends with an `ok:` line. |
| 1 | The file is damaged, or isn't DVI version 2. It's listed up to the first fault. |
| 2 | An option or the table is wrong, a width is missing, or reading or writing failed. |

Damage is reported on standard error, with the offset of the command at fault:

    dvi-inspect: in.dvi: damaged at byte 120: this page's backpointer is 7, but the previous page starts at byte 20

## The width table
Each line has a font's name as the report prints it, a character's code in decimal, and its width
as a fraction of the font's size. That's the `CHARWD` that `tftopl` prints, so one line serves the
font at every size. `#` starts a comment.

    cmr10  72  0.750002  # H

A missing width stops the listing, and is named. The backpointers are still checked to the end of
the file, so `--widths /dev/null` will find a wrong one without any table.

## The report
Each line begins with its command's byte offset. These are from [the example](examples/hello.out):

    20: page 1 counts=1 previous=-1
    69: font 0 name=cmr10 size=655360 design=655360 checksum=1274110073
    92:   char h=491521 v=655360 hh=31 vv=42 font=0 name=cmr10 code=101 (e)
    110:   rule h=1474563 v=655360 hh=94 vv=42 width=218453 height=26214 pixels=14x2
    165:   special h=0 v=0 hh=0 vv=0 "color push Red"
    ok: 2 pages, and every backpointer matches

- `h` and `v` are file units to the right and down from the page's origin, and `hh` and `vv` are
  pixels. They locate a character's reference point, or a rule's bottom left corner.
- A rule's size in `pixels` is width by height, rounded up. If its width or height isn't positive,
  it's listed as `invisible`.
- `counts` are TeX's page numbers, and `previous` is the backpointer.
- The letter in parentheses is the code in ASCII, which may not be the font's glyph.

## Pixels
`--dpi` is 300 unless you choose another, up to 1,000,000 and with up to three decimal places. The
file's magnification applies too. Lengths round to the nearest pixel, with halves away from zero.

- A character advances `hh` by its rounded width, and a rule by its width rounded up.
- **The realignment threshold** is a thin space: a sixth of the current font's size, rounded down
  to whole file units. A move of one thin space or more to the right, or of four or more to the
  left, sets `hh` to `h` rounded. A smaller move adds its own rounded length. With no font
  selected, every move realigns.
- A push saves `h` and `hh`, and a pop restores both without rounding again.
- `vv` is always `v` rounded.

## What's left out
Every standard command, opcodes 0 to 249, is read. These aren't covered:
- Font files (TFM, PK and virtual fonts), so a checksum is only compared with the postamble's.
- Drawing glyphs, and interpreting specials, which are only listed.
- Extensions such as pTeX's, XeTeX's and TeX-XeT's, whose files are refused.
- DVItype's cap on drift and its tracking of vertical pixels, so its pixels can differ from these.
- Checking the marks against the page height and width that the postamble gives.

## What's proved, and what's tested
**Proved:**
- The `ok:` line is only produced for a file whose backpointers all match, where a page's real
  start is found by stepping through the bytes from the first.
- The check of a file's sections and pointers, taken apart from the listing, ends on any file and
  never blames a pointer if they all match. That it accepts sound files is only tested.
- Each character's advance, rule's advance and move changes the position as "Pixels" says, given
  its length and the font's size. None takes `hh` more than one pixel further from `h` rounded.
- A pop restores exactly the position on top of the stack, and a push puts the current one there.
- Rounding is exact for a given scale, and a width is scaled to a font's size as TeX does it.
- No index or arithmetic in the program's own code can fail. That assumes that `hh` fits in 128
  bits, which is checked at run time, and that a count of pages fits in 64.

**Only tested:** decoding the commands' other operands, applying the right step and font to each
command, the stored spacings, working out the scale, reading the table, the other kinds of damage,
and all of the printed text, including the offsets in messages. The tests compare generated pages
with a plain model, change each byte of the example in every way, and list a book of three million
characters. Their files were all assembled by hand or by the tests, and none was written by TeX.
