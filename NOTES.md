# Notes

## Open questions about the spec
None.

## Rules that must always hold
1. A file is never called sound unless each backpointer gives the byte where that page really
   starts, and a file whose backpointers are right is never blamed for them.
2. Every character and rule that I ask for is listed once, in order, at the exact position that its
   commands give.
3. Within a word, the pixel position advances by each character's rounded width. A large move puts
   it back at the exact position, rounded.
4. A pop puts me back just where the push was, in file units and in pixels.
5. A width is never guessed. If I add a line to my table for each width that a run names, the next
   run on those pages lacks none. No width is named twice, and none that my table has.
6. No file, however damaged, crashes or hangs the command, sends control codes to my terminal, or
   adds a line to the report through a special or the comment, wherever Unicode splits lines. I'm
   told the byte where the damage is.
7. Whatever my table lacks, and whatever I choose, I'm told of the same damage at the same byte and
   get the same warnings about zeros, unless a position leaves the 32-bit range.
8. Nothing is listed at a position that depends on a missing width.
9. For a sound file, every line of a narrowed report but `listed:` is a line of the full report,
   unchanged and in the same order, and none that I asked for is left out.
10. Undoing the escapes between the quotes of a special or the comment gives back exactly the bytes
    that the file has. So two different specials never print the same bytes.
11. No option that I give is dropped without my being told.

## Other rules
### Damage and warnings
- Besides a wrong pointer, these are damage: a command that's cut short, undefined or in the wrong
  section; units or font sizes outside the format's range; a position that doesn't fit in 32 bits;
  a page whose pushes and pops don't pair up; and a character with no font selected.
- The postamble has to repeat the preamble's units and every font, count the pages (modulo 65,536,
  as TeX does), and declare at least the stack depth that the pages use. It may add unused fonts.
- The trailer has to point to the postamble, and be followed only by four or more bytes of 223.
- A font has to be defined before it's selected, and may be defined again only in the same way.
- A font's folder and name are compared only after they're joined, so "mr10" in the folder "c" is
  the same as "cmr10" in none.
- A file with no pages is sound.
- A stretch of zeros gets its warning when the check reaches its 64th command, even if that one is
  at fault. So the warning follows any missing width for those zeros, and there's none if damage
  stops the check sooner, as it does at the first zero on a page with no font selected.

### The width table
- A width needs a digit before its point, so `.75` is refused.
- A table that gives one character twice is refused, even if the widths agree.
- A table that's given with `--pages none` is still read, and refused if it's wrong.
- A character that's put, and not set, doesn't move the position, so it needs no width.
- A code above 255 needs its own line in the table. DVItype would use the width of its lowest byte.

### The report
- Each special, and the comment, is read as UTF-8 alone, so no character reaches beyond its end.
- In a font's name a space is `\x20` and `#` is `\x23`, and an empty name is `""`.

### Options
- A number in `--pages`, `--counts` or `--region` may have leading zeros, but no `+` and no spaces.
- The argument after `--find` is its text, even if it begins with a dash.
- In `--find`, an escape's `x` is lower case, and a space inside an escape is refused. `\x20` finds
  code 32. A character whose code is above 255 or below 0 matches nothing.
- A command line that's refused gets no warning about ligatures.
