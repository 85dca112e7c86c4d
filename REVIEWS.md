# Reviews

The owner has since decided the five numbered gaps below. README.md says what the program does now.

## 2027-01-06, at b6e0aee: no bug found

### What I tried
- **A separate model,** in Python, on 24,000 generated files, a third of them with a byte changed,
  dropped or cut off. They had extreme units, font sizes and resolutions, moves at the realignment
  threshold, odd font names, broken UTF-8, incomplete tables and mixes of the four options. The
  report, the missing widths, the damaged byte and the exit code always agreed. No file was TeX's.
- **Text:** every Unicode character and every pair of bytes in a special, a DVI file inside a
  special, and font names that are empty, 510 bytes long or full of quotes. A table made from the
  names on standard error was accepted and complete.
- **Files:** the example cut at each byte, joined to itself, reached through links and pipes, and
  under odd names; a file emptied during a run; and the report piped back in.
- **Output:** full, closed, slow and non-blocking. With both streams in one place, a message came
  after the last whole line that was listed.
- **Size:** files of exactly 2 GiB and one byte more, a million pages, a million fonts, stacks of
  65,535 and 65,536, and a `--find` of 100,000 characters. Each took under 3 s. The slowest run was
  22 s, for 18,000 separate `--pages` ranges on a million pages, which no real user would have.

### Known gaps, for the owner to decide
README.md or NOTES.md names each of these, so none is a bug, but each could mislead a user.

1. **Invisible characters in a special are printed as they are.** The specials `ab` and `a`, U+200B,
   `b` look alike, and U+202E is passed on, which reverses the rest of a line in a viewer that obeys
   it. A special with U+2028 on each side of `ok: 1 page, and every backpointer matches` gives a
   damaged file an `ok:` line, for a reader that splits lines there, as Python's `splitlines` does.
   The exit code is still 1. Should these be escaped? It's the open question in NOTES.md.
2. **A narrowed run can call a damaged file sound.** If page 2 moves right by 2^31 - 1 twice, a full
   run reports damage and exits with 1. With `--pages 1` or `--pages none`, it prints `ok:` and exits
   with 0. Should such a report say that some positions weren't checked?

I also saw two limits that the owner has already settled. A table in points (`cmr10 72 7.5`) gets a
sound line of 500 H's called damaged. And drift has no cap: the 40th "l" of a word in cmr10 is at
`hh=468`, where `h` rounds to 450.

## 2027-01-06, at 0224a16: no bug found

The code is the same as at b6e0aee, so I looked where that review didn't.

### What I tried
- **A file that TeX wrote:** `refcard.dvi` from GDB's documentation, with 2 pages, 9 fonts and 9,433
  marks. It's called sound. A separate reader, in Python, agreed on its 247 missing widths, on every
  position at five resolutions, and on 1,000 mixes of `--pages`, `--region` and `--find`. I had no
  TFM files and no DVItype, so the widths were made up, and the positions weren't compared with TeX's.
- **That file, spoiled:** each bit of its four pointers flipped, line ends converted, zeros stripped
  or appended, recoded as UTF-8, cut short, and with a block dropped. Each was reported as damage,
  and each wrong pointer at its own command. For a block of zeros, see gap 1 below.
- **The command line:** odd, huge, empty and repeated values, values that look like options, and
  control codes or broken UTF-8 in arguments and file names. None was misread or printed raw.
- **The table:** CRLF, CR, byte order marks, UTF-16, Latin-1 comments, odd spaces, and 28 spellings of
  codes and widths. Each was read rightly, or the run exited with 2. `.75` is refused, and needs its 0.
- **Cost:** a table of 10 million lines, 500,000 font numbers or codes that are 4,096 apart, 5 million
  specials, and overlapping matches through 20 million characters. Each took under 6 s. An endless
  file or table was refused. A special of 1,100 MiB, all escaped, took 14 s and nine times its size
  in memory.

### Gaps, for the owner to decide
None of these breaks the spec, but each could mislead a user. README.md names the first two.

1. **A page with a block of zeros in it can be called sound.** Set bytes 4096 to 8191 of
   `refcard.dvi` to 0, as a crash might. Zero is a valid command, which sets character 0. So
   `--pages none` prints `ok:` and exits with 0, and so does a full run whose table has `cmr7 0 0.7`.
   That run lists a character at `h=1339701646`, though the postamble gives `width=46178796`.
   Should a mark so far outside the declared page get a warning?
2. **`--find` misses words with ligatures, and the answer can look complete.** In `refcard.dvi`,
   `--find file` gives 3 matches, all in the typewriter font. The other 42 need `--find '\x0cle'`,
   and no one run finds both. Should a text with "fi", "fl" or "ff" get a hint?
3. **An option that's given twice keeps only its last value, with no warning.**
   `--pages 1 --pages 2` lists only page 2, and a second `--find` or `--widths` replaces the first.
   That's usual for a command, but no page says so. Should it be documented, or refused?

I also saw that a font's folder and name are compared only after they're joined. So the example is
still sound with bytes 231 and 232 set to 1 and 4, which makes the postamble's font "mr10" in
folder "c". No position depends on that.
