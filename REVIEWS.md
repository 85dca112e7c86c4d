# Reviews

## 2027-01-06, at b6e0aee: no bug found

### What I tried
- **A separate model,** in Python, on 24,000 generated files, a third of them with a byte changed,
  dropped or cut off. They had extreme units, font sizes and resolutions, moves at the realignment
  threshold, odd font names, broken UTF-8, incomplete tables and mixes of the four options. The
  report, the missing widths, the damaged byte and the exit code always agreed. No file was TeX's.
- **Text:** every Unicode character and every pair of bytes in a special, a DVI file inside a
  special, and font names that are empty, 510 bytes long or full of quotes. A table made from the
  names on standard error was accepted and complete.
- **Files:** the example cut at each byte, joined to itself, reached through links and pipes, and
  under odd names; a file emptied during a run; and the report piped back in.
- **Output:** full, closed, slow and non-blocking. With both streams in one place, a message came
  after the last whole line that was listed.
- **Size:** files of exactly 2 GiB and one byte more, a million pages, a million fonts, stacks of
  65,535 and 65,536, and a `--find` of 100,000 characters. Each took under 3 s. The slowest run was
  22 s, for 18,000 separate `--pages` ranges on a million pages, which no real user would have.

### Known gaps, for the owner to decide
README.md or NOTES.md names each of these, so none is a bug, but each could mislead a user.

1. **Invisible characters in a special are printed as they are.** The specials `ab` and `a`, U+200B,
   `b` look alike, and U+202E is passed on, which reverses the rest of a line in a viewer that obeys
   it. A special with U+2028 on each side of `ok: 1 page, and every backpointer matches` gives a
   damaged file an `ok:` line, for a reader that splits lines there, as Python's `splitlines` does.
   The exit code is still 1. Should these be escaped? It's the open question in NOTES.md.
2. **A narrowed run can call a damaged file sound.** If page 2 moves right by 2^31 - 1 twice, a full
   run reports damage and exits with 1. With `--pages 1` or `--pages none`, it prints `ok:` and exits
   with 0. Should such a report say that some positions weren't checked?

I also saw two limits that the owner has already settled. A table in points (`cmr10 72 7.5`) gets a
sound line of 500 H's called damaged. And drift has no cap: the 40th "l" of a word in cmr10 is at
`hh=468`, where `h` rounds to 450.
