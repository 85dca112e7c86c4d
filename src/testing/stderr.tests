// The lines that the tests expect on standard error. They're spelled out here, and not taken from
// the program's code.

pub fn damaged(offset: Int, problem: Str) -> Text {
  "dvi-inspect: in.dvi: damaged at byte {offset}: {problem}\n"
}

pub fn no_width(font_name: Str, code: Int, offset: Int) -> Text {
  "dvi-inspect: table: no width for {font_name} {code}, which is set at byte {offset}\n"
}

// Returns the lines that name these of the example's codes, each with the byte where it's first
// set.
pub fn lacking(codes: [Int]) -> Text {
  first_set = Map.of_pairs([
    (72, 91),
    (101, 92),
    (108, 93),
    (111, 95),
    (119, 101),
    (114, 106),
    (100, 108),
    (50, 186),
  ])

  codes.map(code => no_width("cmr10", code, first_set[code])).join("")
}

pub const ligature_warning =
  `dvi-inspect: warning: --find may miss matches that are set with a ligature.`
    + ` In cmr10, ff, fi, fl, ffi and ffl are \x0b to \x0f`
    + "\n"

pub fn zeros_warning(offset: Int) -> Text {
  "dvi-inspect: in.dvi: warning: 64 or more commands in a row are zeros from byte {offset},"
    + " so this page may have been overwritten\n"
}
