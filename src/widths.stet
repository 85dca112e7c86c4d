// The user's table of character widths. Each line gives a font's name, a character's code and its
// width as a fraction of the font's size, and `#` starts a comment:
//
//   cmr10 72 0.750002  # H
must not panic

// A fraction of a font's size, in 2^20ths. TeX's metric files hold widths in this form and range.
pub type Width = Int where -(1 << 24) < it < 1 << 24

// The format requires a font's sizes to be in this range of file units.
pub type FontSize = i32 where 0 < it < 1 << 27

pub type Widths { by_font: Map<Text, Map<i32, Width>> }

// A character that the table has no line for.
pub data MissingWidth { font_name: Text, code: i32 }

pub data BadLine { number: Int, mistake: Mistake }

pub table Mistake | message: Str {
  wrong_columns   | "expected a font name, a character code and a width"
  bad_code        | "the character code must be a whole number that fits in 32 bits"
  bad_width       | "the width must be a fraction of the font's size, such as 0.5, between -16 and 16"
  repeated        | "this character already has a width"
}

pub fn Widths.new() -> Widths { Widths { by_font: Map() } }

pub fn parse(text: Str) -> Widths fails BadLine {
  var widths = Widths()
  for index, line in text.trim_prefix("\u{feff}").lines() {
    widths.add_line(line) catch mistake { fail BadLine { number: index + 1, mistake } }
  }

  widths
}

pub fn Widths.get(self, font_name: Str, code: i32) -> Width? {
  characters = try @by_font.get(font_name)
  characters.get(code)
}

fn Widths.add_line(edit self, line: Str) fails Mistake {
  (content, _) = line.cut('#')
  if content.is_blank() { return }
  [font_name, code_text, width_text] = content.words().list() else fail Mistake.wrong_columns
  code = parse_code(code_text) else fail Mistake.bad_code
  width = parse_width(width_text) else fail Mistake.bad_width

  edit characters = @by_font.get_or_insert(font_name, Map())
  if characters.has(code) { fail Mistake.repeated }
  characters[code] = width
}

fn parse_code(text: Str) -> i32? { i32.of(try text.to_int()) }

// Reads a decimal with any number of places, and rounds it to the nearest 2^20th.
fn parse_width(text: Str) -> Width? {
  (whole_digits, fraction_digits) = text.trim_prefix("-").cut('.')
  whole = try u8.of(try whole_digits.parse_digits(10))

  // One extra bit is kept to round by. Working from the last digit back loses nothing above it.
  var fraction: Int = 0
  for _, digit in reverse (fraction_digits else "").bytes {
    fraction = (fraction + (Int(try digit.to_digit(10)) << 21)) / 10
  }

  magnitude = (Int(whole) << 20) + (fraction + 1) / 2
  Width.of(if text.starts_with("-") { -magnitude } else { magnitude })
}

// Returns a width in file units. This has to round just as TeX did when it wrote the file, or each
// later character on the line would be misplaced. TeX keeps only the top 23 bits of the size.
pub fn in_file_units(width: Width, size: FontSize) -> i32 {
  claim result == as_tex_scales(width, size, 16)

  step = if size < 1 << 23 {
    1
  } else if size < 1 << 24 {
    2
  } else if size < 1 << 25 {
    4
  } else if size < 1 << 26 {
    8
  } else {
    16
  }

  i32((width * (size - size % step)).floor_div(1 << 20))
}

// TeX's own way, which multiplies by one byte of the width at a time to stay within 32 bits.
// `alpha` starts at 16, and doubles each time that the size is halved.
pub spec fn as_tex_scales(width: Int, size: Int, alpha: Int) -> Int {
  decreases max(size, 0)

  if size >= 1 << 23 { return as_tex_scales(width, size / 2, alpha * 2) }
  bytes = width.floor_mod(1 << 24)
  (b, c, d) = (bytes / 65_536, bytes / 256 % 256, bytes % 256)
  product = ((d * size / 256 + c * size) / 256 + b * size) * alpha / 256
  if width < 0 { product - alpha * size } else { product }
}
