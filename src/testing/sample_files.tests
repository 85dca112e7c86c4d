// Writes DVI files for the tests, from the format's own numbers and without the program's code.
import codec

pub fn hex(digits: Str) -> List<u8> {
  codec.from_hex(digits.replace(" ", "")) else panic("the test's bytes are in hex")
}

// Returns the lowest `size` bytes of a number, highest first.
pub fn number(value: Int, size: Int = 4) -> List<u8> {
  List.filled_by(size, i => u8.wrap(value >> (8 * (size - 1 - i))))
}

// Returns a file in TeX's units with these page bodies, and `fonts` both before the pages and in
// the postamble. With no fonts, the first page starts at byte 15. A page adds 46 bytes to its body.
pub fn dvi(
  pages: [List<u8>],
  fonts: [u8] = [],
  max_depth: Int = 0,
  magnification: Int = 1000,
  comment: [u8] = [],
  late_fonts: [u8] = [],  // those that only the postamble is to define
) -> List<u8> {
  units = concat([number(25_400_000), number(473_628_672), number(magnification)])
  var file = concat([hex("f7 02"), units, number(comment.size, 1), comment, fonts]), last_page = -1
  for index, body in pages {
    start = file.size
    counts = number(index + 1) + List.filled(36, u8(0))
    file.extend(concat([hex("8b"), counts, number(last_page), body, hex("8c")]))
    last_page = start
  }

  postamble = file.size
  file.extend(concat([hex("f8"), number(last_page), units, number(0), number(0)]))
  file.extend(concat([number(max_depth, 2), number(pages.size, 2), fonts, late_fonts]))
  file.extend(concat([hex("f9"), number(postamble), hex("02 dfdfdfdf")]))
  file
}

// Returns a copy of the file with `bytes` written over it.
pub fn patched(file: [u8], offset: Int, bytes: [u8]) -> List<u8> {
  concat([file[..offset], bytes, file[offset + bytes.size..]])
}

// Returns the 16 bytes and the name that define a font, with a design size of 10 points.
pub fn font(font_number: u8, name: [u8], size: Int) -> List<u8> {
  sizes = number(size) + number(655_360)
  concat([[243, font_number], number(0), sizes, [0, u8(name.size)], name])
}
