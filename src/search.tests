expect parse(`l\x6F w`) == parse("low")
expect parse(` \x0c\x0Cc!~`)?.codes == Codes.of([12, 12, 99, 33, 126])
expect parse(`\x00\xff\x20\x5cx41`)?.codes == Codes.of([0, 255, 32, 92, 120, 52, 49])

test "a text with no code, a stray backslash or anything but printable ASCII is refused" {
  for text in ["", "  ", "a\tb", "a\n", "\u{7f}", "é"] { expect parse(text) is none }
  for text in [`\`, `a\`, `\\`, `\n`, `\x`, `\x0`, `\x0g`, `\x+1`, `\X0c`, `\x 0c`, `\\x41`] {
    expect parse(text) is none
  }
}

// Returns the lowest `size` bits of a number.
fn bits(number: Int, size: Int) -> List<i32> { List.filled_by(size, at => i32((number >> at) & 1)) }

test "every short text of two codes is found just where a plain comparison finds it" {
  size = each(1..7)
  for pattern in 0..1 << size {
    wanted = bits(pattern, size)
    var search = Search(wanted)
    for number in 0..1 << 9 {
      page = bits(number, 9)
      search.begin_page()
      for at, code in page {
        expect search.advance(code) == page[..at + 1].ends_with(wanted)
      }
    }
  }
}

test "a code isn't matched by its lowest byte" {
  var search = Search([255])
  expect not search.advance(511) and not search.advance(-1) and search.advance(255)
}
