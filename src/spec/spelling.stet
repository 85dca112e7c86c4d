// A second account of how a special or the comment is spelled, and how to read it back, for the
// claims to use.

// What goes between the quotes, for the bytes from `at` on.
pub spec fn spelled(bytes: [u8], at: Int) -> [u8] {
  decreases bytes.size - at

  if not 0 <= at < bytes.size { return [] }
  if not begins_text(bytes, at) { return escaped(bytes[at]) + spelled(bytes, at + 1) }
  end = at + utf8_width(bytes[at])
  bytes[at..end] + spelled(bytes, end)
}

// A well-formed sequence of two or more bytes starts here, and it's safe to show.
spec fn begins_text(bytes: [u8], at: Int) -> Bool {
  require 0 <= at < bytes.size

  bytes[at] > 127
    and utf8_whole(bytes, at)
    and not (bytes[at] == 0xc2 and bytes[at + 1] <= 0x9f)
    and not (bytes[at] == 0xe2 and rearranges(bytes[at + 1], bytes[at + 2]))
}

pub spec fn has_no_text(bytes: [u8], from: Int, to: Int) -> Bool {
  0 <= from <= to <= bytes.size and every at in from..to { not begins_text(bytes, at) }
}

spec fn escaped(byte: u8) -> [u8] {
  match byte {
    '\t' => ['\\', 't']
    '\n' => ['\\', 'n']
    '\r' => ['\\', 'r']
    '\\' | '\'' | '"' => ['\\', byte]
    ' '..='~' => [byte]
    else => ['\\', 'x', hex_digit(byte / 16), hex_digit(byte % 16)]
  }
}

spec fn hex_digit(value: u8) -> u8 {
  require value < 16

  if value < 10 { '0' + value } else { 'a' + value - 10 }
}

// Undoes the escapes, as a reader would. It stops at a quote that isn't escaped.
pub spec fn unescaped(text: [u8]) -> [u8] {
  decreases text.size

  if text.size == 0 or text[0] == '"' { return [] }
  if text[0] != '\\' or text.size < 2 { return [text[0]] + unescaped(text[1..]) }
  if text[1] == 'x' and text.size >= 4 {
    return [u8.wrap(16 * digit_value(text[2]) + digit_value(text[3]))] + unescaped(text[4..])
  }

  byte: u8 = match text[1] {
    't' => '\t'
    'n' => '\n'
    'r' => '\r'
    else => text[1]
  }

  [byte] + unescaped(text[2..])
}

spec fn digit_value(digit: u8) -> Int {
  if digit <= '9' { Int(digit) - '0' } else { Int(digit) - 'a' + 10 }
}

// A terminal that reads UTF-8 finds no control code here. Those are the bytes below a space, DEL,
// and 0xc2 followed by 0x80 to 0x9f. Unicode ends a line only at some of those and at its two
// separators, which aren't here either. Nor is a character that embeds, overrides or isolates a
// direction. What's added after the text can't complete any of these.
pub spec fn is_safe(text: [u8]) -> Bool {
  every at, byte in text {
    byte >= ' '
      and byte != 0x7f
      and (byte != 0xc2 or at + 1 < text.size and text[at + 1] > 0x9f)
      and (byte != 0xe2 or at + 2 < text.size and not rearranges(text[at + 1], text[at + 2]))
  }
}

// Whether these follow 0xe2 in U+2028 to U+202E, or in U+2066 to U+2069.
spec fn rearranges(second: u8, third: u8) -> Bool {
  second == 0x80 and 0xa8 <= third <= 0xae or second == 0x81 and 0xa6 <= third <= 0xa9
}

pub spec fn is_safe_line(text: [u8]) -> Bool {
  text.last() == '\n' and is_safe(text[..text.size - 1])
}

pub proof fn is_spelled_safely(bytes: [u8], at: Int) {
  require 0 <= at <= bytes.size
  claim is_safe(spelled(bytes, at))
  decreases bytes.size - at

  if at == bytes.size { return }
  if begins_text(bytes, at) {
    end = at + utf8_width(bytes[at])
    is_spelled_safely(bytes, end)
  } else {
    is_spelled_safely(bytes, at + 1)
  }
}

pub proof fn reads_back(bytes: [u8], at: Int) {
  require 0 <= at <= bytes.size
  claim unescaped(spelled(bytes, at)) == bytes[at..]
  decreases bytes.size - at

  if at == bytes.size { return }
  if begins_text(bytes, at) {
    end = at + utf8_width(bytes[at])
    reads_back(bytes, end)
    text_reads_back(bytes[at..end], spelled(bytes, end))
  } else {
    reads_back(bytes, at + 1)
  }
}

proof fn text_reads_back(text: [u8], rest: [u8]) {
  require every byte in text { byte > 127 }
  claim unescaped(text + rest) == text + unescaped(rest)
}
