import ./testing/sample_files { hex }

fn shown(digits: Str) -> Text { as_text(hex(digits)) }

test shown {
  ""                  => ""
  "09 0d 27 22 5c 7f" => `\t\r\'\"\\\x7f`
  "09 27 c3a9 1b 7f"  => `\t\'é\x1b\x7f`
  "65 cc81"           => "e\u{301}"  // This isn't normalized to é.
  "efbbbf efbfbd"     => "\u{feff}\u{fffd}"
  "e280ae e280a8"     => `\xe2\x80\xae\xe2\x80\xa8`
  "c29f c2a0"         => "\\xc2\\x9f\u{a0}"
  "c1bf e09fbf"       => `\xc1\xbf\xe0\x9f\xbf`
  "f08fbfbf"          => `\xf0\x8f\xbf\xbf`
  "eda0b5 edbbbc"     => `\xed\xa0\xb5\xed\xbb\xbc`
  "f888808080"        => `\xf8\x88\x80\x80\x80`
  "f09d9b e59bb3 80"  => `\xf0\x9d\x9b図\x80`
}

test "every character past the control codes is shown as itself, but for eleven" {
  escaped =
    "\u{2028}\u{2029}\u{202a}\u{202b}\u{202c}\u{202d}\u{202e}\u{2066}\u{2067}\u{2068}\u{2069}"
  plane = each(0..=16)
  for code in max(plane << 16, 0xa0)..(plane + 1) << 16 {
    if Char.of(u32(code)) is some(character) {
      text = "{character}"
      expect as_text(text) == if escaped.contains(text) { codec.escape_bytes(text) } else { text }
    }
  }
}

// The ends of the ranges in Unicode's table of well-formed bytes, and what an escape is made of.
const edges: List<u8> =
  hex("0a 22 5c 78 7f 80 8f 90 9f a0 bf c1 c2 df e0 e1 ec ed ee ef f0 f1 f3 f4 f5")

// The number of bytes to show as the first character, by that table, or 0 to escape the first byte.
// The separators and overrides are left out of it.
fn model_size(bytes: [u8]) -> Int {
  match bytes {
    [0xe2, 0x80, 0xa8..=0xae, ..] | [0xe2, 0x81, 0xa6..=0xa9, ..] => 0
    [0xc2, 0xa0..=0xbf, ..] | [0xc3..=0xdf, 0x80..=0xbf, ..] => 2
    [0xe0, 0xa0..=0xbf, 0x80..=0xbf, ..] | [0xed, 0x80..=0x9f, 0x80..=0xbf, ..] => 3
    [0xe1..=0xec | 0xee | 0xef, 0x80..=0xbf, 0x80..=0xbf, ..] => 3
    [0xf0, 0x90..=0xbf, 0x80..=0xbf, 0x80..=0xbf, ..] => 4
    [0xf1..=0xf3, 0x80..=0xbf, 0x80..=0xbf, 0x80..=0xbf, ..] => 4
    [0xf4, 0x80..=0x8f, 0x80..=0xbf, 0x80..=0xbf, ..] => 4
    else => 0
  }
}

fn model(bytes: [u8]) -> List<u8> {
  var text = List<u8>(), at = 0
  while at < bytes.size {
    size = model_size(bytes[at..])
    if size > 0 {
      text.extend(bytes[at..at + size])
    } else {
      text.extend(codec.escape_bytes([bytes[at]]))
    }

    at += max(size, 1)
  }

  text
}

test "any four of those bytes are shown as a plain model shows them" {
  first = edges[each(0..edges.size)]
  for second in edges {
    for third in edges {
      for fourth in edges {
        bytes = [first, second, third, fourth]
        expect as_text(bytes).bytes == model(bytes)
      }
    }
  }
}

test "so is any mix of text and other bytes" (pieces: List<(Text, List<u8>)>) {
  bytes = pieces.flat_map(((text, other)) => concat([text, other]))
  expect as_text(bytes).bytes == model(bytes)
}
