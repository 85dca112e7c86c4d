// Turns the bytes of a special or the comment into the text between its quotes.
import codec
import ./spec/ascii
import ./spec/spelling

// Whether a character is shown as it is, and not left for its bytes to be escaped as ASCII.
table is_shown(code: Int) -> Bool {
  0..=0x9f        => false  // ASCII, and then control codes that a terminal acts on
  0x2028..=0x2029 => false  // the line and paragraph separators
  0x202a..=0x202e => false  // embeddings and overrides of the text's direction
  0x2066..=0x2069 => false  // isolates of its direction
  else            => true
}

// Shows well-formed UTF-8 as the text that it spells, and escapes the bytes between as ASCII.
pub fn as_text(bytes: [u8]) -> Text {
  claim result.bytes == spelling.spelled(bytes, 0)
  claim spelling.unescaped(result.bytes) == bytes by { spelling.reads_back(bytes, 0) }
  claim spelling.is_safe(result.bytes) by { spelling.is_spelled_safely(bytes, 0) }
  claim if bytes.is_ascii() { ascii.is_plain(result.bytes) }

  if bytes.is_ascii() { return escape_run(bytes, 0, bytes.size) }

  var text = "", written = 0, at = 0
  while at < bytes.size {
    invariant 0 <= written <= at <= bytes.size and spelling.has_no_text(bytes, written, at)
    invariant text.bytes + spelling.spelled(bytes, written) == spelling.spelled(bytes, 0)

    if bytes.decode_char(at) is some((character, size)) and is_shown(Int(character)) {
      if written < at { text.add(escape_run(bytes, written, at)) }
      prove spelling.spelled(bytes, at) == bytes[at..at + size] + spelling.spelled(bytes, at + size)
      spec before = text.bytes
      text.push_char(character)
      prove text.bytes == before + bytes[at..at + size]
      at += size
      written = at
    } else {
      at += 1
    }
  }

  text.add(escape_run(bytes, written, at))
  text
}

// Escapes a run of bytes in which no character is to be shown.
fn escape_run(bytes: [u8], from: Size, to: Size) -> Text {
  proved require spelling.has_no_text(bytes, from, to)
  claim result.bytes + spelling.spelled(bytes, to) == spelling.spelled(bytes, from)
  claim ascii.is_plain(result.bytes)

  codec.escape_bytes(bytes[from..to])
}
