// Turns the bytes of a special or the comment into the text between its quotes.
import codec
import ./ascii
import ./spelling

// Below this are ASCII and then U+0080 to U+009F, which are control codes that a terminal acts on.
const first_shown = 0xa0

// Shows well-formed UTF-8 as the text that it spells, and escapes the bytes between as ASCII.
pub fn as_text(bytes: [u8]) -> Text {
  claim result.bytes == spelling.spelled(bytes, 0)
  claim spelling.unescaped(result.bytes) == bytes by { spelling.reads_back(bytes, 0) }
  claim spelling.is_safe(result.bytes) by { spelling.has_no_control_code(bytes, 0) }
  claim if bytes.is_ascii() { ascii.is_plain(result.bytes) }

  if bytes.is_ascii() { return escape_run(bytes, 0, bytes.size) }

  var text = "", written = 0, at = 0
  while at < bytes.size {
    invariant 0 <= written <= at <= bytes.size and spelling.has_no_text(bytes, written, at)
    invariant text.bytes + spelling.spelled(bytes, written) == spelling.spelled(bytes, 0)

    if bytes.decode_char(at) is some((character, size)) and Int(character) >= first_shown {
      if written < at { text.add(escape_run(bytes, written, at)) }
      prove spelling.spelled(bytes, at) == bytes[at..at + size] + spelling.spelled(bytes, at + size)
      spec before = text.bytes
      text.push_char(character)
      prove text.bytes == before + bytes[at..at + size]
      at += size
      written = at
    } else {
      at += 1
    }
  }

  text.add(escape_run(bytes, written, at))
  text
}

// Escapes a run of bytes in which no character is to be shown.
fn escape_run(bytes: [u8], from: Size, to: Size) -> Text {
  proved require spelling.has_no_text(bytes, from, to)
  claim result.bytes + spelling.spelled(bytes, to) == spelling.spelled(bytes, from)
  claim ascii.is_plain(result.bytes)

  codec.escape_bytes(bytes[from..to])
}
