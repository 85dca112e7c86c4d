// Turns the bytes of a special or the comment into the text between its quotes.
import codec
import ./ascii

// Below this are ASCII and then U+0080 to U+009F, which are control codes that a terminal acts on.
const first_shown = 0xa0

// Shows well-formed UTF-8 as the text that it spells, and escapes the bytes between as ASCII.
pub fn as_text(bytes: [u8]) -> Text {
  claim is_safe(result.bytes)
  claim if bytes.is_ascii() { ascii.is_plain(result.bytes) }

  if bytes.is_ascii() { return codec.escape_bytes(bytes) }

  var text = "", written = 0, at = 0
  while at < bytes.size {
    if bytes.decode_char(at) is some((character, size)) and Int(character) >= first_shown {
      text.add(codec.escape_bytes(bytes[written..at]))
      text.push_char(character)
      at += size
      written = at
    } else {
      at += 1
    }
  }

  text.add(codec.escape_bytes(bytes[written..]))
  text
}

// A terminal that reads UTF-8 finds no control code here. Those are the bytes below a space, DEL,
// and 0xc2 followed by 0x80 to 0x9f. Nor can what's added after the text complete one.
pub spec fn is_safe(text: [u8]) -> Bool {
  every at, byte in text {
    byte >= ' ' and byte != 0x7f and (byte != 0xc2 or at + 1 < text.size and text[at + 1] > 0x9f)
  }
}

pub spec fn is_safe_line(text: [u8]) -> Bool {
  text.last() == '\n' and is_safe(text[..text.size - 1])
}
