// What's safe to send to a terminal, for the claims to use.

// There's no control code here, and no byte that could begin one in any encoding.
pub spec fn is_plain(text: [u8]) -> Bool {
  every byte in text { ' ' <= byte <= '~' }
}

pub spec fn is_plain_line(text: [u8]) -> Bool {
  text.last() == '\n' and is_plain(text[..text.size - 1])
}
