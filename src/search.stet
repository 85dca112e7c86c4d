// Finds the text of `--find` among a page's characters, as they come one at a time. This is the
// Knuth-Morris-Pratt search, so a long text that nearly matches everywhere is no slower.

pub type Codes = List<i32> where it.size > 0

// Reads printable ASCII, in which spaces are ignored and `\x0c` stands for the code 12.
pub fn parse(text: Str) -> Codes? {
  var codes = List<i32>(), rest = text.bytes
  while not rest.is_empty() {
    match rest {
      ['\\', 'x', high, low, ..] => {
        codes.push(16 * i32(try high.to_digit(16)) + i32(try low.to_digit(16)))
        rest = rest[4..]
      }
      [byte, ..] if byte is ' '..='~' and byte != '\\' => {
        if byte != ' ' { codes.push(byte) }
        rest = rest[1..]
      }
      else => return none
    }
  }

  Codes.of(codes)
}

pub type Search {
  pub readonly wanted: Codes,
  // If a partial match of n codes can't go on, the longest one that it ends with has
  // `fallbacks[n - 1]`.
  fallbacks: List<Size>,
  // The most of the latest characters that a later match could begin with.
  pub readonly partial: Size = 0,
}

pub fn Search.new(wanted: Codes) -> Search {
  var fallbacks: List<Size> = [0]
  for at in 1..wanted.size {
    fallbacks.push(extended(wanted, fallbacks, fallbacks[at - 1], wanted[at]))
  }

  Search { wanted, fallbacks }
}

// A match can't reach from one page to the next.
pub fn Search.begin_page(edit self) { @partial = 0 }

// Takes the next character, and returns whether it's the last of a match.
pub fn Search.advance(edit self, code: i32) -> Bool {
  length = extended(@wanted, @fallbacks, @partial, code)
  is_match = length == @wanted.size
  @partial = if is_match { @fallbacks[length - 1] } else { length }
  is_match
}

// Returns how many codes match once `code` has followed a partial match.
fn extended(wanted: [i32], fallbacks: [Size], partial: Size, code: i32) -> Size {
  var length = partial
  while wanted[length] != code {
    if length == 0 { return 0 }
    length = fallbacks[length - 1]
  }

  length + 1
}
