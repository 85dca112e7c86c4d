// Finds the text of `--find` among a page's characters, as they come one at a time. This is the
// Knuth-Morris-Pratt search, so a long text that nearly matches everywhere is no slower.

pub type Codes = List<i32> where it.size > 0

// What the text of `--find` asks for.
pub data Query {
  codes: Codes,
  has_ligature_letters: Bool,  // ff, fi or fl as plain letters, side by side
}

// Reads printable ASCII, in which spaces are ignored and `\x0c` stands for the code 12.
pub fn parse(text: Str) -> Query? {
  var codes = List<i32>(), has_ligature_letters = false, rest = text.bytes
  while not rest.is_empty() {
    match rest {
      ['\\', 'x', high, low, ..] => {
        codes.push(16 * i32(try high.to_digit(16)) + i32(try low.to_digit(16)))
        rest = rest[4..]
      }
      [byte, ..] if byte is ' '..='~' and byte != '\\' => {
        if rest is ['f', 'f' | 'i' | 'l', ..] { has_ligature_letters = true }
        if byte != ' ' { codes.push(byte) }
        rest = rest[1..]
      }
      else => return none
    }
  }

  Query { codes: try Codes.of(codes), has_ligature_letters }
}

pub type Search {
  wanted: Codes,

  // If a partial match of n codes can't go on, the longest one that it ends with has
  // `fallbacks[n - 1]`.
  fallbacks: List<Size>,

  // The most of the latest characters that a later match could begin with.
  pub readonly partial: Size = 0,
  seen: ProofOnly<List<i32>> = proof_only([]),  // the page's codes so far
}
  claim @fallbacks.size == @wanted.size and are_fallbacks(@fallbacks, @wanted)
  claim is_longest_overlap(@seen, @wanted, @partial, @wanted.size - 1)

pub fn Search.new(wanted: Codes) -> Search {
  claim result.wanted == wanted and result.seen.is_empty()

  var fallbacks: List<Size> = [0]
  for at in 1..wanted.size {
    length = extended(wanted, fallbacks, fallbacks[at - 1], wanted[at], proof_only(wanted[1..at]))
    fallbacks.push(length)
  }

  Search { wanted, fallbacks }
}

// A match can't reach from one page to the next.
pub fn Search.begin_page(edit self) {
  claim @seen.is_empty() and @wanted == old @wanted

  @partial = 0
  @seen = proof_only([])
}

// Takes the next character, and returns whether it's the last of a match.
pub fn Search.advance(edit self, code: i32) -> Bool {
  claim @seen == old @seen + [code] and @wanted == old @wanted
  claim result == overlaps(@seen, @wanted, @wanted.size)

  length = extended(@wanted, @fallbacks, @partial, code, @seen)
  @seen = proof_only(@seen + [code])
  is_match = length == @wanted.size
  @partial = if is_match { @fallbacks[length - 1] } else { length }
  is_match
}

// Returns how many codes match once `code` has followed a partial match, which `seen` ends with.
fn extended(
  wanted: [i32],
  fallbacks: [Size],
  partial: Size,
  code: i32,
  seen: ProofOnly<List<i32>>,
) -> Size {
  proved require partial <= fallbacks.size and are_fallbacks(fallbacks, wanted)
  proved require is_longest_overlap(seen, wanted, partial, wanted.size - 1)
  claim is_longest_overlap(seen + [code], wanted, result, wanted.size)
  claim terminates

  proof longer_overlaps(seen, wanted, code)
  var length = partial
  while wanted[length] != code {
    invariant every longer in length + 2..=wanted.size {
      not overlaps(seen + [code], wanted, longer)
    }

    decreases length

    if length == 0 { return 0 }
    proof shorter_overlaps(seen, wanted, length)
    length = fallbacks[length - 1]
  }

  length + 1
}

// Whether `seen` ends with the first `length` codes of `wanted`.
spec fn overlaps(seen: [i32], wanted: [i32], length: Int) -> Bool {
  0 <= length <= min(seen.size, wanted.size) and seen[seen.size - length..] == wanted[..length]
}

spec fn is_longest_overlap(seen: [i32], wanted: [i32], length: Int, limit: Int) -> Bool {
  length <= limit
    and overlaps(seen, wanted, length)
    and every longer in length + 1..=limit { not overlaps(seen, wanted, longer) }
}

spec fn are_fallbacks(fallbacks: [Size], wanted: [i32]) -> Bool {
  fallbacks.size <= wanted.size and every at, length in fallbacks {
    is_longest_overlap(wanted[1..at + 1], wanted, length, wanted.size - 1)
  }
}

// The overlaps that are shorter than a known one depend on `wanted` alone.
proof fn shorter_overlaps(seen: [i32], wanted: [i32], length: Int) {
  require overlaps(seen, wanted, length)
  claim every shorter in 0..length {
    overlaps(seen, wanted, shorter) == overlaps(wanted[1..length], wanted, shorter)
  }
}

proof fn longer_overlaps(seen: [i32], wanted: [i32], code: i32) {
  claim every length in 1..=wanted.size {
    overlaps(seen + [code], wanted, length)
      == (overlaps(seen, wanted, length - 1) and wanted[length - 1] == code)
  }
}
