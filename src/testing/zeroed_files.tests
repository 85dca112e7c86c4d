// Generates sound files with stretches of zeros that are just too short, or just long enough.
import ./sample_files { dvi, font, hex }

pub type Stretch = Int where 62 <= it <= 65

// Each of the last five has a zero that's not a command, or a command that's not a zero.
pub type Piece = stretch(Stretch) | zero | new_page | nop | long_zero | move | rule | special

pub type Pieces = List<Piece> where it.size <= 8

// Returns a sound file with these pieces, and the offset of each command that's the byte 0.
pub fn file_with_zeros(pieces: Pieces) -> (List<u8>, Set<Int>) {
  fonts = font(0, "f", 64)
  var pages = List<List<u8>>(), body = hex("ab"), start = 15 + fonts.size + 45, zeros = Set<Int>()
  for piece in pieces {
    if piece == :new_page {
      start += body.size + 46
      pages.push(replace(edit body, hex("ab")))
    }

    count = if piece is :stretch(size) { size } else if piece == :zero { 1 } else { 0 }
    for _ in 0..count {
      zeros.add(start + body.size)
      body.push(0)
    }

    body.extend(match piece {
      :nop => hex("8a")
      :long_zero => hex("80 00")
      :move => hex("92 00000000")
      :rule => hex("89 00000000 00000000")
      :special => hex("ef 46" + "00".repeat(70))
      :stretch(_) | :zero | :new_page => []
    })
  }

  pages.push(body)
  (dvi(pages, fonts), zeros)
}
