// Generates sound files whose marks lie close together, for the options that narrow the report.
import random
import ./sample_files { dvi, font, hex, number }
import ./small_tables { Bit }

pub type Small = Int where -2 <= it <= 3
pub type Word = List<Bit> where 1 <= it.size <= 4

pub type Mark =
  | word(Word)
  | put(Bit)
  | other_font
  | rule(Small, Small)
  | special
  | move(Small, Small)

pub type Marks = List<Mark> where it.size <= 12

// Each page stays within a few pixels of its origin, so that a small region cuts through its marks.
pub fn crowded_file(pages: [Marks]) -> List<u8> {
  pixel = 15_787
  bodies = pages.map(
    marks => hex("ab") + marks.flat_map(mark => match mark {
      :word(codes) => hex("8d") + codes.map(code => u8(code)) + hex("8e")
      :put(code) => hex("85") + number(code, 1)
      :other_font => font(1, "g", 2 * pixel) + hex("ac")
      :rule(height, width) => hex("89") + number(height * pixel) + number(width * pixel)
      :special => hex("ef 01 41")
      :move(right, down) => hex("92") + number(right * pixel) + hex("a0") + number(down * pixel)
    })
  )

  dvi(bodies, font(0, "f", 2 * pixel) + font(1, "g", 2 * pixel), max_depth: 1)
}

pub fn draw_mark(edit rng: random.Rng) -> Mark {
  match rng.below(10) {
    0 => :put(rng.below(2))
    1 => :other_font
    2 => :special
    3 => :move(draw_small(edit rng), draw_small(edit rng))
    4 | 5 => :rule(draw_small(edit rng), draw_small(edit rng))
    else => :word(draw_word(edit rng))
  }
}

pub fn draw_small(edit rng: random.Rng) -> Small { rng.below(6) - 2 }

pub fn draw_word(edit rng: random.Rng) -> Word {
  List.filled_by(1 + rng.below(4), _ => rng.below(2))
}
