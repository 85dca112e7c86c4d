// What each command says, in terms of the file's bytes alone. This is written from the format's
// definition for the claims to use, and shares nothing with the decoder but its types.
import ../commands { Command, FontDefinition, Page, Postamble, Preamble, Rule, Trailer, Units }
import ./linking { byte, unsigned }

// The command that starts at `at`. It means nothing if that one is undefined or cut short.
pub spec fn command_at(file: [u8], at: Int) -> Command {
  opaque

  opcode = byte(file, at)
  first = at + 1  // where the operands start
  match opcode {
    0..=127 => :character(i32(opcode), :set)
    128..=131 => :character(code(file, first, opcode - 127), :set)
    132 => :rule(rule_at(file, first), :set)
    133..=136 => :character(code(file, first, opcode - 132), :put)
    137 => :rule(rule_at(file, first), :put)
    139 => :begin_page(page_at(file, first))
    140 => :end_page
    141 => :push
    142 => :pop
    143..=146 => :right(:given(signed(file, first, opcode - 142)))
    147 => :right(:reuse(:w))
    148..=151 => :right(:store(:w, signed(file, first, opcode - 147)))
    152 => :right(:reuse(:x))
    153..=156 => :right(:store(:x, signed(file, first, opcode - 152)))
    157..=160 => :down(:given(signed(file, first, opcode - 156)))
    161 => :down(:reuse(:y))
    162..=165 => :down(:store(:y, signed(file, first, opcode - 161)))
    166 => :down(:reuse(:z))
    167..=170 => :down(:store(:z, signed(file, first, opcode - 166)))
    171..=234 => :select_font(i32(opcode - 171))
    235..=238 => :select_font(code(file, first, opcode - 234))
    239..=242 => :special(counted(file, first, opcode - 238))
    243..=246 => :define_font(font_at(file, first, opcode - 242))
    247 => :preamble(preamble_at(file, first))
    248 => :postamble(postamble_at(file, first))
    249 => :trailer(trailer_at(file, first))
    else => :nop
  }
}

// Where the command after the one at `at` starts. Only padding follows the trailer.
pub spec fn next_command(file: [u8], at: Int) -> Int {
  if byte(file, at) == 249 { file.size } else { at + linking.command_size(file, at) }
}

pub spec fn rule_at(file: [u8], at: Int) -> Rule {
  Rule { height: signed(file, at, 4), width: signed(file, at + 4, 4) }
}

pub spec fn page_at(file: [u8], at: Int) -> Page {
  Page {
    counts: [
      signed(file, at, 4),
      signed(file, at + 4, 4),
      signed(file, at + 8, 4),
      signed(file, at + 12, 4),
      signed(file, at + 16, 4),
      signed(file, at + 20, 4),
      signed(file, at + 24, 4),
      signed(file, at + 28, 4),
      signed(file, at + 32, 4),
      signed(file, at + 36, 4),
    ],
    previous_page: signed(file, at + 40, 4),
  }
}

pub spec fn font_at(file: [u8], at: Int, number_size: Int) -> FontDefinition {
  rest = at + number_size
  FontDefinition {
    number: code(file, at, number_size),
    checksum: u32(unsigned(file, rest, 4)),
    size: signed(file, rest + 4, 4),
    design_size: signed(file, rest + 8, 4),
    name: bytes(file, rest + 14, byte(file, rest + 12) + byte(file, rest + 13)),
  }
}

pub spec fn preamble_at(file: [u8], at: Int) -> Preamble {
  Preamble {
    version: u8(byte(file, at)),
    units: units_at(file, at + 1),
    comment: counted(file, at + 13, 1),
  }
}

pub spec fn postamble_at(file: [u8], at: Int) -> Postamble {
  Postamble {
    last_page: signed(file, at, 4),
    units: units_at(file, at + 4),
    max_height: signed(file, at + 16, 4),
    max_width: signed(file, at + 20, 4),
    max_depth: u16(unsigned(file, at + 24, 2)),
    page_count: u16(unsigned(file, at + 26, 2)),
  }
}

pub spec fn trailer_at(file: [u8], at: Int) -> Trailer {
  Trailer { postamble: signed(file, at, 4), version: u8(byte(file, at + 4)) }
}

pub spec fn units_at(file: [u8], at: Int) -> Units {
  Units {
    numerator: signed(file, at, 4),
    denominator: signed(file, at + 4, 4),
    magnification: signed(file, at + 8, 4),
  }
}

// A number in two's complement.
pub spec fn signed(file: [u8], at: Int, size: Int) -> i32 {
  range = match size {
    1 => 0x100
    2 => 0x1_0000
    3 => 0x100_0000
    else => 0x1_0000_0000
  }

  value = unsigned(file, at, size)
  i32(if 2 * value < range { value } else { value - range })
}

// A character's code or a font's number.
pub spec fn code(file: [u8], at: Int, size: Int) -> i32 {
  if 1 <= size <= 3 { i32(unsigned(file, at, size)) } else { signed(file, at, 4) }
}

// The bytes that follow their own count.
pub spec fn counted(file: [u8], at: Int, size: Int) -> [u8] {
  bytes(file, at + size, unsigned(file, at, size))
}

spec fn bytes(file: [u8], at: Int, count: Int) -> [u8] {
  if 0 <= at <= at + count <= file.size { file[at..at + count] } else { [] }
}
