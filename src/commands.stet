// Decodes one DVI command at a time. A command is an opcode byte and then its operands, which are
// big-endian. The names in the comments are those of the format's definition.
must not panic

import cursor { Cursor }
import ./damage { Damage }
import ./spec/linking
import ./spec/opcodes

pub type Command =
  | character(code: i32, Advance)  // set_char, set and put
  | rule(Rule, Advance)            // set_rule and put_rule
  | right(Distance)                // right, w and x
  | down(Distance)                 // down, y and z
  | push
  | pop
  | select_font(i32)  // fnt_num and fnt
  | special([u8])     // xxx
  | nop
  | define_font(FontDefinition)  // fnt_def
  | begin_page(Page)             // bop
  | end_page                     // eop
  | preamble(Preamble)           // pre
  | postamble(Postamble)         // post
  | trailer(Trailer)             // post_post

// A mark that's set moves the position past itself, and one that's put doesn't.
pub type Advance = set | put

// A move gives its distance, gives one and also stores it, or reuses one that was stored.
pub type Distance = given(i32) | store(Spacing, i32) | reuse(Spacing)
pub type Spacing = w | x | y | z

pub data Rule { height: i32, width: i32 }

// `size` and `design_size` are in file units. `name` includes the folder, if the file gives one.
pub data FontDefinition { number: i32, checksum: u32, size: i32, design_size: i32, name: [u8] }

// A file unit is numerator / denominator × 10^-7 meters, and a magnification of 1000 is true size.
pub data Units { numerator: i32, denominator: i32, magnification: i32 }

pub fn Units.are_positive(self) -> Bool {
  @numerator > 0 and @denominator > 0 and @magnification > 0
}

pub data Preamble { version: u8, units: Units, comment: [u8] }

// `counts` are TeX's \count0 to \count9, which number the page.
pub data Page { counts: [i32; 10], previous_page: i32 }

pub data Postamble {
  last_page: i32,
  units: Units,
  max_height: i32,
  max_width: i32,
  max_depth: u16,
  page_count: u16,
}

pub data Trailer { postamble: i32, version: u8 }

pub const preamble_opcode: u8 = 247

type OperandSize = Int where 1 <= it <= 4

// Returns the command that starts at `offset`, and the offset of the one after it.
pub inline fn decode(file: [u8], offset: Size) -> (Command, Size) fails Damage {
  require offset <= file.size
  claim if succeeds { offset < result.1 <= file.size }
  claim if succeeds { result.1 == offset + linking.command_size(file, offset) }
  claim if succeeds { result.0 == opcodes.command_at(file, offset) }

  // This overlaps the claim above, and stays for two reasons. It says that an undefined opcode is
  // never decoded, where `command_at` gives a nop. And it gives the pointers in `linking`'s terms,
  // without which the proof of `structure.walk` is slow and unsteady.
  claim if succeeds { is_read_from(result.0, file, offset) }

  var input = cursor.new(file[offset..])
  opcode = input.u8() catch _ { fail Damage { offset, problem: :cut_short } }
  if opcode > 249 { fail Damage { offset, problem: :undefined_opcode(opcode) } }
  command = read_command(opcode, edit input) catch _ { fail Damage { offset, problem: :cut_short } }
  (command, file.size - input.remaining())
}

// The commands that frame the pages come from their own opcodes only, with the pointers that
// follow.
spec fn is_read_from(command: Command, file: [u8], at: Int) -> Bool {
  match command {
    :begin_page(page) => file[at] == 139 and page.previous_page == linking.pointer(file, at + 41)
    :preamble(_) => file[at] == 247
    :postamble(post) => file[at] == 248 and post.last_page == linking.pointer(file, at + 1)
    :trailer(trailer) => file[at] == 249 and trailer.postamble == linking.pointer(file, at + 1)
    else => file[at] != 139 and file[at] < 247
  }
}

fn read_command(opcode: u8, edit input: Cursor) -> Command {
  require opcode <= 249

  match opcode {
    0..=127 => :character(opcode, :set)
    128..=131 => :character(read_code(edit input, opcode - 127), :set)
    132 => :rule(read_rule(edit input), :set)
    133..=136 => :character(read_code(edit input, opcode - 132), :put)
    137 => :rule(read_rule(edit input), :put)
    138 => :nop
    139 => :begin_page(read_page(edit input))
    140 => :end_page
    141 => :push
    142 => :pop
    143..=146 => :right(:given(read_signed(edit input, opcode - 142)))
    147 => :right(:reuse(:w))
    148..=151 => :right(:store(:w, read_signed(edit input, opcode - 147)))
    152 => :right(:reuse(:x))
    153..=156 => :right(:store(:x, read_signed(edit input, opcode - 152)))
    157..=160 => :down(:given(read_signed(edit input, opcode - 156)))
    161 => :down(:reuse(:y))
    162..=165 => :down(:store(:y, read_signed(edit input, opcode - 161)))
    166 => :down(:reuse(:z))
    167..=170 => :down(:store(:z, read_signed(edit input, opcode - 166)))
    171..=234 => :select_font(opcode - 171)
    235..=238 => :select_font(read_code(edit input, opcode - 234))
    239..=242 => :special(read_counted(edit input, opcode - 238))
    243..=246 => :define_font(read_font_definition(edit input, opcode - 242))
    247 => :preamble(read_preamble(edit input))
    248 => :postamble(read_postamble(edit input))
    else => :trailer(Trailer { postamble: read_signed(edit input, 4), version: input.u8() })
  }
}

// Reads a number in two's complement.
fn read_signed(edit input: Cursor, size: OperandSize) -> i32 {
  match size {
    1 => i8.wrap(input.u8())
    2 => i16.wrap(input.be16())
    3 => i32.wrap(input.be24() << 8) >> 8
    else => i32.wrap(input.be32())
  }
}

// Reads a character code or a font number, which has a sign only in its four-byte form.
fn read_code(edit input: Cursor, size: OperandSize) -> i32 { i32.wrap(input.be_uint(size)) }

// Reads a length of `size` bytes, and then as many bytes as it says.
fn read_counted(edit input: Cursor, size: OperandSize) -> [u8] {
  length = input.be_uint(size)
  input.bytes(length)
}

fn read_rule(edit input: Cursor) -> Rule {
  Rule { height: read_signed(edit input, 4), width: read_signed(edit input, 4) }
}

fn read_page(edit input: Cursor) -> Page {
  var counts = [i32(0); 10]
  for edit count in counts { count = read_signed(edit input, 4) }
  Page { counts, previous_page: read_signed(edit input, 4) }
}

fn read_font_definition(edit input: Cursor, number_size: OperandSize) -> FontDefinition {
  number = read_code(edit input, number_size)
  checksum = input.be32()
  size = read_signed(edit input, 4)
  design_size = read_signed(edit input, 4)
  folder_length = Int(input.u8())
  name_length = Int(input.u8())
  name = input.bytes(folder_length + name_length)
  FontDefinition { number, checksum, size, design_size, name }
}

fn read_units(edit input: Cursor) -> Units {
  Units {
    numerator: read_signed(edit input, 4),
    denominator: read_signed(edit input, 4),
    magnification: read_signed(edit input, 4),
  }
}

fn read_preamble(edit input: Cursor) -> Preamble {
  Preamble {
    version: input.u8(),
    units: read_units(edit input),
    comment: read_counted(edit input, 1),
  }
}

fn read_postamble(edit input: Cursor) -> Postamble {
  Postamble {
    last_page: read_signed(edit input, 4),
    units: read_units(edit input),
    max_height: read_signed(edit input, 4),
    max_width: read_signed(edit input, 4),
    max_depth: input.be16(),
    page_count: input.be16(),
  }
}
