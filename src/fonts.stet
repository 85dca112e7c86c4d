// The fonts that a file has defined so far.
import codec
import ./commands { FontDefinition }
import ./damage { Problem }
import ./spec/ascii
import ./widths { FontSize }

// `name` is in the form that the report prints and the width table uses.
pub type Font {
  pub readonly number: i32,
  pub readonly name: Text,
  pub readonly checksum: u32,
  pub readonly size: FontSize,
  pub readonly design_size: FontSize,
}
  claim ascii.is_plain(@name.bytes)

pub type Fonts {
  by_number: Map<i32, Font> = Map(),
  awaited: Set<i32> = Set(),  // those that the postamble has yet to repeat
}

pub fn Fonts.new() -> Fonts { Fonts {} }

pub spec fn Fonts.defined(self) -> SpecMap<i32, Font> { SpecMap.of(@by_number) }

// Returns none if either size is out of range.
pub fn described_by(definition: FontDefinition) -> Font? {
  claim (result is not none)
    == (0 < definition.size < 1 << 27 and 0 < definition.design_size < 1 << 27)
  claim if result is some(font) {
    font.number == definition.number
      and font.checksum == definition.checksum
      and font.size == definition.size
      and font.design_size == definition.design_size
  }

  claim never panics
  claim terminates

  Font {
    number: definition.number,
    name: printable_name(definition.name),
    checksum: definition.checksum,
    size: try FontSize.of(definition.size),
    design_size: try FontSize.of(definition.design_size),
  }
}

// A font may be defined again, as the postamble does, but only in the same way.
pub fn Fonts.define(edit self, definition: FontDefinition) -> Font fails Problem {
  number = definition.number
  font = described_by(definition) else fail Problem.bad_font_size(number)
  if @by_number.get_or_insert(number, font) != font { fail Problem.font_redefined(number) }
  _ = @awaited.swap_remove(number)
  font
}

pub fn Fonts.get(self, number: i32) -> read Font fails Problem {
  @by_number.get(number) else fail Problem.font_undefined(number)
}

pub fn Fonts.begin_postamble(edit self) { @awaited = Set.of(@by_number.keys()) }

pub fn Fonts.end_postamble(self) fails Problem {
  if @awaited.keys().min() is some(number) { fail Problem.font_not_in_postamble(number) }
}

// Makes any name one word of printable ASCII that a width table can hold. No two names get the
// same.
fn printable_name(name: [u8]) -> Text {
  claim ascii.is_plain(result.bytes)

  if name.is_empty() { return `""` }
  codec.escape_bytes(name).replace(" ", `\x20`).replace("#", `\x23`)
}
