// Generates files that each have one fault, after any mix of sound commands.
import ./sample_files { dvi, font, hex, number, patched }
import ./small_tables { Bit }

pub type SoundCommand =
  | set(Bit)
  | put(Bit)
  | select_font(Bit)
  | move
  | rule
  | special
  | push
  | pop
  | new_page

// Each kind of damage that can follow a character, apart from a position that's out of range.
pub table Fault | words: Str {
  stray_pop     | "has no push"
  open_push     | "not popped"
  no_font       | "before the page has selected a font"
  unknown_font  | "before it's defined"
  changed_font  | "differs from the earlier one"
  sizeless_font | "size and design size"
  unlisted_font | "doesn't define font"
  low_depth     | "stack depth"
  bad_opcode    | "isn't a DVI version 2 command"
  misplaced     | "isn't allowed inside a page"
  wrong_pointer | "backpointer"
  wrong_version | "the version is"
  wrong_units   | "differ from the preamble's"
  wrong_count   | "page count"
  cut_short     | "before this command is complete"
  unfinished    | "ends without a trailer"
  bad_padding   | "bytes of 223"
}

// Returns a file that's sound but for one fault, which comes after the commands of `lead_up`.
pub fn faulty_file(lead_up: [SoundCommand], fault: Fault) -> List<u8> {
  var pages = List<List<u8>>(), body = hex("ab"), depth = 0
  for command in lead_up {
    match command {
      :set(code) => body.push(u8(code))
      :put(code) => body.extend([133, u8(code)])
      :select_font(index) => body.push(u8(171 + index))
      :move => body.extend(hex("94 05 a2 07 93 a1"))
      :rule => body.extend(hex("84 00000003 00000004"))
      :special => body.extend(hex("ef 01 41"))
      :push => {
        body.push(141)
        depth += 1
      }
      :pop => if depth > 0 {
        body.push(142)
        depth -= 1
      }
      :new_page => {
        pages.push(body + hex("8e".repeat(depth)))
        body = hex("ab")
        depth = 0
      }
    }
  }

  pages.push(
    body + hex("8e".repeat(depth)) + match fault {
      :stray_pop => hex("8e")
      :open_push => hex("8d")
      :unknown_font => hex("ad")
      :changed_font => font(0, "f", 99)
      :sizeless_font => font(2, "h", 0)
      :unlisted_font => font(2, "h", 99)
      :bad_opcode => hex("fa")
      :misplaced => hex("f9 00000000 02")
      else => hex("8d 8e")
    }
  )

  if fault == :no_font { pages.push(hex("00")) }
  fonts = font(0, "f", 64) + font(1, "g", 200)
  file = dvi(pages, fonts, max_depth: if fault == :low_depth { 0 } else { 65_535 })
  trailer = file.size - 10
  postamble = trailer - fonts.size - 29
  match fault {
    :wrong_pointer => patched(file, postamble + 1, number(7))
    :wrong_version => patched(file, trailer + 5, [3])
    :wrong_units => patched(file, postamble + 5, number(7))
    :wrong_count => patched(file, postamble + 27, number(0, 2))
    :cut_short => file[..trailer + 1]
    :unfinished => file[..trailer]
    :bad_padding => file[..file.size - 1]
    else => file
  }
}
