// The ways in which a DVI file can be wrong, and how each is explained to the user.
import ./spec/ascii

// `offset` is where the command at fault starts, counted in bytes from 0.
pub data Damage { offset: Int, problem: Problem }

pub type Problem =
  | cut_short
  | undefined_opcode(u8)
  | no_preamble
  | wrong_version(u8)
  | units_not_positive
  | misplaced(opcode: u8, Section)
  | unfinished(Section)
  | wrong_pointer(Pointer, found: Int, expected: Int)
  | units_differ
  | wrong_page_count(found: Int, expected: Int)
  | bad_padding
  | position_overflow
  | pop_without_push
  | push_without_pop(count: Int)
  | stack_too_deep
  | depth_understated(found: Int, needed: Int)
  | no_font_selected
  | bad_font_size(i32)
  | font_redefined(i32)
  | font_undefined(i32)
  | font_not_in_postamble(i32)

pub table Section | place: Str             | ending: Str {
  between_pages   | "between pages"        | "a postamble"
  page            | "inside a page"        | "the end of the page"
  postamble       | "inside the postamble" | "a trailer"
}

pub table Pointer | owner: Str      | target: Str {
  previous_page   | "this page"     | "the previous page"
  last_page       | "the postamble" | "the last page"
  postamble       | "the trailer"   | "the postamble"
}

// What a backpointer holds when there's no page for it to point to.
pub const no_page = -1

Damage is Shown {
  fn text(self) -> Text {
    claim ascii.is_plain(result.bytes)

    "damaged at byte {@offset}: {explain(@problem)}"
  }
}

fn explain(problem: Problem) -> Text {
  match problem {
    :cut_short => "the file ends before this command is complete"
    :undefined_opcode(opcode) => "opcode {opcode} isn't a DVI version 2 command"
    :no_preamble => "this isn't a DVI file, since it doesn't begin with a preamble"
    :wrong_version(version) => "the version is {version}, and only version 2 can be read"
    :units_not_positive => "the numerator, denominator and magnification must all be positive"
    :misplaced(opcode, section) => "opcode {opcode} isn't allowed {section.place}"
    :unfinished(section) => "the file ends without {section.ending}"
    :wrong_pointer(pointer, found, expected) => explain_pointer(pointer, found, expected)
    :units_differ => "the postamble's units or magnification differ from the preamble's"
    :wrong_page_count(found, expected) =>
      "the postamble's page count is {found}, but the file has {expected}"
    :bad_padding => "the trailer must be followed by four or more bytes of 223, and nothing else"
    :position_overflow => "this moves to a position that doesn't fit in 32 bits"
    :pop_without_push => "this pop has no push to match it"
    :push_without_pop(count) => "the page ends with {count.with_noun("push", "pushes")} not popped"
    :stack_too_deep => "this push makes the stack deeper than a postamble can declare"
    :depth_understated(found, needed) =>
      "the postamble's stack depth is {found}, but the pages need {needed}"
    :no_font_selected => "this character comes before the page has selected a font"
    :bad_font_size(font) => "font {font}'s size and design size must be from 1 to 2^27 - 1"
    :font_redefined(font) => "this definition of font {font} differs from the earlier one"
    :font_undefined(font) => "font {font} is selected before it's defined"
    :font_not_in_postamble(font) => "the postamble doesn't define font {font}"
  }
}

fn explain_pointer(pointer: Pointer, found: Int, expected: Int) -> Text {
  truth = if expected == no_page {
    "no page comes before it, so it should be {no_page}"
  } else {
    "{pointer.target} starts at byte {expected}"
  }

  "{pointer.owner}'s backpointer is {found}, but {truth}"
}
