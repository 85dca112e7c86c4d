// Reads a DVI file from front to back, and checks its frame: the order of its sections, and the
// pointers and totals that tie them together.
//
//   preamble
//   pages, with font definitions inside or between them
//   postamble, which points to the last page, and then the font definitions again
//   trailer, which points to the postamble, and then padding
//
// No pointer is ever followed. Each is compared with the place where its target was really found.
import ./commands { Command, Postamble, Preamble, Trailer, Units }
import ./damage { Damage, Pointer, Section, no_page }
import ./spec/linking { is_linked, is_linked_from }
import ./spec/opcodes

const version = 2
const padding_byte = 223
const min_padding = 4

// The postamble has only 16 bits for its page count, so TeX writes the remainder by this.
const page_count_modulus = 65_536

pub fn check_first_byte(file: [u8]) fails Damage {
  if file.first() != commands.preamble_opcode { fail Damage { offset: 0, problem: :no_preamble } }
}

// Returns the preamble, and the offset of the command after it.
pub fn read_preamble(file: [u8]) -> (Preamble, Size) fails Damage {
  claim if succeeds {
    result.0.units.are_positive() and result.0.units == opcodes.units_at(file, 2)
  }

  claim if succeeds {
    opcodes.command_at(file, 0) is :preamble(written) and result.0 == written
  }

  claim if succeeds { file[0] == 247 and result.1 == linking.command_size(file, 0) }

  check_first_byte(file)
  (:preamble(preamble), next) = commands.decode(file, 0) else never
  check_version(0, preamble.version)
  if not preamble.units.are_positive() { fail Damage { offset: 0, problem: :units_not_positive } }
  (preamble, next)
}

// Passes each command and its offset to `visit`, in order, and stops before the first that breaks
// the frame. Returns the number of pages.
pub fn walk<E>(file: [u8], visit: fn(Size, Command) fails E) -> Size fails E | Damage {
  claim if succeeds { is_linked(file) }

  (preamble, body) = read_preamble(file)
  visit(0, :preamble(preamble))

  var frame = Frame { units: preamble.units }, offset = body
  loop {
    invariant is_linked(file) == is_linked_from(file, offset, frame.last_page, frame.postamble)
    decreases file.size - offset

    if offset == file.size { fail Damage { offset, problem: :unfinished(frame.section) } }
    (command, next) = commands.decode(file, offset)
    if not is_allowed(command, frame.section) {
      fail Damage { offset, problem: :misplaced(file[offset], frame.section) }
    }

    frame.accept(offset, command)
    visit(offset, command)
    if command is :trailer(_) {
      check_padding(offset, file[next..])
      return frame.page_count
    }

    offset = next
  }
}

// The program never calls this. It's `walk` with nothing else to do, so that the tests can try the
// frame alone, and the claims can say that its check ends. They can't say so of `walk`, whose
// `visit` may wait for the report's reader.
fn check_frame(file: [u8]) -> Int fails Damage {
  claim if succeeds { is_linked(file) }
  claim if fails Damage { problem: :wrong_pointer(_, _, _), .. } { not is_linked(file) }
  claim terminates
  claim never panics

  walk(file, (_, _) => {})
}

fn is_allowed(command: Command, section: Section) -> Bool {
  match command {
    :nop | :define_font(_) => true
    :preamble(_) => false
    :begin_page(_) | :postamble(_) => section == :between_pages
    :trailer(_) => section == :postamble
    :character(_, _) | :rule(_, _) | :right(_) | :down(_) => section == :page
    :push | :pop | :select_font(_) | :special(_) | :end_page => section == :page
  }
}

// What has been found so far, which later commands have to agree with.
type Frame {
  units: Units,
  section: Section = :between_pages,
  page_count: Size = 0,
  last_page: Int = no_page,
  postamble: Int = -1,
}

fn Frame.accept(edit self, offset: Size, command: Command) {
  match command {
    :begin_page(page) => {
      check_pointer(offset, :previous_page, page.previous_page, @last_page)
      @section = :page
      @last_page = offset
      @page_count += 1
    }
    :end_page => @section = :between_pages
    :postamble(postamble) => {
      @check_postamble(offset, postamble)
      @section = :postamble
      @postamble = offset
    }
    :trailer(trailer) => @check_trailer(offset, trailer)
    else => {}
  }
}

fn Frame.check_postamble(self, offset: Size, postamble: Postamble) {
  check_pointer(offset, :last_page, postamble.last_page, @last_page)
  if postamble.units != @units { fail Damage { offset, problem: :units_differ } }
  if postamble.page_count != @page_count % page_count_modulus {
    fail Damage { offset, problem: :wrong_page_count(postamble.page_count, @page_count) }
  }
}

fn Frame.check_trailer(self, offset: Size, trailer: Trailer) {
  check_pointer(offset, :postamble, trailer.postamble, @postamble)
  check_version(offset, trailer.version)
}

fn check_pointer(offset: Size, pointer: Pointer, found: Int, expected: Int) {
  if found != expected {
    fail Damage { offset, problem: :wrong_pointer(pointer, found, expected) }
  }
}

fn check_version(offset: Size, found: u8) {
  if found != version { fail Damage { offset, problem: :wrong_version(found) } }
}

fn check_padding(trailer_offset: Size, padding: [u8]) {
  if padding.size < min_padding or padding.any(byte => byte != padding_byte) {
    fail Damage { offset: trailer_offset, problem: :bad_padding }
  }
}
