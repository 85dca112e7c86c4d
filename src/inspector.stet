// Carries out a DVI file's commands, and says what each of them puts where.
import ./commands { Advance, Command, Page, Postamble, Preamble, Rule, Trailer }
import ./damage { Damage, Problem }
import ./fonts { Font, Fonts }
import ./missing_widths { MissingWidths }
import ./page_choice { PageChoice }
import ./pen { Pen }
import ./pixels { Extent, Pixels, Resolution, Scale }
import ./spec/linking
import ./spec/opcodes
import ./spec/stretches
import ./spec/typesetting { Entry, Machine, Item, Point }
import ./structure
import ./transcript { Transcript }
import ./widths { MissingWidth, Widths }
import ./zeros { Zeros }

// Something for the report to list.
pub type Finding =
  | preamble(Preamble)
  | font(Font)
  | page(number: Int, Page)
  | character(Place, font: Font, code: i32)
  | rule(Place, Rule, PixelSize?)  // A rule has no size in pixels if it's invisible.
  | special(Place, [u8])
  | postamble(Postamble)
  | trailer(Trailer)

// A point on the page, in file units and in pixels.
pub data Place { h: i32, v: i32, hh: Pixels, vv: Pixels }

pub data PixelSize { width: Extent, height: Extent }

// Something to tell the user about a command.
pub type Notice =
  | finding(Finding)
  | missing_width(MissingWidth)
  | zeros(start: Size)  // This command makes a stretch of zeros long enough to warn of.

// No damage was found, but the table lacks a width, so only a part of the file was listed.
pub data IncompleteTable {}

// Passes each notice and its offset to `tell`, in order, until the file ends or is found damaged.
// The findings stop at the first missing width, but the check goes on, and passes on each missing
// width once. A page that isn't chosen is checked too, but needs no widths, and only its fonts
// and its stretches of zeros are passed on. Returns the number of pages, chosen or not.
pub fn inspect<E>(
  file: [u8],
  table: Widths,
  resolution: Resolution,
  choice: PageChoice,
  tell: fn(Size, Notice) fails E,
) -> Size fails E | Damage | IncompleteTable {
  claim if succeeds { linking.is_linked(file) }

  var transcript = Transcript()
  list_findings(file, table, resolution, choice, edit transcript, tell)
}

// This is `inspect` with a transcript, so that its claims can say what has been listed.
fn list_findings<E>(
  file: [u8],
  table: Widths,
  resolution: Resolution,
  choice: PageChoice,
  edit transcript: Transcript,
  tell: fn(Size, Notice) fails E,
) -> Size fails E | Damage | IncompleteTable {
  proved require transcript.entries.is_empty() and transcript.zeros.is_empty()
  claim if succeeds { linking.is_linked(file) }
  claim if fails Damage { problem: :wrong_pointer(_, _, _), .. } { not linking.is_linked(file) }
  claim if fails Damage(damage) { 0 <= damage.offset <= file.size }

  // All that's listed is right and in order, even if damage is found later, and nothing is left
  // out.
  claim transcript.entries.is_prefix_of(typesetting.listing(file, table, resolution, choice))
  claim if succeeds or fails IncompleteTable {} {
    transcript.entries == typesetting.listing(file, table, resolution, choice)
  }

  // Damage hides nothing that comes before it.
  claim if fails Damage(damage) {
    every index, entry in typesetting.listing(file, table, resolution, choice) {
      index < transcript.entries.size or entry.offset >= damage.offset
    }
  }

  // The file is only called sound if no width is missing, and the table only blamed if one is.
  claim if succeeds { not transcript.names_a_width() }
  claim if fails IncompleteTable {} { transcript.names_a_width() }

  // Each stretch of zeros is told of once, whatever the table and the choice, and nothing else is.
  // Damage hides none that's long enough before it, and none is told of from beyond it.
  claim transcript.zeros.is_prefix_of(stretches.starts(file))
  claim if succeeds or fails IncompleteTable {} { transcript.zeros == stretches.starts(file) }
  claim if fails Damage(damage) {
    every index, start in stretches.starts(file) {
      if index < transcript.zeros.size {
        stretches.completed_at(start) <= damage.offset
      } else {
        stretches.completed_at(start) >= damage.offset
      }
    }
  }

  var inspector = Inspector(file, resolution, choice), watch = Zeros()
  spec whole = typesetting.listing(file, table, resolution, choice)
  spec var next = 0  // where the walk's next command starts
  page_count = structure.walk(file, (offset, command) => {
    invariant transcript.entries + inspector.yet_to_list(file, next, table) == whole
    invariant inspector.is_listing() == not transcript.names_a_width()
    invariant stretches.are_zeros(file, next - watch.count, next)
    invariant transcript.zeros + watch.yet_to_find(file, next) == stretches.starts(file)
    invariant every start in transcript.zeros { stretches.completed_at(start) < next }

    prove offset == next
    prove offset < file.size and command == opcodes.command_at(file, offset)
    spec next = opcodes.next_command(file, offset)
    if watch.advance(file, offset) is some(start) {
      transcript.pass_on(offset, :zeros(start), tell)
    }

    if inspector.step(file, offset, command, table) is some(notice) {
      transcript.pass_on(offset, notice, tell)
    }
  })

  if not inspector.is_listing() { fail IncompleteTable {} }
  page_count
}

type Inspector {
  scale: Scale,
  choice: PageChoice,
  fonts: Fonts = Fonts(),
  pen: Pen = Pen(),
  font: Font? = none,  // the one that's selected, which a push doesn't save
  page_number: Int = 0,
  is_chosen: Bool = true,  // whether the latest page is
  max_depth: u16 = 0,      // The postamble has 16 bits for this.
  missing_widths: MissingWidths = MissingWidths(),
}

fn Inspector.new(file: [u8], resolution: Resolution, choice: PageChoice) -> Inspector fails Damage {
  claim if succeeds {
    every table: Widths {
      result.yet_to_list(file, 0, table) == typesetting.listing(file, table, resolution, choice)
    }
  }

  (preamble, _) = structure.read_preamble(file)
  Inspector { scale: Scale(preamble.units, resolution), choice }
}

fn Inspector.is_listing(self) -> Bool { @missing_widths.is_empty() }

// On a page that isn't chosen, and from the first missing width on, the pen doesn't move, and only
// its depth means anything.
fn Inspector.is_placing(self) -> Bool { @is_chosen and @is_listing() }

// Runs the command at `offset`, and places any damage there. Only the claims read `file`. This,
// `commands.decode` and `Transcript.pass_on` are inline, since the walk is slower if it calls them.
inline fn Inspector.step(
  edit self,
  file: [u8],
  offset: Size,
  command: Command,
  table: Widths,
) -> Notice? {
  claim if succeeds and offset < file.size and command == opcodes.command_at(file, offset) {
    pending = (old self).yet_to_list(file, offset, table)
    later = @yet_to_list(file, opcodes.next_command(file, offset), table)
    if result is some(notice) {
      notice.as_item() is some(item) and pending == [Entry { offset, item }] + later
    } else {
      pending == later
    }
  }

  claim if fails Damage(damage) {
    damage.offset == offset and damage.problem is not :wrong_pointer(_, _, _)
  }

  claim if succeeds {
    @is_listing() == ((old self).is_listing() and result is not some(:missing_width(_)))
  }

  claim terminates

  finding = @run(command, table) catch e {
    match e {
      Problem(problem) => fail Damage { offset, problem }
      MissingWidth(missing) => return if @missing_widths.add(missing) {
        :missing_width(missing)
      } else {
        none
      }
    }
  }

  if @is_listing() { :finding(try finding) } else { none }
}

fn Inspector.run(edit self, command: Command, table: Widths) -> Finding? {
  claim if succeeds {
    identical(@machine(), (old self).machine().after(command, table, @scale))
  }

  claim if succeeds and @is_listing() {
    item = (old self).machine().item(command, @scale)
    if result is some(finding) { item == finding.as_item() } else { item is none }
  }

  claim if command is not :postamble(_) | :trailer(_) {
    (fails Problem(_)) == not (old self).machine().can_run(command, table, @scale)
  }

  spec lacked = (old self).machine().lacked_width(command, table)
  claim (fails MissingWidth { .. }) == (lacked is not none)
  claim if fails MissingWidth(missing) { lacked == missing and identical(self, old self) }

  claim @scale == old @scale

  match command {
    :rule(_, _) | :special(_) | :right(_) | :down(_) if not @is_placing() => {}
    :character(code, advance) => return @typeset_character(code, advance, table)
    :rule(rule, advance) => return @typeset_rule(rule, advance)
    :right(distance) => @pen.position.move_right(distance, @font?.size else 0, @scale)
    :down(distance) => @pen.position.move_down(distance)
    :push => {
      @pen.push()
      depth = u16.of(@pen.depth()) else fail Problem.stack_too_deep
      @max_depth = max(@max_depth, depth)
    }
    :pop => @pen.pop()
    :select_font(number) => @font = @fonts.get(number)
    :special(bytes) => return :special(@place(), bytes)
    :nop => {}
    :define_font(definition) => return :font(@fonts.define(definition))
    :begin_page(page) => {
      @pen = Pen()
      @font = none
      @page_number += 1
      @is_chosen = @choice.includes(@page_number, page)
      if @is_chosen { return :page(@page_number, page) }
    }
    :end_page => if @pen.depth() > 0 { fail Problem.push_without_pop(@pen.depth()) }
    :preamble(preamble) => return :preamble(preamble)
    :postamble(postamble) => {
      if postamble.max_depth < @max_depth {
        fail Problem.depth_understated(postamble.max_depth, @max_depth)
      }

      @fonts.begin_postamble()
      return :postamble(postamble)
    }
    :trailer(trailer) => {
      @fonts.end_postamble()
      return :trailer(trailer)
    }
  }

  none
}

fn Inspector.typeset_character(edit self, code: i32, advance: Advance, table: Widths) -> Finding? {
  font = @font else fail Problem.no_font_selected
  if not @is_chosen { return none }
  place = @place()
  if advance == :set {
    width = table.get(font.name, code) else fail MissingWidth { font_name: font.name, code }
    if @is_placing() {
      @pen.position.pass_character(widths.in_file_units(width, font.size), @scale)
    }
  }

  :character(place, font, code)
}

fn Inspector.typeset_rule(edit self, rule: Rule, advance: Advance) -> Finding {
  place = @place()
  if advance == :set { @pen.position.pass_rule(rule.width, @scale) }
  if rule.width <= 0 or rule.height <= 0 { return :rule(place, rule, none) }
  size = PixelSize { width: @scale.round_up(rule.width), height: @scale.round_up(rule.height) }
  :rule(place, rule, size)
}

fn Inspector.place(self) -> Place {
  position = @pen.position
  Place { h: position.h, v: position.v, hh: position.hh, vv: @scale.round(position.v) }
}

// The inspector's state, in the terms that the claims use.
spec fn Inspector.machine(self) -> Machine {
  opaque

  Machine {
    choice: @choice,
    now: @pen.position.registers(),
    stack: @pen.stack(),
    font: @font,
    fonts: @fonts.defined(),
    page_number: @page_number,
    is_chosen: @is_chosen,
    named: @missing_widths.found,
  }
}

// What the commands from `at` on would list, starting in this state.
spec fn Inspector.yet_to_list(self, file: [u8], at: Int, table: Widths) -> [Entry] {
  opaque

  claim if at == file.size { result.is_empty() }
  claim every entry in result { entry.offset >= at }

  @machine().listing_from(file, at, table, @scale)
}

// A notice in those terms, or none if it's no part of the listing.
pub spec fn Notice.as_item(self) -> Item? {
  match self {
    :finding(finding) => finding.as_item()
    :missing_width(missing) => :missing_width(missing)
    :zeros(_) => none
  }
}

spec fn Finding.as_item(self) -> Item {
  match self {
    :preamble(preamble) => :preamble(preamble)
    :font(font) => :font(font)
    :page(number, page) => :page(number, page)
    :character(place, font, code) => :character(point(place), font, code)
    :rule(place, rule, some(size)) => :rule(point(place), rule, size.width, size.height)
    :rule(place, rule, none) => :invisible_rule(point(place), rule)
    :special(place, bytes) => :special(point(place), bytes)
    :postamble(postamble) => :postamble(postamble)
    :trailer(trailer) => :trailer(trailer)
  }
}

spec fn point(place: Place) -> Point {
  Point { h: place.h, v: place.v, hh: place.hh, vv: place.vv }
}
