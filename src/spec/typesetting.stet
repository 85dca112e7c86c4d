// What a file's commands put on its pages. This is written from the format's definition and the
// README's "Pixels", for the claims to use. Damage only cuts a listing short, so what follows it
// here means nothing.
import ../commands { Command, Distance, Page, Postamble, Preamble, Rule, Trailer }
import ../fonts { Font }
import ../page_choice { PageChoice }
import ../pixels { Resolution, Scale }
import ../widths { MissingWidth, Widths }
import ./opcodes

// All that a push saves.
pub spec data Registers { h: Int, v: Int, hh: Int, w: Int, x: Int, y: Int, z: Int }

// The state between two commands. `font` is the one that's selected, and `fonts` those defined.
// `named` has the widths that have been missing so far, and `is_chosen` is about the latest page.
pub spec data Machine {
  choice: PageChoice,
  now: Registers,
  stack: List<Registers>,
  font: Font?,
  fonts: SpecMap<i32, Font>,
  page_number: Int,
  is_chosen: Bool,
  named: List<MissingWidth>,
}

pub spec data Point { h: Int, v: Int, hh: Int, vv: Int }

// What one line of the report, or one message on a missing width, is about.
pub spec type Item =
  | preamble(Preamble)
  | font(Font)
  | page(number: Int, Page)
  | character(Point, Font, code: i32)
  | rule(Point, Rule, pixel_width: Int, pixel_height: Int)
  | invisible_rule(Point, Rule)
  | special(Point, [u8])
  | postamble(Postamble)
  | trailer(Trailer)
  | missing_width(MissingWidth)

pub spec data Entry { offset: Int, item: Item }

// All that there is to list with these pages chosen, in order, found by stepping through the bytes
// from the first.
pub spec fn listing(
  file: [u8],
  table: Widths,
  resolution: Resolution,
  choice: PageChoice,
) -> [Entry] {
  opaque

  scale = scale_of(file, resolution) else return []
  start(choice).listing_from(file, 0, table, scale)
}

// The scale that the preamble's units give.
pub spec fn scale_of(file: [u8], resolution: Resolution) -> Scale? {
  opaque

  units = opcodes.units_at(file, 2)
  if units.are_positive() { Scale(units, resolution) } else { none }
}

pub spec fn start(choice: PageChoice) -> Machine {
  Machine {
    choice,
    now: origin(),
    stack: [],
    font: none,
    fonts: SpecMap(),
    page_number: 0,
    is_chosen: true,
    named: [],
  }
}

pub spec fn Machine.listing_from(
  self,
  file: [u8],
  at: Int,
  table: Widths,
  scale: Scale,
) -> [Entry] {
  decreases max(file.size - at, 0)
  claim every entry in result { entry.offset >= at }

  if at < 0 or at >= file.size { return [] }
  command = opcodes.command_at(file, at)
  next = opcodes.next_command(file, at)
  @entries(command, at, table, scale)
    + @after(command, table, scale).listing_from(file, next, table, scale)
}

// A missing width is named where it's first needed, and nothing else is listed after one.
pub spec fn Machine.entries(
  self,
  command: Command,
  offset: Int,
  table: Widths,
  scale: Scale,
) -> [Entry] {
  if @lacked_width(command, table) is some(missing) {
    return if @named.has(missing) { [] } else { [Entry { offset, item: :missing_width(missing) }] }
  }

  if not @is_listing() { return [] }
  if @item(command, scale) is some(item) { [Entry { offset, item }] } else { [] }
}

// What one command lists. A mark lands where the position is before the command moves it.
pub spec fn Machine.item(self, command: Command, scale: Scale) -> Item? {
  opaque

  here = Point { h: @now.h, v: @now.v, hh: @now.hh, vv: scale.nearest(@now.v) }
  match command {
    :preamble(preamble) => :preamble(preamble)
    :define_font(definition) if fonts.described_by(definition) is some(font) => :font(font)
    :begin_page(page) if chooses(@choice, @page_number + 1, page) => :page(@page_number + 1, page)
    :character(_, _) | :rule(_, _) | :special(_) if not @is_chosen => none
    :character(code, _) if @font is some(font) => :character(here, font, code)
    :rule(rule, _) if rule.width > 0 and rule.height > 0 =>
      :rule(here, rule, scale.covering(rule.width), scale.covering(rule.height))
    :rule(rule, _) => :invisible_rule(here, rule)
    :special(bytes) => :special(here, bytes)
    :postamble(postamble) => :postamble(postamble)
    :trailer(trailer) => :trailer(trailer)
    else => none
  }
}

// The state after one command.
pub spec fn Machine.after(self, command: Command, table: Widths, scale: Scale) -> Machine {
  opaque

  var next = self
  if @lacked_width(command, table) is some(missing) and not @named.has(missing) {
    next.named = @named + [missing]
  }

  match command {
    :character(_, _) | :rule(_, _) | :right(_) | :down(_) if not @is_placing() => {}
    :character(code, :set) => if @font is some(font)
        and table.get(font.name, code) is some(fraction) {
      width = widths.as_tex_scales(fraction, font.size, 16)
      next.now.h += width
      next.now.hh += scale.nearest(width)
    }
    :rule(rule, :set) => {
      next.now.h += rule.width
      next.now.hh += scale.covering(rule.width)
    }
    :right(distance) => {
      length = @now.length_of(distance)
      thin_space = if @font is some(font) { font.size / 6 } else { 0 }
      next.now = @now.storing(distance)
      next.now.h += length
      next.now.hh = if -4 * thin_space < length < thin_space {
        @now.hh + scale.nearest(length)
      } else {
        scale.nearest(@now.h + length)
      }
    }
    :down(distance) => {
      next.now = @now.storing(distance)
      next.now.v += @now.length_of(distance)
    }
    :push => next.stack = @stack + [@now]
    :pop => if @stack.last() is some(saved) {
      next.now = saved
      next.stack = @stack[..@stack.size - 1]
    }
    :select_font(number) => next.font = @fonts.get(number)
    :define_font(definition) => if not @fonts.has(definition.number)
        and fonts.described_by(definition) is some(font) {
      next.fonts = @fonts.with_entry(definition.number, font)
    }
    :begin_page(page) => {
      next = Machine { ..self, now: origin(), stack: [], font: none, page_number: @page_number + 1 }
      next.is_chosen = chooses(@choice, next.page_number, page)
    }
    else => {}
  }

  next
}

// Whether a command is sound in this state. This leaves out the checks on the file's frame and on
// the postamble.
pub spec fn Machine.can_run(self, command: Command, table: Widths, scale: Scale) -> Bool {
  next = @after(command, table, scale)
  match command {
    :character(_, _) => @font is not none and (not next.is_placing() or fits(next.now.h))
    :rule(_, _) | :right(_) => not next.is_placing() or fits(next.now.h)
    :down(_) => not next.is_placing() or fits(next.now.v)
    :push => next.stack.size <= 65_535
    :pop => not @stack.is_empty()
    :end_page => @stack.is_empty()
    :select_font(number) => @fonts.has(number)
    :define_font(definition) =>
      fonts.described_by(definition) is some(font) and next.fonts.get(definition.number) == font
    else => true
  }
}

// Whether the page at this place in the file passes `--pages` and `--counts`.
pub spec fn chooses(choice: PageChoice, number: Int, page: Page) -> Bool {
  opaque

  passes_ranges = if choice.ranges is some(ranges) {
    any range in ranges {
      range.first <= number and not (range.last is some(last) and last < number)
    }
  } else {
    true
  }

  passes_counts = if choice.counts is some(pattern) {
    every index in 0..10 {
      pattern[index] is none or pattern[index] == page.counts[index]
    }
  } else {
    true
  }

  passes_ranges and passes_counts
}

pub spec fn Machine.is_listing(self) -> Bool { @named.is_empty() }

// No position is known on a page that isn't chosen, or once a width has been missing.
pub spec fn Machine.is_placing(self) -> Bool { @is_chosen and @is_listing() }

// The width that a command needs and the table doesn't have.
pub spec fn Machine.lacked_width(self, command: Command, table: Widths) -> MissingWidth? {
  :character(code, :set) = command else return none
  if not @is_chosen { return none }
  font = try @font
  if table.get(font.name, code) is none {
    MissingWidth { font_name: font.name, code }
  } else {
    none
  }
}

pub spec fn fits(coordinate: Int) -> Bool { -(1 << 31) <= coordinate < 1 << 31 }

spec fn origin() -> Registers { Registers { h: 0, v: 0, hh: 0, w: 0, x: 0, y: 0, z: 0 } }

spec fn Registers.length_of(self, distance: Distance) -> Int {
  match distance {
    :given(length) | :store(_, length) => length
    :reuse(:w) => @w
    :reuse(:x) => @x
    :reuse(:y) => @y
    :reuse(:z) => @z
  }
}

spec fn Registers.storing(self, distance: Distance) -> Registers {
  match distance {
    :store(:w, length) => Registers { ..self, w: length }
    :store(:x, length) => Registers { ..self, x: length }
    :store(:y, length) => Registers { ..self, y: length }
    :store(:z, length) => Registers { ..self, z: length }
    :given(_) | :reuse(_) => self
  }
}

// A pop goes back to just where its push was, whatever the page does between the two.
pub proof fn pop_undoes_push(machine: Machine, between: [Command], table: Widths, scale: Scale) {
  require stays_inside_push(between) and depth_after(between) == 0

  spec pushed = machine.after(:push, table, scale)
  spec popped = pushed.after_all(between, table, scale).after(:pop, table, scale)
  claim popped.now == machine.now and popped.stack == machine.stack

  keeps_stack(pushed, between, table, scale)
}

proof fn keeps_stack(machine: Machine, commands: [Command], table: Widths, scale: Scale) {
  require stays_inside_push(commands)

  spec stack = machine.after_all(commands, table, scale).stack
  claim stack.size == machine.stack.size + depth_after(commands)
    and machine.stack.is_prefix_of(stack)

  if commands.size > 0 {
    keeps_stack(machine, commands[..commands.size - 1], table, scale)
  }
}

pub spec fn Machine.after_all(self, commands: [Command], table: Widths, scale: Scale) -> Machine {
  last = commands.last() else return self
  @after_all(commands[..commands.size - 1], table, scale).after(last, table, scale)
}

// The commands stay on one page, and pop only what they have pushed.
spec fn stays_inside_push(commands: [Command]) -> Bool {
  last = commands.last() else return true
  stays_inside_push(commands[..commands.size - 1])
    and last is not :begin_page(_)
    and depth_after(commands) >= 0
}

spec fn depth_after(commands: [Command]) -> Int {
  commands.count(command => command is :push) - commands.count(command => command is :pop)
}
