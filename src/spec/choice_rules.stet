// What a user relies on when choosing pages. These are about `typesetting`, which the inspector is
// proved to follow.
import ../commands { Command }
import ../page_choice { PageChoice }
import ../pixels { Resolution, Scale }
import ../widths { MissingWidth, Widths }
import ./opcodes
import ./typesetting { Entry, Machine }

// Choosing pages only takes the other pages and their marks out of the full listing, even with a
// table that has just the widths that the chosen pages need.
pub proof fn chosen_pages_are_unchanged(
  file: [u8],
  table: Widths,
  smaller: Widths,
  resolution: Resolution,
  choice: PageChoice,
) {
  spec full = typesetting.listing(file, table, resolution, PageChoice {})
  spec narrowed = typesetting.listing(file, smaller, resolution, choice)

  require is_part_of(smaller, table) and lacks_no_width(full)

  claim if lacks_no_width(narrowed) { narrowed == on_chosen_pages(full, choice, true) }

  // No choice needs a width that the full listing doesn't.
  claim if is_part_of(table, smaller) { lacks_no_width(narrowed) }

  if typesetting.scale_of(file, resolution) is some(scale) {
    unchanged_from(
      typesetting.start(PageChoice {}),
      typesetting.start(choice),
      file,
      0,
      table,
      smaller,
      scale,
    )
  }
}

// `is_chosen` is about the page that the entries begin on.
spec fn on_chosen_pages(entries: [Entry], choice: PageChoice, is_chosen: Bool) -> [Entry] {
  entry = entries.first() else return []
  is_now_chosen = if entry.item is :page(number, page) {
    typesetting.chooses(choice, number, page)
  } else {
    is_chosen
  }

  later = on_chosen_pages(entries[1..], choice, is_now_chosen)
  is_kept = is_now_chosen or entry.item is :preamble(_) | :font(_) | :postamble(_) | :trailer(_)
  if is_kept { [entry] + later } else { later }
}

spec fn is_part_of(smaller: Widths, table: Widths) -> Bool {
  every character: MissingWidth {
    width = smaller.get(character.font_name, character.code)
    width is none or width == table.get(character.font_name, character.code)
  }
}

spec fn lacks_no_width(entries: [Entry]) -> Bool {
  every entry in entries { entry.item is not :missing_width(_) }
}

// A page starts at the origin, so the two runs agree again at each one that's chosen.
proof fn unchanged_from(
  whole: Machine,
  part: Machine,
  file: [u8],
  at: Int,
  table: Widths,
  smaller: Widths,
  scale: Scale,
) {
  spec full = whole.listing_from(file, at, table, scale)
  spec narrowed = part.listing_from(file, at, smaller, scale)

  require whole.choice == PageChoice {} and whole.is_placing() and part.is_listing()
  require whole.font == part.font and identical(whole.fonts, part.fonts)
  require whole.page_number == part.page_number
  require if part.is_chosen { whole.now == part.now and whole.stack == part.stack }
  require is_part_of(smaller, table) and lacks_no_width(full)
  decreases max(file.size - at, 0)

  claim if lacks_no_width(narrowed) {
    narrowed == on_chosen_pages(full, part.choice, part.is_chosen)
  }

  claim if is_part_of(table, smaller) { lacks_no_width(narrowed) }

  spec command = opcodes.command_at(file, at)
  if 0 <= at < file.size and part.lacked_width(command, smaller) is none {
    unchanged_from(
      whole.after(command, table, scale),
      part.after(command, smaller, scale),
      file,
      opcodes.next_command(file, at),
      table,
      smaller,
      scale,
    )
  }
}

// After the same commands, two runs refuse the same next one, whatever their choices and tables,
// unless it takes one of them out of the 32-bit range.
pub proof fn same_commands_are_refused(
  earlier: [Command],
  command: Command,
  choices: [PageChoice; 2],
  tables: [Widths; 2],
  scale: Scale,
) {
  spec first = typesetting.start(choices[0]).after_all(earlier, tables[0], scale)
  spec second = typesetting.start(choices[1]).after_all(earlier, tables[1], scale)
  claim if is_in_range(first.after(command, tables[0], scale))
      and is_in_range(second.after(command, tables[1], scale)) {
    first.can_run(command, tables[0], scale) == second.can_run(command, tables[1], scale)
  }

  same_fonts_and_depth(earlier, choices, tables, scale)
}

spec fn is_in_range(machine: Machine) -> Bool {
  typesetting.fits(machine.now.h) and typesetting.fits(machine.now.v)
}

proof fn same_fonts_and_depth(
  commands: [Command],
  choices: [PageChoice; 2],
  tables: [Widths; 2],
  scale: Scale,
) {
  spec first = typesetting.start(choices[0]).after_all(commands, tables[0], scale)
  spec second = typesetting.start(choices[1]).after_all(commands, tables[1], scale)
  claim first.font == second.font and identical(first.fonts, second.fonts)
  claim first.stack.size == second.stack.size

  if commands.size > 0 {
    same_fonts_and_depth(commands[..commands.size - 1], choices, tables, scale)
  }
}
