// What a user relies on when the table isn't complete. These are about `typesetting.listing`, which
// is what the inspector is proved to pass on.
import ../page_choice { PageChoice }
import ../pixels { Resolution, Scale }
import ../widths { MissingWidth, Widths }
import ./opcodes
import ./typesetting { Entry, Machine }

// No width is named that the table has.
pub proof fn named_widths_are_missing(
  file: [u8],
  table: Widths,
  resolution: Resolution,
  choice: PageChoice,
) {
  claim lacks_those_named(table, typesetting.listing(file, table, resolution, choice))

  if typesetting.scale_of(file, resolution) is some(scale) {
    missing_from(typesetting.start(choice), file, 0, table, scale)
  }
}

spec fn lacks_those_named(table: Widths, entries: [Entry]) -> Bool {
  every entry in entries {
    if entry.item is :missing_width(missing) { not has_width(table, missing) }
  }
}

proof fn missing_from(machine: Machine, file: [u8], at: Int, table: Widths, scale: Scale) {
  decreases max(file.size - at, 0)
  claim lacks_those_named(table, machine.listing_from(file, at, table, scale))

  if 0 <= at < file.size {
    spec next = machine.after(opcodes.command_at(file, at), table, scale)
    missing_from(next, file, opcodes.next_command(file, at), table, scale)
  }
}

// Nothing is listed after a missing width, and no width is named twice.
pub proof fn only_other_widths_follow(
  file: [u8],
  table: Widths,
  resolution: Resolution,
  choice: PageChoice,
) {
  claim has_only_others_after_a_width(typesetting.listing(file, table, resolution, choice))

  if typesetting.scale_of(file, resolution) is some(scale) {
    only_others_from(typesetting.start(choice), file, 0, table, scale)
  }
}

spec fn has_only_others_after_a_width(entries: [Entry]) -> Bool {
  every first in 0..entries.size {
    every later in first + 1..entries.size {
      if entries[first].item is :missing_width(missing) {
        entries[later].item is :missing_width(other) and other != missing
      }
    }
  }
}

proof fn only_others_from(machine: Machine, file: [u8], at: Int, table: Widths, scale: Scale) {
  decreases max(file.size - at, 0)

  spec entries = machine.listing_from(file, at, table, scale)
  claim has_only_others_after_a_width(entries)
  claim if not machine.is_listing() {
    every entry in entries {
      entry.item is :missing_width(other) and not machine.named.has(other)
    }
  }

  if 0 <= at < file.size {
    spec next = machine.after(opcodes.command_at(file, at), table, scale)
    only_others_from(next, file, opcodes.next_command(file, at), table, scale)
  }
}

// Once the widths that are named before byte `end` have been added, none is named before it.
pub proof fn named_widths_are_enough(
  file: [u8],
  table: Widths,
  filled: Widths,
  resolution: Resolution,
  choice: PageChoice,
  end: Int,
) {
  require has_all_of(filled, table)
  require has_those_named(filled, typesetting.listing(file, table, resolution, choice), end)
  claim names_none(typesetting.listing(file, filled, resolution, choice), end)

  if typesetting.scale_of(file, resolution) is some(scale) {
    enough_from(
      typesetting.start(choice),
      typesetting.start(choice),
      file,
      0,
      table,
      filled,
      scale,
      end,
    )
  }
}

spec fn has_width(table: Widths, character: MissingWidth) -> Bool {
  table.get(character.font_name, character.code) is not none
}

spec fn has_all_of(filled: Widths, table: Widths) -> Bool {
  every character: MissingWidth {
    if has_width(table, character) { has_width(filled, character) }
  }
}

spec fn has_those_named(table: Widths, entries: [Entry], end: Int) -> Bool {
  every entry in entries {
    if entry.offset < end and entry.item is :missing_width(missing) { has_width(table, missing) }
  }
}

spec fn names_none(entries: [Entry], end: Int) -> Bool {
  every entry in entries { entry.offset >= end or entry.item is not :missing_width(_) }
}

// The two runs may differ in their positions, but never in their fonts or their pages.
proof fn enough_from(
  first: Machine,
  second: Machine,
  file: [u8],
  at: Int,
  table: Widths,
  filled: Widths,
  scale: Scale,
  end: Int,
) {
  require first.font == second.font and identical(first.fonts, second.fonts)
  require first.choice == second.choice and first.page_number == second.page_number
  require first.is_chosen == second.is_chosen
  require has_all_of(filled, table)
  require every missing in first.named { has_width(filled, missing) }
  require has_those_named(filled, first.listing_from(file, at, table, scale), end)
  decreases max(file.size - at, 0)
  claim names_none(second.listing_from(file, at, filled, scale), end)

  if 0 <= at < min(file.size, end) {
    spec command = opcodes.command_at(file, at)
    enough_from(
      first.after(command, table, scale),
      second.after(command, filled, scale),
      file,
      opcodes.next_command(file, at),
      table,
      filled,
      scale,
      end,
    )
  }
}
