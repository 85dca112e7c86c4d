import ./damage { Problem }
import ./testing/sample_files { dvi, hex, number, patched }

// The pages start at 15 and 62, the postamble at 108 and the trailer at 137. There are 147 bytes.
fn two_pages() -> List<u8> { dvi([hex("41"), hex("")]) }

fn expect_damage(file: [u8], offset: Int, problem: Problem) {
  expect check_frame(file) fails Damage(found) and found == Damage { offset, problem }
}

test "every command is visited in order" {
  var offsets = List<Int>()
  expect walk(two_pages(), (offset, _) => offsets.push(offset)) == 2
  expect offsets == [0, 15, 60, 61, 62, 107, 108, 137]
}

test "a file may have no pages, or more than the postamble can count" {
  count = each(0, 1, 65_537)
  expect check_frame(dvi(List.filled(count, hex("")))) == count
}

test "a wrong backpointer is reported with the place where its target really starts" {
  found = each(-2, 0, 14, 16, 61, 63, 107, 109, 2_147_483_647)
  wrong = number(found)
  expect_damage(patched(two_pages(), 56, wrong), 15, :wrong_pointer(:previous_page, found, -1))
  expect_damage(patched(two_pages(), 103, wrong), 62, :wrong_pointer(:previous_page, found, 15))
  expect_damage(patched(two_pages(), 109, wrong), 108, :wrong_pointer(:last_page, found, 62))
  expect_damage(patched(two_pages(), 138, wrong), 137, :wrong_pointer(:postamble, found, 108))
}

test "a backpointer can't skip a page, or point to its own" {
  file = two_pages()
  expect_damage(patched(file, 103, number(-1)), 62, :wrong_pointer(:previous_page, -1, 15))
  expect_damage(patched(file, 103, number(62)), 62, :wrong_pointer(:previous_page, 62, 15))
  expect_damage(patched(file, 109, number(15)), 108, :wrong_pointer(:last_page, 15, 62))
}

test "bytes in a special that look like a page aren't one" {
  file = dvi([hex("ef 2e 8b {"00".repeat(40)} 0000000f 8c")])
  expect check_frame(file) == 1
  expect_damage(patched(file, 110, number(62)), 109, :wrong_pointer(:last_page, 62, 15))
}

test "the preamble is checked" {
  expect_damage([], 0, :no_preamble)
  expect_damage("%PDF-1.7", 0, :no_preamble)
  expect_damage(patched(two_pages(), 1, [3]), 0, :wrong_version(3))
  expect_damage(patched(two_pages(), each(2, 6, 10), number(each(0, -1))), 0, :units_not_positive)
}

test "the postamble and the trailer are checked" {
  file = two_pages()
  expect_damage(patched(file, each(113, 117, 121), number(7)), 108, :units_differ)
  expect_damage(patched(file, 135, number(3, 2)), 108, :wrong_page_count(3, 2))
  expect_damage(patched(file, 142, [3]), 137, :wrong_version(3))
  expect_damage(file[..146], 137, :bad_padding)
  expect_damage(file + hex("00"), 137, :bad_padding)
  expect check_frame(file + hex("dfdfdf")) == 2
}

test "the postamble's page count can be neither too low nor too high" {
  count = each(0, 1, 3, 258, 65_535)
  expect_damage(patched(two_pages(), 135, number(count, 2)), 108, :wrong_page_count(count, 2))
}

test "a command in the wrong section is refused" {
  file = two_pages()
  expect_damage(patched(file, 61, hex("8a")), 62, :misplaced(139, :page))
  expect_damage(patched(file, 107, hex("8a")), 108, :misplaced(248, :page))
  expect_damage(patched(file, 60, hex("8c")), 61, :misplaced(140, :between_pages))
  expect_damage(patched(file, 62, hex("41")), 62, :misplaced(65, :between_pages))
  expect_damage(patched(file, 62, file[..15]), 62, :misplaced(247, :between_pages))
  expect_damage(patched(file, 108, hex("f9")), 108, :misplaced(249, :between_pages))
  expect_damage(patched(file, 137, hex("8d")), 137, :misplaced(141, :postamble))
}

test "each opcode is allowed in just the sections that the format says" {
  // A nop and a font definition may stand anywhere.
  (offset, section) =
    each((62, Section.between_pages), (60, Section.page), (137, Section.postamble))
  for opcode in 0..250 {
    belongs = opcode is 138 | 243..=246 or match section {
      :between_pages => opcode is 139 | 248
      :page => opcode is 0..=137 | 140..=242
      :postamble => opcode == 249
    }

    // The file ends in zeros, which serve as any command's operands.
    file = concat([two_pages()[..offset], [u8(opcode)], List.filled(44, u8(0))])
    expect check_frame(file) fails Damage(found)
      and (found == Damage { offset, problem: :misplaced(u8(opcode), section) }) == not belongs
  }
}

test "a nop may stand between pages and in the postamble" {
  expect check_frame(dvi([hex("8a")], fonts: hex("8a"))) == 1
}

test "every byte of the padding is checked" {
  file = two_pages() + hex("dfdfdf")
  expect_damage(patched(file, each(143..150), [222]), 137, :bad_padding)
}

test "a file that's cut short anywhere is refused" {
  file = two_pages()
  for size in 0..file.size { expect check_frame(file[..size]) fails Damage { .. } }
  expect_damage(file[..61], 61, :unfinished(:page))
  expect_damage(file[..62], 62, :unfinished(:between_pages))
  expect_damage(file[..137], 137, :unfinished(:postamble))
}
