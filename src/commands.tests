import ./testing/sample_files { hex }

// Expects that the bytes are exactly this command, and that any less of them is refused.
fn expect_command(digits: Str, expected: Command) {
  file = hex("8a {digits} 8a")
  end = file.size - 1
  expect decode(file, 1) == (expected, end)
  for size in 1..end {
    expect decode(file[..size], 1) fails Damage { offset: 1, problem: :cut_short }
  }
}

test "a character's code has a sign only in its four-byte form" {
  expect_command("00", :character(0, :set))
  expect_command("7f", :character(127, :set))
  expect_command("80 ff", :character(255, :set))
  expect_command("81 fffe", :character(65_534, :set))
  expect_command("82 fffffe", :character(16_777_214, :set))
  expect_command("83 fffffffe", :character(-2, :set))
  expect_command("85 ff", :character(255, :put))
  expect_command("88 00000041", :character(65, :put))
}

test "a rule's height comes before its width" {
  expect_command("84 00000002 fffffffd", :rule(Rule { height: 2, width: -3 }, :set))
  expect_command("89 00010000 00000005", :rule(Rule { height: 65_536, width: 5 }, :put))
}

test "a distance has a sign in every size" {
  expect_command("8f 7f", :right(:given(127)))
  expect_command("8f 80", :right(:given(-128)))
  expect_command("90 8000", :right(:given(-32_768)))
  expect_command("91 7fffff", :right(:given(8_388_607)))
  expect_command("91 800000", :right(:given(-8_388_608)))
  expect_command("92 80000000", :right(:given(-2_147_483_648)))
  expect_command("9d ff", :down(:given(-1)))
  expect_command("a0 7fffffff", :down(:given(2_147_483_647)))
}

test "w and x move right, and y and z move down" {
  expect_command("93", :right(:reuse(:w)))
  expect_command("94 ff", :right(:store(:w, -1)))
  expect_command("97 00000001", :right(:store(:w, 1)))
  expect_command("98", :right(:reuse(:x)))
  expect_command("99 ff", :right(:store(:x, -1)))
  expect_command("9c 00000001", :right(:store(:x, 1)))
  expect_command("a1", :down(:reuse(:y)))
  expect_command("a2 ff", :down(:store(:y, -1)))
  expect_command("a5 00000001", :down(:store(:y, 1)))
  expect_command("a6", :down(:reuse(:z)))
  expect_command("a7 ff", :down(:store(:z, -1)))
  expect_command("aa 00000001", :down(:store(:z, 1)))
}

test "commands that have no operands" {
  expect_command("8a", :nop)
  expect_command("8c", :end_page)
  expect_command("8d", :push)
  expect_command("8e", :pop)
}

test "fonts are selected and defined" {
  expect_command("ab", :select_font(0))
  expect_command("ea", :select_font(63))
  expect_command("eb ff", :select_font(255))
  expect_command("ee ffffffff", :select_font(-1))

  font = FontDefinition { number: 200, checksum: 0xf1f2f3f4, size: 2, design_size: 3, name: "a/b" }
  expect_command("f3 c8 f1f2f3f4 00000002 00000003 02 01 612f62", :define_font(font))
  expect_command("f6 000000c8 f1f2f3f4 00000002 00000003 00 03 612f62", :define_font(font))
}

test "a special's bytes aren't taken for commands" {
  expect_command("ef 00", :special(""))
  expect_command("f2 00000002 8bff", :special(hex("8bff")))
  expect decode(hex("f2 ffffffff 00"), 0) fails Damage { offset: 0, problem: :cut_short }
}

test "the commands that frame the pages" {
  units = Units { numerator: 25_400_000, denominator: 473_628_672, magnification: 1000 }
  expect_command("f7 02 018392c0 1c3b0000 000003e8 02 6869", :preamble(Preamble {
    version: 2,
    units,
    comment: "hi",
  }))

  expect_command("8b 00000001 {"00000000".repeat(8)} fffffffe ffffffff", :begin_page(Page {
    counts: [1, 0, 0, 0, 0, 0, 0, 0, 0, -2],
    previous_page: -1,
  }))

  expect_command(
    "f8 0000002a 018392c0 1c3b0000 000003e8 00000005 00000006 0007 0008",
    :postamble(Postamble {
      last_page: 42,
      units,
      max_height: 5,
      max_width: 6,
      max_depth: 7,
      page_count: 8,
    }),
  )
  expect_command("f9 00000100 02", :trailer(Trailer { postamble: 256, version: 2 }))
}

test "opcodes 250 to 255 are undefined" {
  opcode = u8(each(250..256))
  expect decode([opcode], 0) fails Damage { offset: 0, problem: :undefined_opcode(opcode) }
}
