import ./testing/example { hello, hello_widths }
import ./testing/sample_files { dvi, font, hex, patched }

// Font 0 is cmr10 at 10 points, and font 1 at 20. With both, the first page's body is at byte 102.
fn with_fonts(pages: [Str], max_depth: Int = 1) -> List<u8> {
  fonts = font(0, "cmr10", 655_360) + font(1, "cmr10", 1_310_720)
  dvi(pages.map(page => hex(page)), fonts, max_depth)
}

// Returns h, v, hh and vv for each mark at 300 dpi. Only "l" (6c) has a width, which
// in font 0 is 182,045 units, or 11.53 pixels.
fn places(file: [u8], choice: PageChoice = PageChoice {}) -> List<Text> {
  var found = List<Text>()
  _ = inspect(file, widths.parse("cmr10 108 0.277779"), 300, choice, (_, notice) => {
    if notice is :finding(:character(at, _, _) | :rule(at, _, _) | :special(at, _)) {
      found.push("{at.h} {at.v} {at.hh} {at.vv}")
    }
  })

  found
}

fn expect_damage(file: [u8], offset: Int, problem: Problem) {
  expect places(file) fails Damage(found) and found == Damage { offset, problem }
}

test "a word drifts, a pop keeps the drift, and a large move ends it" {
  expect places(with_fonts(["ab 6c 6c 8d 91 040000 6c 8e 6c"]))
    == ["0 0 0 0", "182045 0 12 0", "626234 0 40 0", "364090 0 24 0"]
}

test "the threshold and the widths follow the font's size" {
  // A move of 112,000 units is over a sixth of font 0's size, and under a sixth of font 1's.
  expect places(with_fonts(["ab 6c 6c 91 01b580 6c"]))[2] == "476090 0 30 0"
  expect places(with_fonts(["ab 6c 6c ac 91 01b580 6c 6c"]))[2..]
    == ["476090 0 31 0", "840180 0 54 0"]
}

test "a pop doesn't restore the font" {
  expect places(with_fonts(["ab 8d ac 8e 6c 6c"]))[1] == "364090 0 23 0"
}

test "defining a font doesn't select it" {
  smaller = font(0, "cmr10", 655_360)
  larger = font(1, "cmr10", 1_310_720)
  expect places(dvi([hex("ab") + larger + hex("6c 6c")], smaller, late_fonts: larger))
    == ["0 0 0 0", "182045 0 12 0"]
  expect_damage(dvi([larger + hex("6c")], late_fonts: larger), 81, :no_font_selected)
}

test "a special is listed where it stands, and doesn't move the position" {
  expect places(with_fonts(["ab 6c 6c 9f 0a0000 ef 01 6c 6c"]))[2..]
    == List.filled(2, "364090 655360 24 42")
}

test "a put doesn't move, and needs no width" {
  expect places(with_fonts(["ab 85 41 89 00000001 00100000 6c"])) == List.filled(3, "0 0 0 0")
}

test "a set needs a width for that very code" {
  var named = List<(Int, MissingWidth)>()
  file = with_fonts(["ab 81 016c"])
  expect inspect(file, widths.parse("cmr10 108 1"), 300, PageChoice {}, (offset, notice) => {
    if notice is :missing_width(missing) { named.push((offset, missing)) }
  }) fails IncompleteTable {}

  expect named == [(103, MissingWidth { font_name: "cmr10", code: 364 })]
}

test "a position is only checked against the range on chosen pages, until a width is missing" {
  // These go too far by moves each way, by stored moves, by a rule and by a character.
  too_far = each(
    "92 7fffffff 8f 01",
    "92 80000000 8f ff",
    "a0 7fffffff 9d 01",
    "a0 80000000 9d ff",
    "97 7fffffff 93",
    "aa 7fffffff a6",
    "8f 01 84 00000001 7fffffff",
    "92 7fffffff 6c",
  )

  expect places(with_fonts(["ab {too_far} 41"])) fails Damage { problem: :position_overflow, .. }
  expect places(with_fonts(["ab 41 {too_far}"])) fails IncompleteTable {}
  expect places(with_fonts(["ab 8d 41 8e {too_far}"])) fails IncompleteTable {}
  expect places(with_fonts(["ab 41", "ab {too_far}"])) fails IncompleteTable {}

  second = PageChoice { ranges: page_choice.parse_ranges("2") }
  expect places(with_fonts(["ab {too_far}", "ab 6c"]), second) == ["0 0 0 0"]
  expect places(with_fonts(["ab 41", "ab {too_far}"]), second) fails Damage {
    problem: :position_overflow,
    ..,
  }
}

test "a rule moves the position even if it's invisible" {
  expect places(with_fonts(["ab 84 00000000 00000001 6c"])) == ["0 0 0 0", "1 0 1 0"]
}

test "each page starts at the origin, with no spacings and no font" {
  expect places(with_fonts(["ab 96 0a0000 a4 0a0000 6c", "ab 93 a1 6c"]))
    == ["655360 655360 42 42", "0 0 0 0"]
  expect_damage(with_fonts(["ab", "6c"]), 149, :no_font_selected)
}

test "a page that breaks the format's rules is damaged" {
  expect_damage(with_fonts(["ad"]), 102, :font_undefined(2))
  expect_damage(with_fonts(["8e"]), 102, :pop_without_push)
  expect_damage(with_fonts(["8d 8d", "8e 8e"]), 104, :push_without_pop(2))
  expect_damage(with_fonts(["92 7fffffff 8f 01"]), 107, :position_overflow)
}

test "the postamble has to cover the depth and the fonts that the pages use" {
  expect_damage(with_fonts(["8d 8d 8e 8e 8d 8e"]), 109, :depth_understated(1, 2))
  expect_damage(with_fonts(["8d 8d 8e 8e", ""]), 153, :depth_understated(1, 2))
  expect places(with_fonts(["8d 8d 8e 8e"], max_depth: each(2, 3))).is_empty()
  expect_damage(dvi([font(5, "f", 1)]), 107, :font_not_in_postamble(5))
}

test "a font has to keep its definition, on a page and in the postamble" {
  other = font(0, "f", 2)
  expect_damage(dvi([other], font(0, "f", 1)), 77, :font_redefined(0))
  expect_damage(dvi([], font(0, "f", 1), late_fonts: other), 78, :font_redefined(0))
}

test "the stack may be as deep as a postamble can declare, and no deeper" {
  deepest = "8d".repeat(65_535) + "8e".repeat(65_535)
  expect places(with_fonts([deepest], max_depth: 65_535)).is_empty()
  expect_damage(with_fonts(["8d" + deepest]), 102 + 65_535, :stack_too_deep)
  expect_damage(with_fonts(["ab 41 8d" + deepest]), 104 + 65_535, :stack_too_deep)
}

test "with any one byte changed, a file is listed or refused at a place inside it" {
  set_time_limit(120s)
  table = widths.parse(hello_widths.utf8_lossy())
  for at in 0..hello.size {
    for byte in 0..256 {
      _ = inspect(patched(hello, at, [u8(byte)]), table, 300, PageChoice {}, (offset, _) => {
        expect offset < hello.size
      }) catch e {
        match e {
          Damage(found) => expect 0 <= found.offset <= hello.size
          IncompleteTable(_) => {}
        }
      }
    }
  }
}
