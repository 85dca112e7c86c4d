fn roman() -> FontDefinition {
  FontDefinition { number: 7, checksum: 1, size: 655_360, design_size: 655_360, name: "cmr10" }
}

test "a font can be used once it's defined" {
  var fonts = Fonts()
  expect fonts.get(7) fails :font_undefined(7)
  _ = fonts.define(roman())
  expect fonts.get(7).name == "cmr10"
}

test "a second definition has to match the first" {
  var fonts = Fonts()
  _ = fonts.define(roman())
  _ = fonts.define(roman())
  changed = each(
    FontDefinition { ..roman(), checksum: 2 },
    FontDefinition { ..roman(), size: 2 },
    FontDefinition { ..roman(), design_size: 2 },
    FontDefinition { ..roman(), name: "cmr12" },
  )

  expect fonts.define(changed) fails :font_redefined(7)
}

test "a font's sizes have to be in the format's range" {
  var fonts = Fonts()
  size = i32(each(-1, 0, 1 << 27))
  expect fonts.define(FontDefinition { ..roman(), size }) fails :bad_font_size(7)
  expect fonts.define(FontDefinition { ..roman(), design_size: size }) fails :bad_font_size(7)
}

test "the postamble has to repeat every font, and may add more" {
  var fonts = Fonts()
  _ = fonts.define(roman())
  fonts.begin_postamble()
  _ = fonts.define(FontDefinition { ..roman(), number: 8 })
  expect fonts.end_postamble() fails :font_not_in_postamble(7)
  _ = fonts.define(roman())
  fonts.end_postamble()
}

test "any name can be given in a width table" (name: List<u8>) {
  text = printable_name(name)
  expect text.bytes.all(byte => byte is '!'..='~')
  expect widths.parse("{text} 65 1").get(text, 65) == 1 << 20
}

expect printable_name("my fonts/#1\n") == `my\x20fonts/\x231\n`
expect printable_name("") == `""` and printable_name(`""`) == `\"\"`
expect printable_name(`\x20`) == `\\x20`
