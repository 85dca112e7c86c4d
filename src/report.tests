import ./commands { FontDefinition, Page, Preamble, Rule }
import ./fonts { Font }
import ./inspector { PixelSize }

// No two values are the same, so a line that swaps a pair is caught.
const place = Place { h: 1, v: -2, hh: 3, vv: -4 }
const units = Units { numerator: 5, denominator: 6, magnification: 7 }

fn roman() -> Font {
  definition = FontDefinition { number: 8, name: "cmr10", checksum: 9, size: 10, design_size: 11 }
  fonts.described_by(definition) else panic("its sizes are in range")
}

fn printed(finding: Finding) -> Text { line(99, finding, 300) }

fn character_ending(code: i32) -> Text {
  printed(:character(place, roman(), code))
    .trim_prefix("99:   char h=1 v=-2 hh=3 vv=-4 font=8 name=cmr10 ")
}

test character_ending {
  -191 => "code=-191\n"
  0    => "code=0\n"
  31   => "code=31\n"
  32   => "code=32\n"
  33   => "code=33 (!)\n"
  126  => "code=126 (~)\n"
  127  => "code=127\n"
  128  => "code=128\n"
  155  => "code=155\n"
  255  => "code=255\n"
  321  => "code=321\n"
}

test "a page's line has every count up to the last that isn't zero" {
  (counts, text) = each<([i32; 10], Str)>(
    ([0, 0, 0, 0, 0, 0, 0, 0, 0, 0], "0"),
    ([-4, 0, 0, 0, 0, 0, 0, 0, 0, 0], "-4"),
    ([0, 0, -3, 0, 0, 0, 0, 0, 0, 0], "0.0.-3"),
    ([1, 2, 3, 4, 5, 6, 7, 8, 9, 10], "1.2.3.4.5.6.7.8.9.10"),
  )

  expect printed(:page(12, Page { counts, previous_page: 13 }))
    == "99: page 12 counts={text} previous=13\n"
}

test "a font, a rule and a special show each of their values" {
  expect printed(:font(roman())) == "99: font 8 name=cmr10 size=10 design=11 checksum=9\n"
  expect printed(:rule(place, Rule { height: 5, width: 6 }, PixelSize { width: 7, height: 8 }))
    == "99:   rule h=1 v=-2 hh=3 vv=-4 width=6 height=5 pixels=7x8\n"
  expect printed(:special(place, "a b")) == "99:   special h=1 v=-2 hh=3 vv=-4 \"a b\"\n"
}

test "a comment and a special are escaped" {
  bytes: [u8] = [0, 27, '\n', '"', '\\', '~', 127, 155]
  escaped = `"\x00\x1b\n\"\\~\x7f\x9b"`
  expect printed(:preamble(Preamble { version: 2, units, comment: bytes }))
    == "99: preamble version=2 units=5/6 magnification=7 dpi=300 comment={escaped}\n"
  expect printed(:special(place, bytes)) == "99:   special h=1 v=-2 hh=3 vv=-4 {escaped}\n"
}

test verdict {
  0 => "ok: 0 pages, and every backpointer matches\n"
  1 => "ok: 1 page, and every backpointer matches\n"
  2 => "ok: 2 pages, and every backpointer matches\n"
}
