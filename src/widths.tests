test "a table may have comments, blank lines, tabs, CR LF and a byte-order mark" {
  widths = parse("\u{feff}cmr10 65 0.5  # A\r\n\r\n# Symbols\n\tcmsy10\t-1\t-2\ncmr10 300 0")
  expect widths.get("cmr10", 65) == 1 << 19
  expect widths.get("cmsy10", -1) == -(2 << 20)
  expect widths.get("cmr10", 300) == 0
  expect widths.get("cmr10", 44) is none and widths.get("cmr12", 65) is none
}

// These are near misses for one another, which a lookup might be tempted to match.
const names: List<Text> = ["cmr10", "CMR10", "cmr1", "fonts/cmr10"]
const codes: List<i32> = [0, 65, 97, 321, -191]

type Row { name: Int, code: Int } where 0 <= name < names.size, 0 <= code < codes.size

test "a character has the width on its own line, or none" (rows: Set<Row>) {
  var text = ""
  for index, row in rows.keys() {
    text.add("{names[row.name]} {codes[row.code]} {index - 10}\n")
  }

  widths = parse(text)
  for name in 0..names.size {
    for code in 0..codes.size {
      expected = rows.keys().find(Row { name, code }).map(index => (index - 10) * (1 << 20))
      expect widths.get(names[name], codes[code]) == expected
    }
  }
}

test "a mistake is reported with its line" {
  (line, mistake) = each(
    ("f 66", Mistake.wrong_columns),
    ("f 66 0.5 0.7", Mistake.wrong_columns),
    ("f B 0.5", Mistake.bad_code),
    ("f 2147483648 0.5", Mistake.bad_code),
    ("f 66 491521", Mistake.bad_width),
    ("f 65 0.5", Mistake.repeated),
  )

  expect parse("f 65 0.5\n\n{line}") fails BadLine(bad) and bad == BadLine { number: 3, mistake }
}

test "a width is a plain decimal between -16 and 16" {
  expect parse_width(each("16", "-16", "15.9999999", "-", ".", "--1", "1e-3", "0.5pt", "0.-5"))
    is none
  expect parse_width("15.999999") == (1 << 24) - 1
}

test "a width rounds to the nearest 2^20th, however many places it has" {
  expect parse_width("0.000000476837158203125") == 1
  expect parse_width("0.000000476837158203124999999") == 0
}

test "a width that's written to seven places reads back exactly" (width: Width) {
  expect parse_width((F64(width) / 1_048_576.0).to_fixed(7)) == width
}

test "Computer Modern's widths at 10 points are the ones that TeX uses" {
  (text, expected) = each(("0.750002", 491_521), ("0.444446", 291_271), ("0.277779", 182_045))
  width = parse_width(text) else panic("that's a width")
  expect in_file_units(width, 655_360) == expected
}

test "a width rounds down, and a huge size loses its lowest bits" {
  expect in_file_units(1, 1000) == 0 and in_file_units(-1, 1000) == -1
  expect in_file_units(1 << 20, (1 << 23) - 1) == (1 << 23) - 1
  expect in_file_units(1 << 20, (1 << 27) - 1) == (1 << 27) - 16
}
