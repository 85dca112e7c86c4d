const tex_units = Units { numerator: 25_400_000, denominator: 473_628_672, magnification: 1000 }

test "an inch is as many pixels as the resolution says" {
  hundred_inches: i32 = 7227 * 65_536
  expect Scale(tex_units, 300).round(hundred_inches) == 30_000
  expect Scale(tex_units, 72.27).round(hundred_inches) == 7227
  expect Scale(Units { ..tex_units, magnification: 1200 }, 300).round(hundred_inches) == 36_000
}

test "a half goes away from zero, and a rule's size goes up" {
  quarters = Scale(Units { numerator: 254_000, denominator: 4, magnification: 1000 }, 1)
  lengths: List<i32> = [-6, -4, -2, -1, 0, 1, 2, 3, 4, 5, 6]
  expect lengths.map(length => quarters.round(length)) == [-2, -1, -1, 0, 0, 0, 1, 1, 1, 1, 2]
  expect lengths.map(length => quarters.round_up(length)) == [-1, -1, 0, 0, 0, 1, 1, 1, 1, 2, 2]
}

test "the most extreme units are still exact" {
  most = i32.max_value()
  huge = Scale(Units { numerator: most, denominator: 1, magnification: most }, 1_000_000)
  expect "{huge.round(i32.min_value())}" == "-38990237421494764427109062"

  tiny = Scale(Units { numerator: 1, denominator: most, magnification: 1 }, 0.001)
  expect tiny.round(most) == 0 and tiny.round_up(1) == 1
}
