import ./commands { Units }

// Ten file units make a pixel, and a thin space is 20 units.
fn tenths() -> Scale {
  Scale(Units { numerator: 25_400, denominator: 1, magnification: 1000 }, 1)
}

const font_size = 125

// Returns a position with h at 70 and hh at 5, where h rounded would be 7.
fn after_a_word() -> Position {
  var position = Position {}
  for _ in 0..5 { position.pass_character(14, tenths()) }
  position
}

test "the pixel position advances by rounded widths" {
  expect after_a_word() == Position { h: 70, hh: 5 }
}

test "a move realigns from a thin space to the right, and from four to the left" {
  (length, hh) = each((0, 5), (19, 7), (20, 9), (-79, -3), (-80, -1))
  var position = after_a_word()
  position.move_right(:given(i32(length)), font_size, tenths())
  expect position.h == 70 + length and position.hh == hh
}

test "with no font, every move realigns" {
  var position = after_a_word()
  position.move_right(:given(i32(each(-1, 0, 1))), 0, tenths())
  expect position.hh == 7
}

test "a rule advances by its width rounded up" {
  var position = after_a_word()
  position.pass_rule(201, tenths())
  expect position == Position { h: 271, hh: 26 }
}

test "each spacing is stored apart from the others" {
  var position = Position {}
  position.move_right(:store(:w, 1), 0, tenths())
  position.move_right(:store(:x, 10), 0, tenths())
  position.move_down(:store(:y, 100))
  position.move_down(:store(:z, 1000))
  position.move_right(:reuse(:w), 0, tenths())
  position.move_down(:reuse(:y))
  expect position.h == 12 and position.v == 1200
}

test "a pop restores the pixel position without rounding again" {
  var pen = Pen { position: after_a_word() }
  pen.push()
  pen.position.move_right(:store(:w, 500), font_size, tenths())
  pen.position.move_down(:store(:z, 500))
  pen.pop()
  expect pen.position == Position { h: 70, hh: 5 }
  expect pen.pop() fails :pop_without_push
}

test "a position has to fit in 32 bits" {
  var position = Position { h: i32.max_value(), v: i32.min_value() }
  expect position.pass_character(1, tenths()) fails :position_overflow
  expect position.pass_rule(1, tenths()) fails :position_overflow
  expect position.move_right(:given(1), i32(each(0, font_size)), tenths()) fails :position_overflow
  expect position.move_down(:given(-1)) fails :position_overflow
}
