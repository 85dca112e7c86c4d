// Compares the whole listing of generated pages with a plain model of the spec. The model writes
// each command's bytes and works out its effect, and calls none of the program's code.
import ./inspector
import ./pixels { Resolution }
import ./report
import ./sample_files { dvi, font, hex, number }
import ./widths

type Pick = Int where 0 <= it <= 2
type Dpi = Int where 1 <= it <= 30
type Length = Int where -300 <= it <= 300

// For a move, 0 picks the plain command, and 1 and 2 pick w and x, or y and z.
type Step =
  | character(code: Pick, is_put: Bool)
  | rule(height: Length, width: Length, is_put: Bool)
  | move(is_down: Bool, Pick, Length, extra_bytes: Pick)
  | repeat_move(is_down: Bool, is_second: Bool)
  | select_font(Pick)
  | push
  | pop
  | nop

const font_sizes: List<Int> = [64, 203, 1000]
const width_table = "f 0 0.5\nf 1 0.3125\nf 2 -0.125"
const widths_in_sixteenths: List<Int> = [8, 5, -2]

data Registers { h: Int = 0, v: Int = 0, hh: Int = 0, spacings: [Int; 4] = [0; 4] }

type Model {
  dpi: Int,
  start: Int,  // the offset of the page's body
  body: List<u8> = [171],
  font: Int = 0,
  now: Registers = Registers {},
  stack: List<Registers> = [],
  lines: List<Text> = [],
}

// The generated files have 7227 × 65536 units in 100 inches, and are magnified so much that
// even a short length comes to several pixels.
const magnification = 200_000_000
const units_per_100_inches = 473_628_672

fn Model.scaled(self, length: Int) -> Int { length * @dpi * 100 * (magnification / 1000) }

fn Model.round(self, length: Int) -> Int {
  length.sign() * ((2 * @scaled(length.abs()) + units_per_100_inches) / (2 * units_per_100_inches))
}

fn Model.round_up(self, length: Int) -> Int { -(@scaled(-length).floor_div(units_per_100_inches)) }

fn Model.list(edit self, kind: Str, details: Str) {
  place = "h={@now.h} v={@now.v} hh={@now.hh} vv={@round(@now.v)}"
  @lines.push("{@start + @body.size}:   {kind} {place} {details}\n")
}

fn Model.move(edit self, is_down: Bool, length: Int) {
  if is_down {
    @now.v += length
    return
  }

  @now.h += length
  space = font_sizes[@font] / 6
  @now.hh = if -4 * space < length < space { @now.hh + @round(length) } else { @round(@now.h) }
}

fn Model.run(edit self, step: Step) {
  match step {
    :character(code, is_put) => {
      @list("char", "font={@font} name=f code={code}")
      @body.extend(if is_put { number(133, 1) + number(code, 1) } else { number(code, 1) })
      if is_put { return }
      width = (font_sizes[@font] * widths_in_sixteenths[code]).floor_div(16)
      @now.h += width
      @now.hh += @round(width)
    }
    :rule(height, width, is_put) => {
      size = "pixels={@round_up(width)}x{@round_up(height)}"
      drawn = if min(width, height) > 0 { size } else { "invisible" }
      @list("rule", "width={width} height={height} {drawn}")
      @body.extend(hex(if is_put { "89" } else { "84" }) + number(height) + number(width))
      if is_put { return }
      @now.h += width
      @now.hh += @round_up(width)
    }
    :move(is_down, pick, length, extra_bytes) => {
      size = extra_bytes + if -128 <= length <= 127 { 1 } else { 2 }
      @body.push(u8(size + 5 * pick + if is_down { 156 } else { 142 }))
      @body.extend(number(length, size))
      if pick > 0 {
        @now.spacings[pick + if is_down { 1 } else { -1 }] = length
      }

      @move(is_down, length)
    }
    :repeat_move(is_down, is_second) => {
      index = (if is_down { 2 } else { 0 }) + if is_second { 1 } else { 0 }
      @body.push(hex("93 98 a1 a6")[index])
      @move(is_down, @now.spacings[index])
    }
    :select_font(pick) => {
      @body.push(u8(171 + pick))
      @font = pick
    }
    :push => {
      @body.push(141)
      @stack.push(@now)
    }
    :pop => if @stack.pop() is some(saved) {
      @body.push(142)
      @now = saved
    }
    :nop => @body.push(138)
  }
}

test "every character and rule lands where a plain model says" (pages: List<List<Step>>, dpi: Dpi) {
  var fonts = List<u8>()
  for index, size in font_sizes { fonts.extend(font(u8(index), "f", size)) }

  var bodies = List<List<u8>>(), expected = List<Text>(), offset = 15 + fonts.size
  for steps in pages {
    var model = Model { dpi, start: offset + 45 }
    for step in steps { model.run(step) }
    while not model.stack.is_empty() { model.run(:pop) }
    model.run(:character(0, true))
    offset += model.body.size + 46
    bodies.push(model.body)
    expected.append(model.lines)
  }

  file = dvi(bodies, fonts, max_depth: 65_535, magnification: magnification)
  resolution = Resolution.units(1000 * dpi)
  var listed = List<Text>()
  page_count = inspector.inspect(file, widths.parse(width_table), resolution, (at, finding) => {
    if finding is :character(_, _, _) | :rule(_, _, _) {
      listed.push(report.line(at, finding, resolution))
    }
  })

  expect page_count == pages.size
  expect listed == expected
}
