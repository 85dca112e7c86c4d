// Compares the whole listing of generated pages with a plain model of the spec. The model writes
// each command's bytes and works out its effect, and calls none of the program's code.
import ./inspector { IncompleteTable }
import ./messages
import ./page_choice { PageChoice, PageRange }
import ./pixels { Resolution }
import ./report
import ./testing/sample_files { dvi, font, hex, number }
import ./widths

type Pick = Int where 0 <= it <= 2
type Dpi = Int where 1 <= it <= 30
type Length = Int where -300 <= it <= 300

// For a move, 0 picks the plain command, and 1 and 2 pick w and x, or y and z.
type Step =
  | character(code: Pick, is_put: Bool)
  | rule(height: Length, width: Length, is_put: Bool)
  | move(is_down: Bool, Pick, Length, extra_bytes: Pick)
  | repeat_move(is_down: Bool, is_second: Bool)
  | select_font(Pick)
  | define_font(Pick)
  | special(length: Pick, extra_bytes: Pick)
  | push
  | pop
  | nop

// Two fonts share a name, and so a part of the table. Only font 0 is defined before the pages.
data ModelFont { name: Text, size: Int, widths_in_sixteenths: [Int; 3] }

const fonts: List<ModelFont> = [
  ModelFont { name: "f", size: 64, widths_in_sixteenths: [8, 5, -2] },
  ModelFont { name: "f", size: 203, widths_in_sixteenths: [8, 5, -2] },
  ModelFont { name: "g", size: 1000, widths_in_sixteenths: [1, 0, 20] },
]

const width_table = "f 0 0.5\nf 1 0.3125\nf 2 -0.125\ng 0 0.0625\ng 1 0\ng 2 1.25"

fn definition(index: Int) -> List<u8> { font(u8(index), fonts[index].name, fonts[index].size) }

data Registers { h: Int = 0, v: Int = 0, hh: Int = 0, spacings: [Int; 4] = [0; 4] }

type Model {
  dpi: Int,
  start: Int,  // the offset of the page's body
  is_chosen: Bool,
  defined: Set<Int>,
  lacking: Set<Text>,  // the table's lines that are left out, such as "f 0"
  named: Set<Text>,
  body: List<u8> = [171],
  font: Int = 0,
  now: Registers = Registers {},
  stack: List<Registers> = [],
  max_depth: Int = 0,
  lines: List<Text> = [],
}

// The generated files have 7227 × 65536 units in 100 inches, and are magnified so much that
// even a short length comes to several pixels.
const magnification = 200_000_000
const units_per_100_inches = 473_628_672

fn Model.scaled(self, length: Int) -> Int { length * @dpi * 100 * (magnification / 1000) }

fn Model.round(self, length: Int) -> Int {
  length.sign() * ((2 * @scaled(length.abs()) + units_per_100_inches) / (2 * units_per_100_inches))
}

fn Model.round_up(self, length: Int) -> Int { -(@scaled(-length).floor_div(units_per_100_inches)) }

fn Model.list(edit self, kind: Str, details: Str) {
  if not @is_chosen or not @named.is_empty() { return }
  place = "h={@now.h} v={@now.v} hh={@now.hh} vv={@round(@now.v)}"
  @lines.push("{@start + @body.size}:   {kind} {place} {details}\n")
}

fn Model.move(edit self, is_down: Bool, length: Int) {
  if is_down {
    @now.v += length
    return
  }

  @now.h += length
  space = fonts[@font].size / 6
  @now.hh = if -4 * space < length < space { @now.hh + @round(length) } else { @round(@now.h) }
}

fn Model.run(edit self, step: Step) {
  match step {
    :character(code, is_put) => {
      character = "{fonts[@font].name} {code}"
      if @is_chosen and not is_put and @lacking.has(character) and @named.add(character) {
        @lines.push("no width for {character}, which is set at byte {@start + @body.size}")
      }

      @list("char", "font={@font} name={fonts[@font].name} code={code}")
      @body.extend(if is_put { number(133, 1) + number(code, 1) } else { number(code, 1) })
      if is_put { return }
      width = (fonts[@font].size * fonts[@font].widths_in_sixteenths[code]).floor_div(16)
      @now.h += width
      @now.hh += @round(width)
    }
    :rule(height, width, is_put) => {
      size = "pixels={@round_up(width)}x{@round_up(height)}"
      drawn = if min(width, height) > 0 { size } else { "invisible" }
      @list("rule", "width={width} height={height} {drawn}")
      @body.extend(hex(if is_put { "89" } else { "84" }) + number(height) + number(width))
      if is_put { return }
      @now.h += width
      @now.hh += @round_up(width)
    }
    :move(is_down, pick, length, extra_bytes) => {
      size = extra_bytes + if -128 <= length <= 127 { 1 } else { 2 }
      @body.push(u8(size + 5 * pick + if is_down { 156 } else { 142 }))
      @body.extend(number(length, size))
      if pick > 0 {
        @now.spacings[pick + if is_down { 1 } else { -1 }] = length
      }

      @move(is_down, length)
    }
    :repeat_move(is_down, is_second) => {
      index = (if is_down { 2 } else { 0 }) + if is_second { 1 } else { 0 }
      @body.push(hex("93 98 a1 a6")[index])
      @move(is_down, @now.spacings[index])
    }
    :select_font(pick) => {
      if not @defined.has(pick) { @run(:define_font(pick)) }
      @body.push(u8(171 + pick))
      @font = pick
    }
    :define_font(pick) => {
      @body.extend(definition(pick))
      @defined.add(pick)
    }
    :special(length, extra_bytes) => {
      text = "A".repeat(length)
      @list("special", "\"{text}\"")
      @body.extend(concat([number(239 + extra_bytes, 1), number(length, 1 + extra_bytes), text]))
    }
    :push => {
      @body.push(141)
      @stack.push(@now)
      @max_depth = max(@max_depth, @stack.size)
    }
    :pop => if @stack.pop() is some(saved) {
      @body.push(142)
      @now = saved
    }
    :nop => @body.push(138)
  }
}

test "every mark lands where a plain model says" (pages: List<List<Step>>, dpi: Dpi) {
  compare_with_model(pages, dpi, Set())
}

test "with part of a table, the marks stop and the widths are named as the model says" (
  pages: List<List<Step>>,
  dpi: Dpi,
  left_out: List<(Pick, Pick)>,
) {
  compare_with_model(pages, dpi, table_lines(left_out))
}

test "only chosen pages list their marks and name their widths, as the model says" (
  pages: List<(List<Step>, Bool)>,
  dpi: Dpi,
  left_out: List<(Pick, Pick)>,
) {
  var chosen = List<i32>()
  for index, (_, is_chosen) in pages {
    if is_chosen { chosen.push(i32(index + 1)) }
  }

  compare_with_model(pages.map(page => page.0), dpi, table_lines(left_out), chosen)
}

fn table_lines(characters: [(Pick, Pick)]) -> Set<Text> {
  Set.of(characters.map(((pick, code)) => "{fonts[pick].name} {code}"))
}

// `chosen` has the places of the pages to list, if that isn't all of them.
fn compare_with_model(
  pages: [List<Step>],
  dpi: Dpi,
  lacking: Set<Text>,
  chosen: List<i32>? = none,
) {
  var bodies = List<List<u8>>(), expected = List<Text>(), offset = 15 + definition(0).size
  var defined = Set.of([0]), named = Set<Text>(), max_depth = 0
  for index, steps in pages {
    is_chosen = chosen?.has(i32(index + 1)) else true
    var model = Model { dpi, start: offset + 45, is_chosen, defined, lacking, named }
    for step in steps { model.run(step) }
    while not model.stack.is_empty() { model.run(:pop) }
    model.run(:character(0, true))
    offset += model.body.size + 46
    defined = model.defined
    named = model.named
    max_depth = max(max_depth, model.max_depth)
    bodies.push(model.body)
    expected.append(model.lines)
  }

  late_fonts = definition(1) + definition(2)
  file = dvi(bodies, definition(0), max_depth, magnification, late_fonts: late_fonts)
  table = widths.parse(width_table.lines().filter(line => not lacking.has(line[..3])).join("\n"))
  resolution = Resolution.units(1000 * dpi)
  choice = PageChoice { ranges: chosen?.map(place => PageRange { first: place, last: place }) }
  var listed = List<Text>()
  page_count: Int? = inspector.inspect(file, table, resolution, choice, (at, notice) => {
    match notice {
      :finding(finding) => if finding is :character(_, _, _) | :rule(_, _, _) | :special(_, _) {
        listed.push(report.line(at, finding, resolution))
      }
      :missing_width(missing) => listed.push(messages.missing_width(at, missing))
      :zeros(_) => {}  // These have a model of their own, in end_to_end/zeros.tests.
    }
  }) catch IncompleteTable {} {
    none
  }

  expect page_count == if named.is_empty() { pages.size } else { none }
  expect listed == expected
}
