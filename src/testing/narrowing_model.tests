// A plain model of the four options. It picks lines out of the full report's text, and calls none
// of the program's code.

pub data Wishes {
  places: List<Int>?,
  first_count: Int?,
  region: [Int; 4]?,  // left, top, right and bottom
  codes: List<Int>?,
}

pub fn Wishes.options(self) -> Text {
  var options = ""
  if @places is some(places) {
    options.add(" --pages {if places.is_empty() { "none" } else { with_commas(places) }}")
  }

  if @first_count is some(count) { options.add(" --counts {count}.*.0") }
  if @region is some(edges) { options.add(" --region {with_commas(edges)}") }
  if @codes is some(codes) {
    options.add(" --find '{codes.map(code => "\\x{code.hex(2)}").join(" ")}'")
  }

  options
}

fn with_commas(numbers: [Int]) -> Text { numbers.map(number => "{number}").join(",") }

// Returns the narrowed report. `full` may stop at any line.
pub fn Wishes.narrow(self, full: [Str]) -> List<Text> {
  var kept = List<Text>(), pages = 0, marks = 0, unchecked = 0, is_past_pages = false
  for at, line in full {
    if kind(line) == "postamble" { is_past_pages = true }
    if line.starts_with("ok:") {
      note = match unchecked {
        0 => ""
        1 => " (positions not checked on 1 page)"
        else => " (positions not checked on {unchecked} pages)"
      }

      kept.push("listed: pages={pages} marks={marks}{note}")
    }

    if is_past_pages or kind(line) == "preamble" { kept.push(line) }
    if kind(line) != "page" { continue }
    if not @chooses(number_after(line, "page "), number_after(line, "counts=")) {
      unchecked += 1
      continue
    }

    rest = full[at + 1..]
    found = @kept_marks(rest[..rest.find_where(later => kind(later) == "page") else rest.size])
    if found.is_empty() and (@region is not none or @codes is not none) { continue }
    pages += 1
    marks += found.size
    kept.push(line)
    kept.append(found)
  }

  kept
}

fn Wishes.chooses(self, place: Int, first_count: Int) -> Bool {
  (@places?.has(place) else true) and (@first_count is none or @first_count == first_count)
}

fn Wishes.kept_marks(self, page: [Str]) -> List<Text> {
  var marks = page.filter(line => kind(line) is "char" | "rule" | "special")
  if @codes is some(codes) {
    characters = page.filter(line => kind(line) == "char")
    spelled = characters.map(line => number_after(line, "code="))
    var matched = List<Str>()
    for at in 0..spelled.size {
      if spelled[at..].starts_with(codes) { matched.extend(characters[at..at + codes.size]) }
    }

    marks.retain(line => matched.has(line))
  }

  if @region is some(edges) { marks.retain(line => has_pixel_in(line, edges)) }
  marks.map(line => "{line}")
}

fn has_pixel_in(mark: Str, edges: [Int; 4]) -> Bool {
  (hh, vv) = (number_after(mark, "hh="), number_after(mark, "vv="))
  size = mark.cut_text("pixels").1 else "=1x1"
  for across in hh..hh + number_after(size, "=") {
    for down in vv - number_after(size, "x") + 1..=vv {
      if edges[0] <= across <= edges[2] and edges[1] <= down <= edges[3] { return true }
    }
  }

  false
}

fn kind(line: Str) -> Str {
  line.words().get(1) else panic("each line has several words")
}

fn number_after(line: Str, label: Str) -> Int {
  rest = line.cut_text(label).1 else panic("the line has this label")
  end = rest.bytes.find_where(byte => byte is not '0'..='9' | '-') else rest.size
  rest[..end].to_int() else panic("a number follows the label")
}
