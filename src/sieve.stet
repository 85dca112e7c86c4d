// Narrows the report. The inspector has already left out the pages that aren't chosen, and this
// decides which of its findings are printed.
import ./inspector { Finding }
import ./match_filter { MatchFilter }
import ./page_choice { PageChoice }
import ./page_lines { PageLines, Tally }
import ./region { Region }
import ./search { Query }

// All that the user has asked to narrow the report to.
pub data Selection {
  pages: PageChoice = PageChoice {},
  region: Region? = none,
  query: Query? = none,
}

// Whether any option was given, even one that passes everything.
pub fn Selection.narrows(self) -> Bool { self != Selection {} }

pub type Sieve {
  matches: MatchFilter?,
  region: Region?,
  lines: PageLines = PageLines(),
  is_past_pages: Bool = false,
}

pub fn Sieve.new(selection: Selection) -> Sieve {
  Sieve {
    matches: selection.query.map(query => MatchFilter(query.codes)),
    region: selection.region,
  }
}

// Takes the next finding, and passes those that are kept to `print`, in file order. This and the
// steps that it takes for each mark are inline, since calls made a narrowed run a few percent
// slower.
pub inline fn Sieve.sift<E>(
  edit self,
  offset: Size,
  finding: Finding,
  print: fn(Size, Finding) fails E,
) fails E {
  match finding {
    :preamble(_) | :trailer(_) => print(offset, finding)
    :font(_) => if @is_past_pages { print(offset, finding) }
    :page(number, page) => {
      if edit @matches is some(matches) { matches.begin_page() }
      @lines.hold_page(offset, number, page)
      if @keeps_every_mark() { @lines.release_page(print) }  // Even an empty page gets its line.
    }
    :character(_, _, _) | :rule(_, _, _) | :special(_, _) => @sift_mark(offset, finding, print)
    :postamble(_) => {
      @is_past_pages = true
      print(offset, finding)
    }
  }
}

// `page_count` is how many pages the file has, chosen or not.
pub fn Sieve.tally(self, page_count: Size) -> Tally { @lines.tally(page_count) }

fn Sieve.keeps_every_mark(self) -> Bool { @matches is none and @region is none }

// The search has to come before the region, since a match may have characters outside it.
inline fn Sieve.sift_mark<E>(
  edit self,
  offset: Size,
  mark: Finding,
  print: fn(Size, Finding) fails E,
) fails E {
  if edit @matches is some(matches) {
    matches.sift(offset, mark, (at, matched) => {
      if is_in_region(matched, @region) { @lines.print_mark(at, matched, print) }
    })
  } else if is_in_region(mark, @region) {
    @lines.print_mark(offset, mark, print)
  }
}

fn is_in_region(mark: Finding, wanted: Region?) -> Bool {
  area = wanted else return true
  match mark {
    :character(place, _, _) | :special(place, _) => area.touches(place, none)
    :rule(place, _, size) => area.touches(place, size)
    else => false  // Only a mark has a place.
  }
}
