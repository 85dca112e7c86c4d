// Narrows the report. The inspector has already left out the pages that aren't chosen, and this
// decides which of its findings are printed.
import ./commands { Page }
import ./inspector { Finding, PixelSize, Place }
import ./page_choice { PageChoice }
import ./region { Region }

// All that the user has asked to narrow the report to.
pub data Selection { pages: PageChoice = PageChoice {}, region: Region? = none }

// Whether any option was given, even one that passes everything.
pub fn Selection.narrows(self) -> Bool { self != Selection {} }

// How many page lines and mark lines have been printed.
pub data Tally { pages: Int = 0, marks: Int = 0 }

pub type Sieve {
  region: Region?,
  held_page: HeldPage? = none,  // the latest page, until its line is printed
  is_past_pages: Bool = false,
  pub readonly listed: Tally = Tally {},
}

data HeldPage { offset: Size, number: Int, page: Page }

pub fn Sieve.new(selection: Selection) -> Sieve { Sieve { region: selection.region } }

// Takes the next finding, and passes those that are kept to `print`, in file order.
pub fn Sieve.sift<E>(edit self, offset: Size, finding: Finding, print: fn(Size, Finding) fails E)
    fails E {
  match finding {
    :preamble(_) | :trailer(_) => print(offset, finding)
    :font(_) => if @is_past_pages { print(offset, finding) }
    :page(number, page) => {
      @held_page = HeldPage { offset, number, page }
      if @region is none { @release_page(print) }
    }
    :character(place, _, _) | :special(place, _) => if @is_in_region(place, none) {
      @keep_mark(offset, finding, print)
    }
    :rule(place, _, size) => if @is_in_region(place, size) { @keep_mark(offset, finding, print) }
    :postamble(_) => {
      @is_past_pages = true
      print(offset, finding)
    }
  }
}

fn Sieve.is_in_region(self, place: Place, size: PixelSize?) -> Bool {
  @region?.touches(place, size) else true
}

fn Sieve.keep_mark<E>(edit self, offset: Size, mark: Finding, print: fn(Size, Finding) fails E)
    fails E {
  @release_page(print)
  @listed.marks += 1
  print(offset, mark)
}

fn Sieve.release_page<E>(edit self, print: fn(Size, Finding) fails E) fails E {
  held = @held_page.take() else return
  @listed.pages += 1
  print(held.offset, :page(held.number, held.page))
}
