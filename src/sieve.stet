// Narrows the report. The inspector has already left out the pages that aren't chosen, and this
// decides which of its findings are printed.
import ./commands { Page }
import ./fonts { Font }
import ./inspector { Finding, PixelSize, Place }
import ./page_choice { PageChoice }
import ./region { Region }
import ./search { Query, Search }

// All that the user has asked to narrow the report to.
pub data Selection {
  pages: PageChoice = PageChoice {},
  region: Region? = none,
  query: Query? = none,
}

// Whether any option was given, even one that passes everything.
pub fn Selection.narrows(self) -> Bool { self != Selection {} }

// How many page lines and mark lines have been printed.
pub data Tally { pages: Int = 0, marks: Int = 0 }

pub type Sieve {
  region: Region?,
  search: Search?,
  held_page: HeldPage? = none,                      // the latest page, until its line is printed
  held_characters: Deque<HeldCharacter> = Deque(),  // those that may yet be part of a match
  is_past_pages: Bool = false,
  pub readonly listed: Tally = Tally {},
  pub readonly chosen_pages: Size = 0,  // whether or not their lines were printed
}

data HeldPage { offset: Size, number: Int, page: Page }
data HeldCharacter { offset: Size, place: Place, font: Font, code: i32 }

pub fn Sieve.new(selection: Selection) -> Sieve {
  Sieve { region: selection.region, search: selection.query.map(query => Search(query.codes)) }
}

// Takes the next finding, and passes those that are kept to `print`, in file order.
pub fn Sieve.sift<E>(edit self, offset: Size, finding: Finding, print: fn(Size, Finding) fails E)
    fails E {
  match finding {
    :preamble(_) | :trailer(_) => print(offset, finding)
    :font(_) => if @is_past_pages { print(offset, finding) }
    :page(number, page) => {
      @chosen_pages += 1
      @held_page = HeldPage { offset, number, page }
      if edit @search is some(finder) {
        finder.begin_page()
        @held_characters.clear()
      } else if @region is none {
        @release_page(print)
      }
    }
    :character(place, font, code) if @search is not none =>
      @sift_character(HeldCharacter { offset, place, font, code }, print)
    :rule(_, _, _) | :special(_, _) if @search is not none => {}
    :character(place, _, _) | :special(place, _) => if @is_in_region(place, none) {
      @keep_mark(offset, finding, print)
    }
    :rule(place, _, size) => if @is_in_region(place, size) { @keep_mark(offset, finding, print) }
    :postamble(_) => {
      @is_past_pages = true
      print(offset, finding)
    }
  }
}

// A match is printed as soon as it's complete, so nothing is owed if the listing stops. One that
// overlaps it then prints only the characters that are new.
fn Sieve.sift_character<E>(
  edit self,
  take character: HeldCharacter,
  print: fn(Size, Finding) fails E,
) fails E {
  require @search is not none

  edit finder = @search else never
  is_match = finder.advance(character.code)
  @held_characters.push_back(character)
  if not is_match {
    while @held_characters.size > finder.partial { @held_characters.pop_front() }
    return
  }

  while @held_characters.pop_front() is some(held) {
    if @is_in_region(held.place, none) {
      @keep_mark(held.offset, :character(held.place, held.font, held.code), print)
    }
  }
}

fn Sieve.is_in_region(self, place: Place, size: PixelSize?) -> Bool {
  @region?.touches(place, size) else true
}

fn Sieve.keep_mark<E>(edit self, offset: Size, mark: Finding, print: fn(Size, Finding) fails E)
    fails E {
  @release_page(print)
  @listed.marks += 1
  print(offset, mark)
}

fn Sieve.release_page<E>(edit self, print: fn(Size, Finding) fails E) fails E {
  held = @held_page.take() else return
  @listed.pages += 1
  print(held.offset, :page(held.number, held.page))
}
