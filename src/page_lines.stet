// Puts each chosen page's line above the marks that it keeps, and counts both for `listed:`.
import ./commands { Page }
import ./inspector { Finding }

// The numbers of the `listed:` line: the page lines and mark lines that were printed, and the pages
// that weren't chosen, and so had no position checked.
pub data Tally { pages: Int, marks: Int, unchecked_pages: Int }

pub type PageLines {
  held: HeldPage? = none,  // the latest page, until its line is printed
  chosen_pages: Size = 0,
  printed_pages: Int = 0,
  printed_marks: Int = 0,
}

data HeldPage { offset: Size, number: Int, page: Page }

pub fn PageLines.new() -> PageLines { PageLines {} }

// Takes the next chosen page. Its line waits for its first mark, or for `release_page`.
pub fn PageLines.hold_page(edit self, offset: Size, number: Int, page: Page) {
  @chosen_pages += 1
  @held = HeldPage { offset, number, page }
}

pub fn PageLines.release_page<E>(edit self, print: fn(Size, Finding) fails E) fails E {
  held = @held.take() else return
  @printed_pages += 1
  print(held.offset, :page(held.number, held.page))
}

pub inline fn PageLines.print_mark<E>(
  edit self,
  offset: Size,
  mark: Finding,
  print: fn(Size, Finding) fails E,
) fails E {
  @release_page(print)
  @printed_marks += 1
  print(offset, mark)
}

// `page_count` is how many pages the file has, chosen or not.
pub fn PageLines.tally(self, page_count: Size) -> Tally {
  Tally {
    pages: @printed_pages,
    marks: @printed_marks,
    unchecked_pages: page_count - @chosen_pages,
  }
}
