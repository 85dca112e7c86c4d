// Narrows the report. The inspector has already left out the pages that aren't chosen, and this
// decides which of its findings are printed.
import ./inspector { Finding }
import ./page_choice { PageChoice }

// All that the user has asked to narrow the report to.
pub data Selection { pages: PageChoice = PageChoice {} }

// Whether any option was given, even one that passes everything.
pub fn Selection.narrows(self) -> Bool { self != Selection {} }

// How many page lines and mark lines have been printed.
pub data Tally { pages: Int = 0, marks: Int = 0 }

pub type Sieve { is_past_pages: Bool = false, pub readonly listed: Tally = Tally {} }

pub fn Sieve.new() -> Sieve { Sieve {} }

// Takes the next finding, and passes those that are kept to `print`, in file order.
pub fn Sieve.sift<E>(edit self, offset: Size, finding: Finding, print: fn(Size, Finding) fails E)
    fails E {
  match finding {
    :preamble(_) | :trailer(_) => print(offset, finding)
    :font(_) => if @is_past_pages { print(offset, finding) }
    :page(_, _) => {
      @listed.pages += 1
      print(offset, finding)
    }
    :character(_, _, _) | :rule(_, _, _) | :special(_, _) => {
      @listed.marks += 1
      print(offset, finding)
    }
    :postamble(_) => {
      @is_past_pages = true
      print(offset, finding)
    }
  }
}
