// Keeps only the characters that are part of a match, for `--find`.
import ./fonts { Font }
import ./inspector { Finding, Place }
import ./search { Codes, Search }

pub type MatchFilter {
  search: Search,
  held: Deque<HeldCharacter> = Deque(),  // those that may yet be part of a match
}

data HeldCharacter { offset: Size, place: Place, font: Font, code: i32 }

pub fn MatchFilter.new(codes: Codes) -> MatchFilter { MatchFilter { search: Search(codes) } }

pub fn MatchFilter.begin_page(edit self) {
  @search.begin_page()
  @held.clear()
}

// Takes the next mark. A match goes to `keep` as soon as it's complete, so nothing is owed if the
// listing stops. One that overlaps it then passes on only the characters that are new.
pub inline fn MatchFilter.sift<E>(
  edit self,
  offset: Size,
  mark: Finding,
  keep: fn(Size, Finding) fails E,
) fails E {
  :character(place, font, code) = mark else return
  is_match = @search.advance(code)
  if is_match or @search.partial > 0 {
    @held.push_back(HeldCharacter { offset, place, font, code })
  }

  if not is_match {
    while @held.size > @search.partial { @held.pop_front() }
    return
  }

  while @held.pop_front() is some(held) {
    keep(held.offset, :character(held.place, held.font, held.code))
  }
}
