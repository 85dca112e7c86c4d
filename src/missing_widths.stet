// The widths that have been found missing so far, so that each is named only once.
import ./widths { MissingWidth }

// A font's name is kept just once, since it may take 2,000 bytes and lack a million widths.
pub type MissingWidths {
  codes_by_font: Map<Text, Set<i32>> = Map(),
  pub readonly found: ProofOnly<List<MissingWidth>> = proof_only([]),
}
  claim @codes_by_font.is_empty() == @found.is_empty()
  claim every missing: MissingWidth {
    @found.has(missing)
      == (@codes_by_font.get(missing.font_name) is some(codes) and codes.has(missing.code))
  }

pub fn MissingWidths.new() -> MissingWidths { MissingWidths {} }

pub fn MissingWidths.is_empty(self) -> Bool { @codes_by_font.is_empty() }

// Returns whether this one is new.
pub fn MissingWidths.add(edit self, missing: MissingWidth) -> Bool {
  claim result == not (old @found).has(missing)
  claim @found == if result { old @found + [missing] } else { old @found }

  is_new = @codes_by_font.get_or_insert(missing.font_name, Set()).add(missing.code)
  if is_new { @found = proof_only(@found + [missing]) }
  is_new
}
