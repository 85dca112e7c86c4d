// A record of what has been told, for the claims to read. It takes no time or memory in a build.
import ./inspector { Notice }
import ./spec/typesetting { Entry }

// The zeros are recorded apart, because the claims compare them with another account. The entries
// depend on the table and the choice of pages, and the zeros only on the file's bytes.
pub type Transcript {
  pub readonly entries: ProofOnly<List<Entry>> = proof_only([]),
  pub readonly zeros: ProofOnly<List<Int>> = proof_only([]),  // where each stretch of them starts
}

pub fn Transcript.new() -> Transcript { Transcript {} }

pub spec fn Transcript.names_a_width(self) -> Bool {
  any entry in @entries { entry.item is :missing_width(_) }
}

// Passing a notice on is the only way to add it to the record.
pub inline fn Transcript.pass_on<E>(
  edit self,
  offset: Size,
  notice: Notice,
  tell: fn(Size, Notice) fails E,
) fails E {
  claim @entries == old @entries + entries_for(offset, notice)
  claim @zeros == old @zeros + zeros_for(notice)

  @entries = proof_only(@entries + entries_for(offset, notice))
  @zeros = proof_only(@zeros + zeros_for(notice))
  tell(offset, notice)
}

spec fn entries_for(offset: Int, notice: Notice) -> [Entry] {
  if notice.as_item() is some(item) { [Entry { offset, item }] } else { [] }
}

spec fn zeros_for(notice: Notice) -> [Int] {
  if notice is :zeros(start) { [start] } else { [] }
}
