// A record of what has been told, for the claims to read. It takes no time or memory in a build.
import ./inspector { Notice }
import ./typesetting { Entry }

pub type Transcript {
  pub readonly entries: ProofOnly<List<Entry>> = proof_only([]),
  pub readonly zeros: ProofOnly<List<Int>> = proof_only([]),  // where each stretch of them starts
}

pub fn Transcript.new() -> Transcript { Transcript {} }

pub spec fn Transcript.names_a_width(self) -> Bool {
  any entry in @entries { entry.item is :missing_width(_) }
}

// Passing a notice on is the only way to add it to the record.
pub fn Transcript.pass_on<E>(
  edit self,
  offset: Size,
  notice: Notice,
  tell: fn(Size, Notice) fails E,
) fails E {
  claim @entries == old @entries + [Entry { offset, item: notice.as_item() }]

  @entries = proof_only(@entries + [Entry { offset, item: notice.as_item() }])
  tell(offset, notice)
}

// The same goes for a stretch of zeros.
pub fn Transcript.pass_on_zeros(edit self, start: Size, warn: fn(Size)) {
  claim @zeros == old @zeros + [start]

  @zeros = proof_only(@zeros + [start])
  warn(start)
}
