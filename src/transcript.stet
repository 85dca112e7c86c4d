// A record of what has been listed, for the claims to read. It takes no time or memory in a build.
import ./inspector { Finding }
import ./typesetting { Entry }

pub type Transcript { pub readonly entries: ProofOnly<List<Entry>> = proof_only([]) }

pub fn Transcript.new() -> Transcript { Transcript {} }

// Listing a finding is the only way to add it to the record.
pub fn Transcript.pass_on<E>(
  edit self,
  offset: Size,
  finding: Finding,
  list: fn(Size, Finding) fails E,
) fails E {
  claim @entries == old @entries + [Entry { offset, item: finding.as_item() }]

  @entries = proof_only(@entries + [Entry { offset, item: finding.as_item() }])
  list(offset, finding)
}
