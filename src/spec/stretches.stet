// Where a file has stretches of zeros, for the claims to use. This is in terms of its bytes alone,
// so no table and no choice of pages can change it.
import ./opcodes

// How many zeros in a row make a stretch. The program has its own number, `zeros.min_stretch`, so
// that a slip in either one fails the proofs.
pub const min_length = 64

// The command that makes a stretch long enough, given where it starts.
pub spec fn completed_at(start: Int) -> Int { start + min_length - 1 }

// The first command of each stretch, in order.
pub spec fn starts(file: [u8]) -> [Int] { starts_from(file, 0, false) }

// Steps through the commands from `at`, so that the zeros inside another command don't count.
pub spec fn starts_from(file: [u8], at: Int, follows_zero: Bool) -> [Int] {
  decreases max(file.size - at, 0)
  claim every start in result { at <= start < file.size }

  if at < 0 or at >= file.size { return [] }
  later = starts_from(file, opcodes.next_command(file, at), file[at] == 0)
  if not follows_zero and are_zeros(file, at, at + min_length) { [at] + later } else { later }
}

pub spec fn are_zeros(file: [u8], from: Int, to: Int) -> Bool {
  0 <= from <= to <= file.size and every at in from..to { file[at] == 0 }
}
