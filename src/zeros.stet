// Watches for a long stretch of commands that are each the byte 0. That's a valid command, which
// sets character 0, but so many in a row suggest that the page was overwritten.
import ./spec/opcodes
import ./spec/stretches

// The claims don't use this, but their own `stretches.min_length`.
pub const min_stretch = 64

// `count` is how many of the latest commands were zeros.
pub type Zeros { pub readonly count: Size = 0 }

pub fn Zeros.new() -> Zeros { Zeros {} }

// Takes the next command, and returns where its stretch starts if that's only now long enough.
pub fn Zeros.advance(edit self, file: [u8], offset: Size) -> Size? {
  proved require offset < file.size and stretches.are_zeros(file, offset - @count, offset)

  spec next = opcodes.next_command(file, offset)
  claim if next <= file.size { stretches.are_zeros(file, next - @count, next) }
  claim if result is some(start) {
    stretches.completed_at(start) == offset
      and (old self).yet_to_find(file, offset) == [start] + @yet_to_find(file, next)
  } else {
    (old self).yet_to_find(file, offset) == @yet_to_find(file, next)
  }

  @count = if file[offset] == 0 { @count + 1 } else { 0 }
  if @count == min_stretch { offset + 1 - min_stretch } else { none }
}

// The stretches that the commands from `at` on would make long enough, starting in this state.
pub spec fn Zeros.yet_to_find(self, file: [u8], at: Int) -> [Int] {
  opaque

  claim if at == file.size { result.is_empty() }
  claim if at == 0 and @count == 0 { result == stretches.starts(file) }
  claim every start in result { stretches.completed_at(start) >= at }

  start = at - @count
  later = stretches.starts_from(file, at, @count > 0)
  last = stretches.completed_at(start)
  if start < at <= last and stretches.are_zeros(file, start, last + 1) {
    [start] + later
  } else {
    later
  }
}
