// What it means for a file's backpointers to be right, in terms of its bytes alone. This is written
// from the format's definition for the claims to use, and shares nothing with the decoder.

// Steps through the commands from the first byte, which is how a page's real start is known.
pub spec fn is_linked(file: [u8]) -> Bool { is_linked_from(file, 0, -1, -1) }

// Whether every pointer from `at` to the trailer is right, given where the latest page and the
// postamble started, or -1 if they haven't.
pub spec fn is_linked_from(file: [u8], at: Int, last_page: Int, postamble: Int) -> Bool {
  decreases max(file.size - at, 0)

  if at < 0 or at >= file.size { return false }
  next = at + command_size(file, at)
  match file[at] {
    139 => pointer(file, at + 41) == last_page and is_linked_from(file, next, at, postamble)
    248 => pointer(file, at + 1) == last_page and is_linked_from(file, next, last_page, at)
    249 => pointer(file, at + 1) == postamble
    else => is_linked_from(file, next, last_page, postamble)
  }
}

// The number of bytes in the command that starts at `at`, including its opcode.
pub spec fn command_size(file: [u8], at: Int) -> Int {
  claim result >= 1

  opcode = byte(file, at)
  match opcode {
    128 | 133 | 143 | 148 | 153 | 157 | 162 | 167 | 235 => 2
    129 | 134 | 144 | 149 | 154 | 158 | 163 | 168 | 236 => 3
    130 | 135 | 145 | 150 | 155 | 159 | 164 | 169 | 237 => 4
    131 | 136 | 146 | 151 | 156 | 160 | 165 | 170 | 238 => 5
    132 | 137 => 9
    139 => 45
    239..=242 => 1 + (opcode - 238) + unsigned(file, at + 1, opcode - 238)
    243..=246 => {
      fixed = 15 + (opcode - 242)
      fixed + byte(file, at + fixed - 2) + byte(file, at + fixed - 1)
    }
    247 => 15 + byte(file, at + 14)
    248 => 29
    249 => 6
    else => 1
  }
}

pub spec fn pointer(file: [u8], at: Int) -> Int {
  value = unsigned(file, at, 4)
  if value < 0x8000_0000 { value } else { value - 0x1_0000_0000 }
}

pub spec fn unsigned(file: [u8], at: Int, size: Int) -> Int {
  one = byte(file, at)
  two = one * 256 + byte(file, at + 1)
  three = two * 256 + byte(file, at + 2)
  match size {
    1 => one
    2 => two
    3 => three
    else => three * 256 + byte(file, at + 3)
  }
}

pub spec fn byte(file: [u8], at: Int) -> Int {
  if 0 <= at < file.size { file[at] } else { 0 }
}
