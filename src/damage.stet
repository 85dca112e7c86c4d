// The ways in which a DVI file can be wrong, and how each is explained to the user.

// `offset` is where the command at fault starts, counted in bytes from 0.
pub data Damage { offset: Int, problem: Problem }

pub type Problem = cut_short | undefined_opcode(u8)

Damage is Shown {
  fn text(self) -> Text { "damaged at byte {@offset}: {explain(@problem)}" }
}

fn explain(problem: Problem) -> Text {
  match problem {
    :cut_short => "the file ends before this command is complete"
    :undefined_opcode(opcode) => "opcode {opcode} isn't a DVI version 2 command"
  }
}
