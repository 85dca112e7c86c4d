// Tracks where the next mark lands on a page, in file units and in pixels.
import ./commands { Distance, Spacing }
import ./damage { Problem }
import ./pixels { Pixels, Scale }
import ./spec/typesetting { Registers }

// Everything that a push saves. A page starts with all of it at zero.
pub type Position {
  pub readonly h: i32 = 0,      // file units to the right
  pub readonly v: i32 = 0,      // file units down
  pub readonly hh: Pixels = 0,  // pixels to the right, which isn't always h rounded
  spacings: [i32; 4] = [0; 4],  // w, x, y and z
}

pub spec fn Position.registers(self) -> Registers {
  Registers {
    h: @h,
    v: @v,
    hh: @hh,
    w: @spacings[0],
    x: @spacings[1],
    y: @spacings[2],
    z: @spacings[3],
  }
}

// A move is large if it's a thin space or more to the right, or four or more to the left. Those are
// gaps between words and backspaces, where smaller moves are kerns. The numbers are DVItype's.
const thin_spaces_per_font_size = 6
const thin_spaces_in_large_backspace = 4

// With no font selected, `font_size` is 0 and every move is large.
fn is_large_move(length: i32, font_size: i32) -> Bool {
  thin_space = Int(font_size) / thin_spaces_per_font_size
  length >= thin_space or length <= -thin_spaces_in_large_backspace * thin_space
}

pub fn Position.pass_character(edit self, width: i32, scale: Scale) fails Problem {
  claim fails == (not is_in_range(old @h + width))
  claim if succeeds {
    self == Position { ..old self, h: @h, hh: @hh }
      and @h == old @h + width
      and @hh == old @hh + scale.round(width)
  }

  claim (drift(self, scale) - drift(old self, scale)).abs() <= 1

  // Without this, the claim on drift takes a long search.
  proof pixels.rounds_apart(scale, @h, width)
  @advance(width, scale.round(width))
}

// The pixel position advances by the rule's width as it's drawn, so that what follows touches it.
pub fn Position.pass_rule(edit self, width: i32, scale: Scale) fails Problem {
  claim fails == (not is_in_range(old @h + width))
  claim if succeeds {
    self == Position { ..old self, h: @h, hh: @hh }
      and @h == old @h + width
      and @hh == old @hh + scale.round_up(width)
  }

  claim (drift(self, scale) - drift(old self, scale)).abs() <= 1

  // Without this, the claim on drift takes a long search.
  proof pixels.rounds_up_apart(scale, @h, width)
  @advance(width, scale.round_up(width))
}

pub fn Position.move_right(edit self, distance: Distance, font_size: i32, scale: Scale)
    fails Problem {
  claim fails == (not is_in_range(old @h + length_of(distance, old self)))
  claim if succeeds {
    @h == old @h + length_of(distance, old self) and @v == old @v
  }

  claim if succeeds {
    if -4 * (font_size / 6) < length_of(distance, old self) < font_size / 6 {
      @hh == old @hh + scale.round(length_of(distance, old self))
    } else {
      @hh == scale.round(@h)
    }
  }

  claim if succeeds { has_spacings_after(self, distance, old self) }
  claim drift(self, scale).abs() <= drift(old self, scale).abs() + 1

  length = @resolve(distance)
  if is_large_move(length, font_size) {
    @h = add_length(@h, length)
    @hh = scale.round(@h)
  } else {
    // Without this, the claim on drift takes a long search.
    proof pixels.rounds_apart(scale, @h, length)
    @advance(length, scale.round(length))
  }
}

pub fn Position.move_down(edit self, distance: Distance) fails Problem {
  claim fails == (not is_in_range(old @v + length_of(distance, old self)))
  claim if succeeds { @v == old @v + length_of(distance, old self) }
  claim if succeeds { has_spacings_after(self, distance, old self) }
  claim @h == old @h and @hh == old @hh

  length = @resolve(distance)
  @v = add_length(@v, length)
}

// Returns the length of a move, and stores it if the move says to.
fn Position.resolve(edit self, distance: Distance) -> i32 {
  match distance {
    :given(length) => length
    :reuse(spacing) => @spacings[Int(spacing)]
    :store(spacing, length) => {
      @spacings[Int(spacing)] = length
      length
    }
  }
}

fn Position.advance(edit self, length: i32, pixels: Pixels) {
  @h = add_length(@h, length)
  @hh = @hh.checked_add(pixels) else panic("hh strays from h by at most a pixel for each command")
}

// The format keeps positions in 32 bits.
fn add_length(coordinate: i32, length: i32) -> i32 {
  coordinate.checked_add(length) else fail Problem.position_overflow
}

spec fn is_in_range(coordinate: Int) -> Bool { -0x8000_0000 <= coordinate <= 0x7fff_ffff }

// How far the pixel position is from the exact one, rounded.
spec fn drift(position: Position, scale: Scale) -> Int { position.hh - scale.round(position.h) }

spec fn length_of(distance: Distance, position: Position) -> i32 {
  match distance {
    :given(length) | :store(_, length) => length
    :reuse(spacing) => position.spacings[Int(spacing)]
  }
}

// A move changes a spacing only if it stores that very one.
spec fn has_spacings_after(position: Position, distance: Distance, before: Position) -> Bool {
  every spacing: Spacing {
    length_of(:reuse(spacing), position) == match distance {
      :store(stored, length) if stored == spacing => length
      else => length_of(:reuse(spacing), before)
    }
  }
}

// The position, and those that were pushed. Only `push` and `pop` can reach the stack.
pub type Pen { pub position: Position = Position {}, saved: List<Position> = [] }

pub fn Pen.new() -> Pen { Pen {} }

pub fn Pen.depth(self) -> Size { @saved.size }

pub spec fn Pen.stack(self) -> [Registers] { @saved.map(position => position.registers()) }

pub fn Pen.push(edit self) {
  claim @saved == old @saved + [old @position] and @position == old @position

  @saved.push(@position)
}

pub fn Pen.pop(edit self) fails Problem {
  claim fails == (old @saved).is_empty()
  claim if succeeds { @saved + [@position] == old @saved }

  @position = @saved.pop() else fail Problem.pop_without_push
}
