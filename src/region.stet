// The part of each page that the user has chosen, by `--region`.
import ./inspector { PixelSize, Place }
import ./numbers

// In pixels, with the edges included.
pub data Region { left: i32, top: i32, right: i32, bottom: i32 } where left <= right, top <= bottom

// Reads "LEFT,TOP,RIGHT,BOTTOM".
pub fn parse(text: Str) -> Region? {
  edges = text.split(',').map(edge => numbers.parse(edge))
  [some(left), some(top), some(right), some(bottom)] = edges else return none
  if right < left or bottom < top { return none }
  Region { left, top, right, bottom }
}

// Whether any pixel of a mark is inside. A visible rule has a size, and reaches up and to the right
// from its place. Any other mark counts as the one pixel at its place.
pub fn Region.touches(self, place: Place, size: PixelSize?) -> Bool {
  claim result == any across: Int {
    any down: Int {
      @has_pixel(across, down) and covers(place, size, across, down)
    }
  }

  // If any of the mark's pixels is inside, then so is this one.
  spec x = max(Int(place.hh), Int(@left))
  spec y = min(Int(place.vv), Int(@bottom))
  prove if covers(place, size, x, y) and x <= @right and y >= @top { @has_pixel(x, y) }

  width = size?.width else 1
  height = size?.height else 1
  @left - width < place.hh <= @right and @top <= place.vv < @bottom + height
}

spec fn Region.has_pixel(self, across: Int, down: Int) -> Bool {
  @left <= across <= @right and @top <= down <= @bottom
}

spec fn covers(place: Place, size: PixelSize?, across: Int, down: Int) -> Bool {
  rule = size else return across == place.hh and down == place.vv
  place.hh <= across <= place.hh + rule.width - 1 and place.vv - rule.height + 1 <= down <= place.vv
}
