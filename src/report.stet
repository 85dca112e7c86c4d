// The report's layout. Each line has a command's byte offset, what it is, and then named values.
import ./commands { Preamble, Units }
import ./escaping
import ./inspector { Finding, Place }
import ./page_lines { Tally }
import ./pixels { Resolution }
import ./spec/ascii
import ./spec/spelling

pub fn line(offset: Size, finding: Finding, resolution: Resolution) -> Text {
  claim spelling.is_safe_line(result.bytes)

  // Only the file's own UTF-8, in the comment or a special, takes a line beyond ASCII.
  claim match finding {
    :preamble(preamble) if not preamble.comment.is_ascii() => true
    :special(_, bytes) if not bytes.is_ascii() => true
    else => ascii.is_plain_line(result.bytes)
  }

  // Their lines end with the whole of their text.
  claim if finding is :preamble(Preamble { comment: bytes, .. }) | :special(_, bytes) {
    result.bytes.ends_with(['"'] + spelling.spelled(bytes, 0) + ['"', '\n'])
  }

  description = match finding {
    :preamble(preamble) => "preamble version={preamble.version} {units_text(preamble.units)}"
      + " dpi={dpi_text(resolution)} comment={quoted(preamble.comment)}"
    :font(font) => "font {font.number} name={font.name} size={font.size} design={font.design_size}"
      + " checksum={font.checksum}"
    :page(number, page) =>
      "page {number} counts={counts_text(page.counts)} previous={page.previous_page}"
    :character(place, font, code) =>
      "  char {place_text(place)} font={font.number} name={font.name} code={code}{as_ascii(code)}"
    :rule(place, rule, pixels) => {
      drawn = if pixels is some(size) { "pixels={size.width}x{size.height}" } else { "invisible" }
      "  rule {place_text(place)} width={rule.width} height={rule.height} {drawn}"
    }
    :special(place, bytes) => "  special {place_text(place)} {quoted(bytes)}"
    :postamble(postamble) => "postamble last={postamble.last_page} pages={postamble.page_count}"
      + " depth={postamble.max_depth} height={postamble.max_height} width={postamble.max_width}"
    :trailer(trailer) => "trailer postamble={trailer.postamble}"
  }

  "{offset}: {description}\n"
}

// In a narrowed report, this comes just before the verdict.
pub fn tally(listed: Tally) -> Text {
  claim ascii.is_plain_line(result.bytes)

  counts = "listed: pages={listed.pages} marks={listed.marks}"
  if listed.unchecked_pages == 0 { return "{counts}\n" }
  "{counts} (positions not checked on {pages_text(listed.unchecked_pages)})\n"
}

// Only the report of a sound file ends with this line.
pub fn verdict(page_count: Int) -> Text {
  claim ascii.is_plain_line(result.bytes)

  "ok: {pages_text(page_count)}, and every backpointer matches\n"
}

fn pages_text(count: Int) -> Text {
  if count == 1 { "1 page" } else { "{count} pages" }
}

fn dpi_text(resolution: Resolution) -> Text {
  claim ascii.is_plain(result.bytes)

  resolution.text().without_trailing_zeros()
}

fn units_text(units: Units) -> Text {
  claim ascii.is_plain(result.bytes)

  "units={units.numerator}/{units.denominator} magnification={units.magnification}"
}

fn place_text(place: Place) -> Text { "h={place.h} v={place.v} hh={place.hh} vv={place.vv}" }

// Leaves out the zeros at the end, as TeX does when it logs a page.
fn counts_text(counts: [i32; 10]) -> Text {
  last = counts.find_last_where(count => count != 0) else 0
  counts[..last + 1].map(count => "{count}").join(".")
}

// This is only a hint, since a font may put any glyph at any code.
fn as_ascii(code: i32) -> Text {
  if u8.of(code) is some(byte) and byte is '!'..='~' { " ({Char(byte)})" } else { "" }
}

fn quoted(bytes: [u8]) -> Text { "\"{escaping.as_text(bytes)}\"" }
