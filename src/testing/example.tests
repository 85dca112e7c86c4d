// The example's three files, copies of it with changes, and parts of its report.
import server/scenarios { CommandResult }
import ./sample_files { hex, number, patched }

pub const hello: [u8] = embed "../../examples/hello.dvi"
pub const hello_widths: [u8] = embed "../../examples/widths.txt"
pub const hello_report: [u8] = embed "../../examples/hello.out"

// Returns the example with another comment and special, of the same sizes.
pub fn hello_with(comment: Str, special: Str) -> List<u8> {
  patched(patched(hello, 15, hex(comment)), 167, hex(special))
}

pub fn hello_in_utf8() -> List<u8> {
  hello_with("636166c3a9", "4d61c39f 20 e59bb3 20 f09d9bbc 21")
}

// Returns the example with zeros before the end of page 2, and the trailer's pointer mended.
pub fn hello_with_zeros(count: Int) -> List<u8> {
  mended = patched(hello, 239, number(188 + count))
  concat([mended[..187], List.filled(count, u8(0)), mended[187..]])
}

// Returns the example's report up to the line for this offset.
pub fn report_before(offset: Int) -> Text {
  whole = hello_report.utf8_lossy()
  (before, _) = whole.cut_text("\n{offset}: ")
  "{before}\n"
}

// Returns the lines of the example's report that begin with these offsets.
pub fn lines_at(offsets: [Int]) -> Text {
  var found = ""
  for line in hello_report.utf8_lossy().lines() {
    if offsets.any(offset => line.starts_with("{offset}: ")) { found.add("{line}\n") }
  }

  found
}

// Returns lines of the example's report, with another comment and special between the quotes.
pub fn showing(lines: Str, comment: Str, special: Str) -> Text {
  lines.replace("hello", comment).replace("color push Red", special)
}

// The result of a narrowed run on the example that lists these lines before the postamble. The
// counts are those of the `listed:` line.
pub fn narrowed(offsets: [Int], pages: Int, marks: Int, unchecked: Int = 0) -> CommandResult {
  note = match unchecked {
    0 => ""
    1 => " (positions not checked on 1 page)"
    else => " (positions not checked on {unchecked} pages)"
  }

  ending = "listed: pages={pages} marks={marks}{note}\nok: 2 pages, and every backpointer matches\n"
  CommandResult { stdout: lines_at(offsets) + lines_at([188, 217, 238]) + ending }
}
