// dvi-inspect FILE --widths TABLE [--dpi N] [--pages LIST] [--counts PATTERN]
//             [--region LEFT,TOP,RIGHT,BOTTOM] [--find TEXT]
//
// Reads the two files, prints the report, and turns each failure into a message and an exit code.
must only panic explicitly

import cli
import io
import system
import ./damage { Damage }
import ./inspector { IncompleteTable }
import ./messages
import ./page_choice
import ./pixels { Resolution }
import ./region
import ./report
import ./search
import ./sieve { Selection, Sieve }
import ./spec/linking
import ./structure
import ./widths { BadLine, Widths }

// Lists where each character and rule of a DVI file lands, and checks the file's backpointers.
data Options {
  file: cli.File,
  widths: cli.File?,      // lines such as "cmr10 72 0.750002" (required, except with --pages none)
  dpi: Resolution = 300,  // pixels per inch
  pages: Text?,           // list only these pages, by place in the file, as in 2,5-7,40- or none
  counts: Text?,          // list only pages with these of TeX's counts, as in 3.*.-1
  region: Text?,          // list only marks within these pixels: LEFT,TOP,RIGHT,BOTTOM
  find: cli.AnyText?,     // list only characters that spell this, where \x0c is code 12
}

Options is cli.Cli {
  file as "FILE",
  widths as "-w --widths TABLE",
  dpi as "-r --dpi N",
  pages as "--pages LIST",
  counts as "--counts PATTERN",
  region as "--region EDGES",
  find as "--find TEXT"
}

table BadOption | message: Str {
  no_widths     | "--widths is needed"
  pages         | "--pages: must be none, or places from 1 and forward ranges, as in 2,5-7,40-"
  counts        | "--counts: must be one to ten fields, each a 32-bit number or *, as in 3.*.-1"
  region        | "--region: must be LEFT,TOP,RIGHT,BOTTOM, in 32-bit numbers that don't run backwards"
  find          | `--find: must be printable ASCII, not all spaces, with a backslash only as in \x0c`
}

fn Options.selection(self) -> Selection fails BadOption {
  var selection = Selection {}
  if @pages is some(text) {
    selection.pages.ranges = page_choice.parse_ranges(text) else fail BadOption.pages
  }

  if @counts is some(text) {
    selection.pages.counts = page_choice.parse_counts(text) else fail BadOption.counts
  }

  if @region is some(text) {
    selection.region = region.parse(text) else fail BadOption.region
  }

  if @find is some(given) {
    selection.query = search.parse(given.text()) else fail BadOption.find
  }

  if @widths is none and not selection.pages.is_no_pages() { fail BadOption.no_widths }
  selection
}

const exit_sound: u8 = 0
const exit_damaged: u8 = 1
const exit_cannot_inspect: u8 = 2

// A DVI file's pointers are signed 32-bit numbers, so they can't reach any further than this.
const max_input_size = 1 << 31

// No input, even an endless one, is read beyond 2 GiB.
claim before io.Reader.read_all(_, max_bytes) { max_bytes <= 1 << 31 }
claim before io.Reader.fill(_, count) { count <= 1 << 31 }
claim never uses files except [io.reader, io.Reader.read_all, io.Reader.fill]

fn main() -> u8 {
  // `with_stdout` only returns once all that it was given has been written. So unless the exit code
  // says otherwise, no part of a report is lost.
  claim if io.with_stdout called { io.with_stdout returned _ or result == exit_cannot_inspect }
  claim io.with_stdout.calls.size <= 1
  claim never uses Stdout except [io.with_stdout, cli.read, cli.report]

  // Apart from `--help`, only a file that earns the `ok:` line exits with 0.
  claim if result == 0 { report.verdict called or cli.report called }

  options = cli.read<Options>("dvi-inspect", reject_repeats: true) catch e { return cli.report(e) }

  // Failures are handled inside, since `with_stdout` only checks the output if its closure
  // succeeds.
  var exit_code = exit_sound
  io.with_stdout(add => {
    run(options, add) catch e {
      exit_code = if e is Damage(_) { exit_damaged } else { exit_cannot_inspect }
      match e {
        BadOption(bad) => complain(none, "{bad.message} (see --help)")
        BadLine(bad) => complain(options.widths, "line {bad.number}: {bad.mistake.message}")
        Damage(found) => complain(options.file, found.text())
        IncompleteTable(_) => {}       // Each missing width has been named already.
        io.Error(error) => fail error  // This is told below, as a failure of the last write is.
      }
    }
  }) catch e {
    return io.report(exit_cannot_inspect, "dvi-inspect: {e}")
  }

  exit_code
}

fn run(options: Options, add: fn([u8]) fails io.Error) {
  selection = options.selection()
  if selection.query is some(query) and query.has_ligature_letters {
    warn(none, messages.ligatures)
  }

  file = read_dvi(options.file.path())
  table = if options.widths is some(given) { read_widths(given.path()) } else { Widths() }
  print_report(options, selection, file, table, add)
}

// Refuses another kind of file by its first byte, since the rest may be huge.
fn read_dvi(path: Path) -> List<u8> {
  var input = io.reader(path)
  _ = input.fill(1)
  structure.check_first_byte(input.buffered())
  input.read_all(max_input_size)
}

fn read_widths(path: Path) -> Widths {
  widths.parse(io.reader(path).read_all(max_input_size).utf8_lossy())
}

fn print_report(
  options: Options,
  selection: Selection,
  file: [u8],
  table: Widths,
  add: fn([u8]) fails io.Error,
) {
  claim before report.verdict(_) { linking.is_linked(file) }
  claim if succeeds { linking.is_linked(file) }

  is_narrowed = selection.narrows()
  var narrowing = Sieve(selection)
  page_count = inspector.inspect(file, table, options.dpi, selection.pages, (offset, notice) => {
    match notice {
      :finding(finding) if is_narrowed =>
        narrowing.sift(offset, finding, (at, kept) => add(report.line(at, kept, options.dpi)))
      :finding(finding) => add(report.line(offset, finding, options.dpi))
      :missing_width(missing) => complain(options.widths, messages.missing_width(offset, missing))
      :zeros(start) => warn(options.file, messages.overwritten(start))
    }
  })

  if is_narrowed { add(report.tally(narrowing.tally(page_count))) }

  add(report.verdict(page_count))
}

// Prints a message on standard error, after the name of any file that it's about.
fn complain(about: cli.File?, message: Str) {
  line = system.unquoted_line(message)
  if about is some(file) {
    Log.line("dvi-inspect: {file}: {line}")
  } else {
    Log.line("dvi-inspect: {line}")
  }
}

// A warning changes neither the report nor the exit code.
fn warn(about: cli.File?, message: Str) { complain(about, "warning: {message}") }
