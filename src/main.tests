// Runs the real main on a simulated machine. The tests of a plain run are here, and the rest are in
// end_to_end/, by subject.
import server/scenarios { CommandResult, run_command, start_command }
import ./testing/example { hello, hello_report, hello_widths }
import ./testing/stderr { damaged }

// Runs a test's commands on a machine that has these two files, as in.dvi and table.
pub fn with_files(file: [u8], table: [u8], scene: fn()) {
  scenarios.run(main, autostart: false, () => {
    scenarios.write_file("in.dvi", file)
    scenarios.write_file("table", table)
    scene()
  })
}

// Runs one command where in.dvi is a line of text, and the table is empty.
pub fn run_on_text(arguments: Str, text: Str = "Hello world\n") -> CommandResult {
  var result = CommandResult {}
  with_files(text, "", () => { result = run_command(arguments) })
  result
}

// What `run_on_text` gives if the command line is accepted, and so the file is read.
pub fn not_dvi() -> CommandResult {
  problem = "this isn't a DVI file, since it doesn't begin with a preamble"
  CommandResult { exit_code: 1, stderr: damaged(0, problem) }
}

test "the example is listed in full" with scenarios {
  with_files(hello, hello_widths, () => {
    expect run_command("in.dvi --widths table")
      == CommandResult { stdout: hello_report.utf8_lossy() }
  })
}

test "the resolution can be chosen" with scenarios {
  with_files(hello, hello_widths, () => {
    listing = run_command("in.dvi -w table --dpi 72.27").stdout
    expect listing.contains(" dpi=72.27 ")
    expect listing.contains("\n92:   char h=491521 v=655360 hh=8 vv=10 ")
  })
}

test "a reader that goes away ends the tool with 141" with scenarios {
  with_files(hello, hello_widths, () => {
    process = start_command("in.dvi -w table")
    process.close_output()
    expect process.wait_for_exit(1m) == 141
  })
}
