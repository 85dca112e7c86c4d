// Which command lines are accepted, and how the others are refused.
import server/scenarios { CommandResult, run_command }
import ../main { not_dvi, run_on_text, with_files }
import ../testing/example { hello, hello_widths, narrowed }
import ../testing/stderr { ligature_warning }

test "a bad table, file name or option exits with 2" with scenarios {
  (arguments, message) = each(
    ("in.dvi -w table", "table: line 2: expected a font name, a character code and a width"),
    ("x -w table", `"x": no such file or folder`),
    ("in.dvi -w x", `"x": no such file or folder`),
    ("in.dvi", "--widths is needed (see --help)"),
    ("in.dvi -w table --dpi 0", "--dpi: must be above 0 and at most 1000000 (see --help)"),
  )

  with_files(hello, "# widths\ncmr10 72", () => {
    expect run_command(arguments)
      == CommandResult { exit_code: 2, stderr: "dvi-inspect: {message}\n" }
  })
}

test "a malformed value is refused by its option's name, before any file is read" with scenarios {
  (option, value) = each(
    ("--pages", "1,3-2"),
    ("--pages", "''"),
    ("--pages", "-3"),
    ("--counts", "1..2"),
    ("--counts", "-*"),
    ("--region", "2,0,1,0"),
    ("--region", "0,0,+1,1"),
    ("--find", "' '"),
    ("--find", `'a\b'`),
  )

  with_files(hello, "", () => {
    run = run_command("absent.dvi {each("-w table", "")} {option} {value}")
    expect run.exit_code == 2 and run.stdout == "" and run.stderr.lines().size == 1
    expect run.stderr.starts_with("dvi-inspect: {option}")
  })
}

test "a resolution has at most three decimal places" with scenarios {
  run = run_on_text("in.dvi -w table --dpi 72.2701")
  expect run.exit_code == 2 and run.stdout == "" and run.stderr.contains("--dpi")
}

test "well-formed options get as far as reading the file" with scenarios {
  options = each(
    `-w table --pages 40-,2,5-7,6 --counts -3.*.0 --region -10,-20,-10,300 --find 'the \x0Cle'`,
    "-w table -r 1000000 --pages 007- --counts 01.* --region -01,00,01,02",
    "--pages none",
  )

  expect run_on_text("in.dvi {options}") == not_dvi()
}

test "an option that's given twice is refused by its name, before any file is read" with scenarios {
  (options, name) = each(
    ("-w table --pages 1 --pages 2", "--pages"),
    ("-w table --pages=1 --counts 1 --pages 1", "--pages"),
    ("-w table --widths table", "--widths"),
    ("--widths x -wtable", "--widths"),
    ("-w table -r 300 --dpi 300", "--dpi"),
    ("-w table --dpi 72 -r600", "--dpi"),
    ("-w table --counts 1 --counts 1", "--counts"),
    ("-w table --region 0,0,0,0 --region 0,0,1,1", "--region"),
    ("-w table --find file --find file", "--find"),
    ("-w table --find --find --find a", "--find"),
  )

  with_files(hello, hello_widths, () => {
    expect run_command("{each("in.dvi", "absent.dvi")} {options}") == CommandResult {
      exit_code: 2,
      stderr: "dvi-inspect: {name} was given twice (see --help)\n",
    }
  })
}

test "the argument after --find is its text, and not a second option" with scenarios {
  with_files(hello, hello_widths, () => {
    expect run_command("in.dvi -w table --find {each("--find", "-w", "--widths=table")}").stdout
      == narrowed([0], 0, 0).stdout
  })

  expect run_on_text("in.dvi -w table --find --find")
    == CommandResult { ..not_dvi(), stderr: ligature_warning + not_dvi().stderr }
}

test "UTF-8 changes no refusal" with scenarios {
  expect run_on_text("in.dvi -w table", "÷ Maß 図\n") == not_dvi()
  expect run_on_text(`in.dvi --find 'caf\xc3\xa9' -w table`) == not_dvi()
  for (arguments, words) in [("in.dvi --find café", "--find"), ("résumé.dvi", "résumé.dvi")] {
    run = run_on_text("{arguments} -w table")
    expect run.exit_code == 2 and run.stdout == "" and run.stderr.contains(words)
  }
}
