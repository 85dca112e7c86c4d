// What a run needs from the width table, and how it names the widths that are missing.
import server/scenarios { CommandResult, run_command }
import ../main { with_files }
import ../testing/example { hello, lines_at, narrowed, report_before }
import ../testing/sample_files { dvi, font, hex, number, patched }
import ../testing/small_tables { Bit }
import ../testing/stderr { damaged, lacking, no_width }

test "each missing width is named, and not guessed" with scenarios {
  with_files(hello, "cmr10 72 0.750002", () => {
    expect run_command("in.dvi -w table") == CommandResult {
      exit_code: 2,
      stdout: report_before(92),
      stderr: lacking([101, 108, 111, 119, 114, 100, 50]),
    }
  })
}

test "with an empty table, every width is named once" with scenarios {
  with_files(hello, "", () => {
    expect run_command("in.dvi -w table") == CommandResult {
      exit_code: 2,
      stdout: report_before(91),
      stderr: lacking([72, 101, 108, 111, 119, 114, 100, 50]),
    }
  })
}

test "widths are named as far as the damage, and no further" with scenarios {
  with_files(patched(hello, 96, [138]), "cmr10 72 0.750002", () => {
    expect run_command("in.dvi -w table") == CommandResult {
      exit_code: 1,
      stdout: report_before(92),
      stderr: lacking([101, 108, 111, 119, 114, 100])
        + damaged(109, "this pop has no push to match it"),
    }
  })
}

test "fonts of one name share a line, and neither a put nor a far move gets one" with scenarios {
  fonts = font(0, "a", 655_360) + font(1, "a", 786_432) + font(2, "b", 655_360)
  file = dvi([hex("ab 41 ac 41 85 42 ad 41 92 7fffffff 92 7fffffff")], fonts)
  with_files(file, "", () => {
    run = run_command("in.dvi -w table")
    expect run.exit_code == 2 and run.stderr == no_width("a", 65, 112) + no_width("b", 65, 118)
    expect run.stdout.lines().size == 5
    expect run.stdout.ends_with("\n66: page 1 counts=1 previous=-1\n")

    scenarios.write_file("table", "a 65 0.5\nb 65 0.5")
    filled = run_command("in.dvi -w table")
    expect filled.exit_code == 1
    expect filled.stderr == damaged(119, "this moves to a position that doesn't fit in 32 bits")
  })
}

test "a missing width is named as the table has to give it, however odd the name" with scenarios {
  // This is the longest name, with 255 bytes for its folder and 255 for its file.
  definition = concat([font(0, "", 1)[..14], hex("ffff"), hex("1b2023".repeat(170))])
  name = `\x1b\x20\x23`.repeat(170)
  with_files(dvi([hex("ab 41")], definition), "", () => {
    expect run_command("in.dvi -w table").stderr == no_width(name, 65, 587)
    scenarios.write_file("table", "{name} 65 0.5")
    expect run_command("in.dvi -w table").exit_code == 0
  })
}

type FontName = List<u8> where it.size <= 255

test "a line for each width that's named completes the table" (
  names: [FontName; 2],
  characters: List<(Bit, i32)>,
) with scenarios {
  page = characters.flat_map(((index, code)) => concat([[u8(171 + index), 131], number(code)]))
  with_files(dvi([page], font(0, names[0], 1) + font(1, names[1], 2)), "", () => {
    var table = ""
    for line in run_command("in.dvi -w table").stderr.lines() {
      character = line.trim_prefix("dvi-inspect: table: no width for ").cut_text(", which").0
      table.add("{character} 0.5\n")
    }

    // A table that gave a character twice would be refused.
    scenarios.write_file("table", table)
    filled = run_command("in.dvi -w table")
    expect filled.exit_code == 0 and filled.stderr == ""
  })
}

test "a chosen page needs only its own widths" with scenarios {
  options = each("--pages 2", "--pages 9,2-,2", "--counts 2.*.0", "--pages 1-2 --counts 2")
  with_files(hello, "cmr10 50 0.500002", () => {
    expect run_command("in.dvi -w table {options}")
      == narrowed([0, 120, 165, 186], 1, 2, unchecked: 1)
  })
}

test "a width that a chosen page lacks stops the listing" with scenarios {
  with_files(hello, "", () => {
    expect run_command("in.dvi -w table --counts 2.*.0")
      == CommandResult { exit_code: 2, stdout: lines_at([0, 120, 165]), stderr: lacking([50]) }
  })
}

test "a chosen page needs its widths outside the region too" with scenarios {
  with_files(hello, "", () => {
    expect run_command("in.dvi -w table --pages 2 --region 5,5,5,5")
      == CommandResult { exit_code: 2, stdout: lines_at([0]), stderr: lacking([50]) }
  })
}

test "only --pages none goes without a table, and one that's given is still read" with scenarios {
  with_files(hello, "cmr10 72", () => {
    expect run_command("in.dvi {each("--pages 1", "--pages 3", "--counts 9")}")
      == CommandResult { exit_code: 2, stderr: "dvi-inspect: --widths is needed (see --help)\n" }
    expect run_command("in.dvi -w table --pages none").stderr.contains("table: line 1: ")
  })
}

test "a width needs a digit before its point" with scenarios {
  with_files(hello, "cmr10 72 .75", () => {
    run = run_command("in.dvi -w table")
    expect run.exit_code == 2 and run.stdout == ""
    expect run.stderr.contains("line 1: the width must be a fraction")
  })
}
