// The warning for a stretch of zeros.
import server/scenarios { CommandResult, run_command }
import ../main { with_files }
import ../testing/example { hello_widths, hello_with_zeros, report_before }
import ../testing/sample_files { dvi, font, hex }
import ../testing/small_tables { full_table }
import ../testing/stderr { damaged, no_width, zeros_warning }
import ../testing/zeroed_files { Piece, Pieces, file_with_zeros }

test "64 zeros in a row get one warning, on any page and with any table" with scenarios {
  (count, warning) =
    each<(Int, Text)>((63, ""), (64, zeros_warning(187)), (200, zeros_warning(187)))
  with_files(hello_with_zeros(count), hello_widths, () => {
    for options in ["--pages none", "--pages 1"] {
      run = run_command("in.dvi -w table {options}")
      expect run.exit_code == 0 and run.stderr == warning
      expect run.stdout.ends_with("\nok: 2 pages, and every backpointer matches\n")
    }

    expect run_command("in.dvi -w table") == CommandResult {
      exit_code: 2,
      stdout: report_before(188),
      stderr: no_width("cmr10", 0, 187) + warning,
    }

    scenarios.write_file("table", concat([hello_widths, "cmr10 0 0.625"]))
    full = run_command("in.dvi -w table")
    expect full.exit_code == 0 and full.stderr == warning and full.stdout.count("code=0\n") == count
  })
}

test "zeros are told of as far as the check goes, and before the damage" with scenarios {
  far = "92 7fffffc0"  // From here, the 64th character that's one unit wide goes too far.
  (page, size, warning, damaged_at) = each<(Str, Int, Text, Int)>(
    ("ab", 78 + 64, zeros_warning(78), 78 + 64),
    ("ab", 78 + 63, "", 78 + 63),
    ("8a", 300, "", 78),
    ("ab 8e", 300, "", 78),
    ("ab {far}", 300, zeros_warning(83), 83 + 63),
    ("ab {far} 01", 300, "", 84 + 62),
  )

  file = dvi([hex(page) + List.filled(300, u8(0))], font(0, "f", 2))
  with_files(file[..size], full_table(), () => {
    run = run_command("in.dvi -w table")
    expect run.exit_code == 1 and run.stderr.count("\n") == warning.count("\n") + 1
    expect run.stderr.starts_with(warning + damaged(damaged_at, "").trim_suffix("\n"))
  })
}

fn expect_warnings_on_zeros(pieces: Pieces) {
  (file, zeros) = file_with_zeros(pieces)
  starts = zeros.keys().filter(
    at => not zeros.has(at - 1) and List.filled_by(64, i => at + i).all(later => zeros.has(later))
  )
  with_files(file, "f 0 0.5", () => {
    scenarios.write_file("empty", "")
    for options in [
      "-w table", "-w empty", "--pages none", "-w empty --pages 2", "-w table --find a",
    ] {
      run = run_command("in.dvi {options}")
      warnings = run.stderr.lines().filter(line => not line.contains("no width for"))
      expect warnings.map(line => "{line}\n") == starts.map(at => zeros_warning(at))
    }
  })
}

test "each stretch of zeros gets one warning, whatever the table and the options" (pieces: Pieces)
    with scenarios {
  expect_warnings_on_zeros(pieces)
}

test "only a command that's the byte 0 adds to a stretch of zeros" with scenarios {
  between = each<Piece>(:zero, :new_page, :nop, :long_zero, :move, :rule, :special)
  expect_warnings_on_zeros([:stretch(each(63, 64)), between, :stretch(each(63, 64))])
}
