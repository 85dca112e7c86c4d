// How damage is told, and that no table and no choice of pages hides it.
import server/scenarios { CommandResult, run_command }
import ../main { with_files }
import ../testing/example { hello, hello_report, hello_widths, lines_at, report_before }
import ../testing/faulty_files { Fault, SoundCommand, faulty_file }
import ../testing/sample_files { number, patched }
import ../testing/small_tables { Known, full_table, table_of }
import ../testing/stderr { damaged, lacking, ligature_warning, no_width, zeros_warning }

test "a damaged file is listed as far as the damage" with scenarios {
  (at, offset, problem) = each(
    (61, 20, "this page's backpointer is 7, but no page comes before it, so it should be -1"),
    (161, 120, "this page's backpointer is 7, but the previous page starts at byte 20"),
    (189, 188, "the postamble's backpointer is 7, but the last page starts at byte 120"),
    (239, 238, "the trailer's backpointer is 7, but the postamble starts at byte 188"),
  )

  with_files(patched(hello, at, number(7)), hello_widths, () => {
    expect run_command("in.dvi -w table") == CommandResult {
      exit_code: 1,
      stdout: report_before(offset),
      stderr: damaged(offset, problem),
    }
  })
}

test "damage is found on a page that isn't chosen" with scenarios {
  with_files(patched(hello, 96, [138]), "", () => {
    expect run_command("in.dvi -w table --pages 2") == CommandResult {
      exit_code: 1,
      stdout: lines_at([0]),
      stderr: damaged(109, "this pop has no push to match it"),
    }
  })
}

test "a font's folder and name are compared only after they're joined" with scenarios {
  // The postamble's font becomes "mr10" in the folder "c".
  with_files(patched(hello, 231, [1, 4]), hello_widths, () => {
    expect run_command("in.dvi -w table") == CommandResult { stdout: hello_report.utf8_lossy() }
  })
}

test "a missing width doesn't hide a wrong backpointer" with scenarios {
  with_files(patched(hello, 161, number(21)), "cmr10 72 0.750002", () => {
    expect run_command("in.dvi -w table") == CommandResult {
      exit_code: 1,
      stdout: report_before(92),
      stderr: lacking([101, 108, 111, 119, 114, 100])
        + damaged(120, "this page's backpointer is 21, but the previous page starts at byte 20"),
    }
  })
}

test "a missing width doesn't hide a stray pop, an undefined font or a low depth" with scenarios {
  (at, byte, offset, problem) = each(
    (96, 138, 109, "this pop has no push to match it"),
    (185, 172, 185, "font 1 is selected before it's defined"),
    (214, 0, 188, "the postamble's stack depth is 0, but the pages need 1"),
  )

  with_files(patched(hello, at, [u8(byte)]), "", () => {
    run = run_command("in.dvi -w table")
    expect run.exit_code == 1 and run.stdout == report_before(91)
    expect run.stderr.ends_with("\n" + damaged(offset, problem))
  })
}

test "damage in the postamble is told after every missing width" with scenarios {
  with_files(patched(hello, 214, [0]), "", () => {
    expect run_command("in.dvi -w table") == CommandResult {
      exit_code: 1,
      stdout: report_before(91),
      stderr: lacking([72, 101, 108, 111, 119, 114, 100, 50])
        + damaged(188, "the postamble's stack depth is 0, but the pages need 1"),
    }
  })
}

test "with every kind of message at once, each comes in its turn and damage is last"
    with scenarios {
  with_files(concat([hello[..187], List.filled(64, u8(0)), hello[187..]]), hello_widths, () => {
    expect run_command("in.dvi -w table --find fl") == CommandResult {
      exit_code: 1,
      stdout: lines_at([0]),
      stderr: ligature_warning
        + no_width("cmr10", 0, 187)
        + zeros_warning(187)
        + damaged(302, "the trailer's backpointer is 188, but the postamble starts at byte 252"),
    }
  })
}

test "whatever the table lacks, the same damage is told" (lead_up: List<SoundCommand>, known: Known)
    with scenarios {
  fault = each(Fault.all)
  with_files(faulty_file(lead_up, fault), full_table(), () => {
    full = run_command("in.dvi -w table")
    expect full.exit_code == 1 and full.stderr.contains(fault.words)

    scenarios.write_file("table", table_of(known))
    partial = run_command("in.dvi -w table")
    expect partial.exit_code == 1 and partial.stderr.ends_with(full.stderr)
    expect full.stdout.starts_with(partial.stdout)
  })
}

test "whatever is chosen, the same damage is told" (lead_up: List<SoundCommand>, known: Known)
    with scenarios {
  set_time_limit(120s)
  with_files(faulty_file(lead_up, each(Fault.all)), full_table(), () => {
    full = run_command("in.dvi -w table")
    scenarios.write_file("table", table_of(known))
    for options in [
      "--pages none",
      "--pages 2-",
      "--counts 1",
      "--region 0,0,0,0",
      `--find '\x00\x01'`,
    ] {
      run = run_command("in.dvi -w table {options}")
      expect run.exit_code == 1 and run.stderr.ends_with(full.stderr)
      expect run.stdout.lines().all(line => full.stdout.lines().has(line))
    }
  })
}
