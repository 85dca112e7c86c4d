// What the `listed:` line says of the pages whose positions weren't checked.
import server/scenarios { run_command }
import ../main { with_files }
import ../testing/example { hello, hello_widths }
import ../testing/sample_files { dvi, hex, patched }

test "the listed line says how many pages weren't chosen, and so had no position checked"
    with scenarios {
  with_files(patched(hello, 165, hex("92 7fffffff 92 7fffffff 8a8a8a8a8a8a")), hello_widths, () => {
    full = run_command("in.dvi -w table")
    expect full.exit_code == 1 and full.stderr.contains("damaged at byte 170: ")
    for (options, listed) in [
      ("--pages 1", "pages=1 marks=11 (positions not checked on 1 page)"),
      ("--counts 1", "pages=1 marks=11 (positions not checked on 1 page)"),
      ("--pages none", "pages=0 marks=0 (positions not checked on 2 pages)"),
    ] {
      run = run_command("in.dvi -w table {options}")
      expect run.exit_code == 0 and run.stderr == ""
      expect run.stdout.ends_with(
        "\nlisted: {listed}\nok: 2 pages, and every backpointer matches\n"
      )
    }
  })
}

test "the listed line has no such note if every page is chosen" with scenarios {
  (file, options, listed) = each<(List<u8>, Str, Str)>(
    (hello, "--pages 1-", "pages=2 marks=13"),
    (hello, "--region 0,0,0,0", "pages=1 marks=1"),
    (dvi([]), "--pages none", "pages=0 marks=0"),
  )

  with_files(file, hello_widths, () => {
    expect run_command("in.dvi -w table {options}").stdout.contains("\nlisted: {listed}\nok: ")
  })
}

test "a narrowed run finds a page that goes too far, or counts it as unchecked" with scenarios {
  options = [
    each("", "--pages none", "--pages 2", "--pages 1,3-", "--pages 1-"),
    each("", "--counts 2", "--counts *"),
    each("", "--region 5,5,5,5", "--find a"),
  ].join(" ")

  var passed = List<Text>()  // the reports that missed the damage
  with_files([], "", () => {
    for far_page in 0..3 {
      pages = List.filled_by(3, at => hex(if at == far_page { "92 7fffffff 8f 01" } else { "" }))
      scenarios.write_file("in.dvi", dvi(pages))
      run = run_command("in.dvi -w table {options}")
      if run.exit_code == 0 {
        passed.push(run.stdout)
      } else {
        expect run.exit_code == 1 and run.stderr.contains("doesn't fit in 32 bits")
      }
    }
  })

  expect passed.all(text => text.contains(" (positions not checked on {passed.size} page"))
}
