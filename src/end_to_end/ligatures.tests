// The warning for a text that has the letters of a ligature.
import server/scenarios { CommandResult, run_command }
import ../main { run_on_text, with_files }
import ../testing/example { hello, hello_widths, narrowed }
import ../testing/sample_files { dvi, font, hex }
import ../testing/stderr { ligature_warning }

test "a text with plain ff, fi or fl gets one warning, and the same report" with scenarios {
  with_files(hello, hello_widths, () => {
    for text in ["file", "office fly", `\x0cfl`] {
      expect run_command("in.dvi -w table --find '{text}'")
        == CommandResult { ..narrowed([0], 0, 0), stderr: ligature_warning }
    }

    for text in [`\x0cle`, `\xff`, `\x0file`, "of it", "File"] {
      expect run_command("in.dvi -w table --find '{text}'") == narrowed([0], 0, 0)
    }
  })
}

test "the warning on ligatures comes once the options are accepted, and first" with scenarios {
  for (file, exit_code, words) in [("in.dvi", 1, "damaged at byte 0"), ("x", 2, "no such file")] {
    run = run_on_text("{file} -w table --find file")
    expect run.exit_code == exit_code and run.stdout == ""
    expect run.stderr.strip_prefix(ligature_warning) is some(rest) and rest.contains(words)
  }

  for options in ["--find file", "-w table --find file --pages 0", `-w table --find 'file\'`] {
    run = run_on_text("in.dvi {options}")
    expect run.exit_code == 2 and not run.stderr.contains("warning:")
  }
}

// Returns the codes that TeX sets for a word in cmr10.
fn with_ligatures(word: Str) -> Text {
  var codes = "{word}"
  for (letters, code) in [("ffi", 14), ("ffl", 15), ("ff", 11), ("fi", 12), ("fl", 13)] {
    codes = codes.replace(letters, "{Char(u8(code))}")
  }

  codes
}

test "a word that TeX has set is found, or else I'm warned" with scenarios {
  word = List.filled_by(3, _ => each("f", "i", "l", "F", "e")).join("")
  with_files(dvi([concat([hex("ab"), with_ligatures(word)])], font(0, "cmr10", 1)), "", () => {
    scenarios.write_file("table", List.filled_by(128, code => "cmr10 {code} 0.5").join("\n"))
    run = run_command("in.dvi -w table --find {word}")
    is_found = run.stdout.contains("\nlisted: pages=1 ")
    expect run.exit_code == 0 and run.stderr == if is_found { "" } else { ligature_warning }
  })
}

test "neither an escape nor a space is a part of a ligature" with scenarios {
  pieces = List.filled_by(3, _ => each("f", "i", "l", " ", `\x66`, `\x69`, `\xff`, `\x0f`))
  has_pair = pieces[0] == "f" and pieces[1] is "f" | "i" | "l"
    or pieces[1] == "f" and pieces[2] is "f" | "i" | "l"
  with_files(dvi([]), "", () => {
    run = run_command("in.dvi -w table --find 'a{pieces.join("")}'")
    expect run.exit_code == 0 and run.stderr == if has_pair { ligature_warning } else { "" }
  })
}

test "plain letters straight after an escape get the warning" with scenarios {
  run = run_on_text(`absent.dvi -w table --find '\xfffi'`)
  expect run.exit_code == 2 and run.stdout == "" and run.stderr.starts_with(ligature_warning)
}
