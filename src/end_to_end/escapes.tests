// How a special, the comment and a font's name are shown, whatever bytes they hold.
import server/scenarios { CommandResult, run_command }
import ../main { with_files }
import ../testing/example {
  hello, hello_in_utf8, hello_report, hello_widths, hello_with, narrowed, report_before, showing,
}
import ../testing/sample_files { dvi, font, hex, number, patched }
import ../testing/stderr { no_width }

test "the file's own text can't reach the terminal unescaped" with scenarios {
  file = dvi([hex("ef 04 1b 0a 22 ff ab 85 1b")], font(0, "a\u{1b}b", 1))
  with_files(file, "", () => {
    lines = run_command("in.dvi -w table").stdout
    expect lines.contains(`special h=0 v=0 hh=0 vv=0 "\x1b\n\"\xff"` + "\n")
    expect lines.contains(`char h=0 v=0 hh=0 vv=0 font=0 name=a\x1bb code=27` + "\n")
  })
}

test "UTF-8 of two, three and four bytes is shown as text, in any listing" with scenarios {
  (size, options, exit_code, lines) = each<(Int, Str, u8, Text)>(
    (hello.size, "", 0, hello_report.utf8_lossy()),
    (hello.size, "--region 0,0,0,0", 0, narrowed([0, 120, 165], 1, 1).stdout),
    (190, "", 1, report_before(188)),
  )

  with_files(hello_in_utf8()[..size], hello_widths, () => {
    run = run_command("in.dvi -w table {options}")
    expect run.exit_code == exit_code and run.stdout == showing(lines, "café", "Maß 図 𝛼!")
  })
}

test "what isn't well formed keeps its escapes, and spoils no text beside it" with scenarios {
  (file, comment, special) = each<(List<u8>, Str, Str)>(
    (
      hello_with("68656c6c6f", "e9 41 c0af eda080 f4908080 e282 22"),
      "hello",
      `\xe9A\xc0\xaf\xed\xa0\x80\xf4\x90\x80\x80\xe2\x82\"`,
    ),
    (
      hello_with("61626364 c3", "e2 c3a9 a9 5c786539 0a e282ac 20 c3"),
      `abcd\xc3`,
      `\xe2é\xa9\\xe9\n€ \xc3`,
    ),
  )

  with_files(file, hello_widths, () => {
    expect run_command("in.dvi -w table")
      == CommandResult { stdout: showing(hello_report.utf8_lossy(), comment, special) }
  })
}

test "a control code keeps its escapes, though it's well formed" with scenarios {
  with_files(hello_with("c285 61 c280", "c29b 324a c29d 303b c3a9 c29c c29f"), hello_widths, () => {
    special = `\xc2\x9b2J\xc2\x9d0;é\xc2\x9c\xc2\x9f`
    expect run_command("in.dvi -w table").stdout
      == showing(hello_report.utf8_lossy(), `\xc2\x85a\xc2\x80`, special)
  })
}

test "a line separator or a direction override keeps its escapes" with scenarios {
  file = hello_with("61 e280a9 62", "e280a8 6f6b e280ae e281a6 e281a9")
  special = `\xe2\x80\xa8ok\xe2\x80\xae\xe2\x81\xa6\xe2\x81\xa9`
  with_files(file, hello_widths, () => {
    expect run_command("in.dvi -w table")
      == CommandResult { stdout: showing(hello_report.utf8_lossy(), `a\xe2\x80\xa9b`, special) }
  })
}

test "the invisible characters beside those are shown as text" with scenarios {
  with_files(hello_with("68656c6c6f", "e280a7 e280af e2808f e281aa 6f6b"), hello_widths, () => {
    special = "\u{2027}\u{202f}\u{200f}\u{206a}ok"
    expect run_command("in.dvi -w table")
      == CommandResult { stdout: showing(hello_report.utf8_lossy(), "hello", special) }
  })
}

test "a font's name keeps its escapes, in the report and in messages" with scenarios {
  name = `c\xc3\xa910`
  with_files(patched(patched(hello, 85, "cé10"), 233, "cé10"), "", () => {
    expect run_command("in.dvi --pages none")
      == CommandResult { stdout: narrowed([0], 0, 0, unchecked: 2).stdout.replace("cmr10", name) }
    run = run_command("in.dvi -w table --pages 2")
    expect run.exit_code == 2 and run.stderr == no_width(name, 50, 186)

    scenarios.write_file("table", hello_widths.replace("cmr10", name))
    expect run_command("in.dvi -w table")
      == CommandResult { stdout: hello_report.utf8_lossy().replace("cmr10", name) }
  })
}

// Every byte but 0, which leaves few enough for a comment or a name to hold.
fn all_bytes() -> List<u8> { List.filled_by(255, i => u8(i + 1)) }

test "bytes that spell no UTF-8 get one line of plain ASCII for each thing" with scenarios {
  special = hex("ef ff") + all_bytes()
  characters = List.filled_by(256, code => hex("85") + number(code, 1)).join([])
  page = special + hex("ab") + characters
  with_files(dvi([page], font(0, all_bytes(), 1), comment: all_bytes()), "", () => {
    run = run_command("in.dvi -w table")
    expect run.exit_code == 0 and run.stderr == ""
    expect run.stdout.bytes.all(byte => byte is ' '..='~' | '\n')
    expect run.stdout.count("\n") == 256 + 8
  })
}
