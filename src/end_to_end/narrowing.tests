// Which lines --pages, --counts, --region and --find keep.
import random
import server/scenarios { CommandResult, run_command }
import ../main { with_files }
import ../testing/crowded_files {
  Marks, Small, Word, crowded_file, draw_mark, draw_small, draw_word,
}
import ../testing/example { hello, hello_widths, lines_at, narrowed }
import ../testing/narrowing_model { Wishes }
import ../testing/sample_files { hex, patched }
import ../testing/small_tables { full_table }
import ../testing/stderr { lacking }

test "choosing no page isn't an error" with scenarios {
  options = each(
    "--pages none",
    "-w table --pages 3-",
    "-w table --pages 1 --counts 2",
    "-w table --counts -1",
  )
  with_files(hello, "", () => {
    expect run_command("in.dvi {options}") == narrowed([0], 0, 0, unchecked: 2)
  })
}

test "choosing every page leaves out only the fonts before the postamble" with scenarios {
  options = each("--pages 1-", "--counts *")
  offsets = [0, 20, 91, 92, 93, 94, 95, 101, 105, 106, 107, 108, 110, 120, 165, 186]
  with_files(hello, hello_widths, () => {
    expect run_command("in.dvi -w table {options}") == narrowed(offsets, 2, 13)
  })
}

test "a region keeps the marks in it, and the lines of their pages" with scenarios {
  with_files(hello, hello_widths, () => {
    expect run_command("in.dvi -w table --region 107,42,136,42")
      == narrowed([0, 20, 101, 105, 110], 1, 3)
    expect run_command("in.dvi -w table --region 107,-5,140,41") == narrowed([0, 20, 110], 1, 1)
    expect run_command("in.dvi -w table --region 108,-5,140,41") == narrowed([0], 0, 0)
    expect run_command("in.dvi -w table --region -1,-1,0,0") == narrowed([0, 120, 165], 1, 1)
  })
}

test "a text is found across moves, but not across pages" with scenarios {
  with_files(hello, hello_widths, () => {
    expect run_command(`in.dvi -w table --find 'l\x6F w'`) == narrowed([0, 20, 94, 95, 101], 1, 3)
    expect run_command(`in.dvi -w table --find 'l\x6F w' --region 70,0,200,50`)
      == narrowed([0, 20, 95, 101], 1, 2)
    expect run_command("in.dvi -w table --find d2") == narrowed([0], 0, 0)
    expect run_command("in.dvi -w table --find -w") == narrowed([0], 0, 0)
  })
}

test "a character that's put is a part of a match, even outside the region" with scenarios {
  put = "166:   char h=0 v=0 hh=0 vv=0 font=0 name=cmr10 code=65 (A)\n"
  with_files(patched(hello, 165, hex("ab 85 41" + "8a".repeat(13))), "cmr10 50 0.500002", () => {
    expect run_command("in.dvi -w table --pages 2 --find A2") == CommandResult {
      stdout: lines_at([0, 120]) + put + narrowed([186], 1, 2, unchecked: 1).stdout,
    }

    expect run_command("in.dvi -w table --pages 2 --find A2 --region 0,1,0,42")
      == narrowed([0, 120, 186], 1, 1, unchecked: 1)
  })
}

test "a match counts only if it's complete before a missing width" with scenarios {
  (text, offsets) = each<(Str, List<Int>)>(("o", [0, 20, 95, 105]), ("wor", [0]))
  with_files(hello, hello_widths.replace("cmr10   114", "#"), () => {
    expect run_command("in.dvi -w table --find {text}")
      == CommandResult { exit_code: 2, stdout: lines_at(offsets), stderr: lacking([114]) }
  })
}

type PagePlace = Int where 1 <= it <= 4

// Tries each of the four options, alone and with the others.
fn expect_narrowed_as_modeled(
  file: [u8],
  places: [PagePlace],
  count: PagePlace,
  corner: [Small; 2],
  word: Word,
) {
  with_files(file, full_table(), () => {
    full = run_command("in.dvi -w table")
    for given in 1..16 {
      wishes = Wishes {
        places: if (given & 1) > 0 { places.map(place => Int(place)) } else { none },
        first_count: if (given & 2) > 0 { count } else { none },
        region: if (given & 4) > 0 {
          [corner[0], corner[1], corner[0] + 2, corner[1] + 3]
        } else {
          none
        },
        codes: if (given & 8) > 0 { word.map(code => Int(code)) } else { none },
      }

      run = run_command("in.dvi -w table{wishes.options()}")
      expect run.exit_code == full.exit_code and run.stderr == full.stderr
      expect run.stdout.lines().join("\n") == wishes.narrow(full.stdout.lines()).join("\n")
    }
  })
}

test "any mix of options keeps the lines that a plain model picks from the full report" (
  pages: [Marks; 3],
  places: List<PagePlace>,
  count: PagePlace,
  corner: [Small; 2],
  word: Word,
  lost_bytes: u8,
) with scenarios {
  set_time_limit(120s)
  file = crowded_file(pages)
  expect_narrowed_as_modeled(
    file[..max(file.size - each(0, Int(lost_bytes)), 0)],
    places,
    count,
    corner,
    word,
  )
}

// Generated pages tend to be nearly empty, and these have many matches and near misses.
test "any mix of options keeps the model's lines on full pages too" with scenarios {
  set_time_limit(120s)
  seed = each(0..60)
  var rng = random.new(u64(seed))
  file = crowded_file(List.filled_by(3, _ => List.filled_by(12, _ => draw_mark(edit rng))))
  size = if seed % 3 == 0 { rng.below(file.size) } else { file.size }
  corner = [draw_small(edit rng), draw_small(edit rng)]
  expect_narrowed_as_modeled(file[..size], [3, 1], 1 + rng.below(3), corner, draw_word(edit rng))
}
