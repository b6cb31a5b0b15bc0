// These tests run the real main on a simulated machine.
import server/scenarios { CommandResult, run_command, start_command, write_file }
import ./model

fn with_tool(scene: fn()) {
  scenarios.run(main, autostart: false, files: [("scan", "884\n1507\n500\n3001\n")], scene)
}

const scan_verdicts = "885\nambiguous\nunmatched\nout-of-range\n"

test "snap reads a file or standard input" with scenarios {
  with_tool(() => {
    expect run_command("snap -t 10 scan") == CommandResult { stdout: scan_verdicts }
    expect run_command("snap -t 10 -m search scan") == CommandResult { stdout: scan_verdicts }
    expect run_command("snap -t 0", input: "885\n884")
      == CommandResult { stdout: "885\nunmatched\n" }
    expect run_command("snap -t 1 -", input: "884\n") == CommandResult { stdout: "885\n" }
    expect run_command("snap -t 1", input: "") == CommandResult {}
  })
}

test "a byte-order mark is dropped only at the start" with scenarios {
  with_tool(() => {
    expect run_command("snap -t 1", input: "\u{feff}884\r\n") == CommandResult { stdout: "885\n" }
    expect run_command("snap -t 1", input: "\u{feff}") == CommandResult {}
    expect run_command("snap -t 1", input: "884\n\u{feff}884\n").stdout == "885\ninvalid\n"
  })
}

test "invalid lines keep their places, and the run exits with 1" with scenarios {
  with_tool(() => {
    // The first invalid line comes after several reads, and is longer than one.
    write_file("damaged", "884\n".repeat(2000) + "8 ".repeat(10_000) + "\n670\n\n88.5\n")
    expect run_command("snap -t 1 damaged") == CommandResult {
      exit_code: 1,
      stdout: "885\n".repeat(2000) + "invalid\n670\ninvalid\ninvalid\n",
      stderr: "tonesnap: line 2001 isn't a whole number of tenths of a hertz (invalid lines: 3)\n",
    }
  })
}

test "a file of several pieces keeps its order, whichever core finishes first" with scenarios {
  with_tool(() => {
    // These lines are longer than a piece, so the ones after them go to other cores.
    zeros = "0".repeat(300_000)
    write_file("large", "\u{feff}670\n{zeros}884\r\n\n{zeros}x\n1507\n{zeros}2540")
    expect run_command("snap -t 10 large") == CommandResult {
      exit_code: 1,
      stdout: "670\n885\ninvalid\ninvalid\nambiguous\n2541\n",
      stderr: "tonesnap: line 3 isn't a whole number of tenths of a hertz (invalid lines: 2)\n",
    }
  })
}

test "a wrong command line or a missing file exits with 2" with scenarios {
  with_tool(() => {
    expect run_command("snap -t 10 x")
      == CommandResult { exit_code: 2, stderr: "tonesnap: \"x\": no such file or folder\n" }
    for words in ["snap scan", "snap -t -1 scan", "snap -t 1.5 scan", "snap -t 1 -m guess scan"] {
      outcome = run_command(words)
      expect outcome.exit_code == 2 and outcome.stdout == ""
    }
  })
}

// No output shows which method ran, so this looks at the options themselves.
test "the table is the default method" {
  expect Snap { file: none, tolerance: "10", tones: none }.method is :table
}

test "the largest tolerance is accepted, and a larger one is refused" with scenarios {
  with_tool(() => {
    expect run_command("snap -t 9223372036854775807", input: "0\n3000\n")
      == CommandResult { stdout: "ambiguous\nambiguous\n" }
    expect run_command("snap -t 9223372036854775808 scan") == CommandResult {
      exit_code: 2,
      stderr: "tonesnap: --tolerance is out of range (see --help)\n",
    }
  })
}

test "a tolerance may be a percentage of each tone" with scenarios {
  with_tool(() => {
    readings = "876\n877\n893\n894\n989\n990\n1010\n1011\n1499\n1498\n2566\n2567\n"
    verdicts = "unmatched\n885\n885\nunmatched\nunmatched\n1000\n1000\nunmatched\n"
      + "ambiguous\n1500\n2541\nunmatched\n"
    for words in ["snap --tolerance 1%", "snap -t 1.00% -m search"] {
      expect run_command(words, input: readings) == CommandResult { stdout: verdicts }
    }

    expect run_command("compare -t 1% scan").exit_code == 0
    for words in ["snap -t .5% scan", "snap -t 0.125%", "compare -t 1.% scan"] {
      expect run_command(words) == CommandResult {
        exit_code: 2,
        stderr: "tonesnap: --tolerance has to be an integer, or a percentage such as 1.25% "
          + "(see --help)\n",
      }
    }
  })
}

test "only the tones in the chosen list count" with scenarios {
  with_tool(() => {
    expect run_command("snap --tones 51 -t 10 scan") == CommandResult { stdout: scan_verdicts }
    expect run_command("snap --tones 50 -t 10", input: "1500\n1504\n1507\n693\n2541\n")
      == CommandResult { stdout: "unmatched\n1514\n1514\n693\n2541\n" }

    write_file("scan.txt", "1500\n1490\n1489\n1598\n693\n680\n2541\n2544\n3001\n88.5\n")
    expect run_command("snap --tones 38 -t 1.6% --method search scan.txt") == CommandResult {
      exit_code: 1,
      stdout: "1514\n1514\nunmatched\n1622\nunmatched\n670\n2503\nunmatched\n"
        + "out-of-range\ninvalid\n",
      stderr: "tonesnap: line 10 isn't a whole number of tenths of a hertz (invalid lines: 1)\n",
    }

    expect run_command("compare --tones 38 -t 1.6% scan").exit_code == 0
    for words in ["snap", "snap --tones 38", "compare --tones 50 scan"] {
      expect run_command(words)
        == CommandResult { exit_code: 2, stderr: "tonesnap: --tolerance is needed (see --help)\n" }
    }
  })
}

test "a tone file gives the tones, and any tolerances of their own" with scenarios {
  with_tool(() => {
    write_file(
      "club.txt",
      "\u{feff}# Repeaters on the ridge\r\n1514 5\r\n\r\n885\r\n1000\t1.5%  # drifts when cold\r\n",
    )
    readings = "1509\n1508\n895\n896\n985\n984\n1500\n915\n"
    expect run_command("snap --tones club.txt -t 10", input: readings) == CommandResult {
      stdout: "1514\nunmatched\n885\nunmatched\n1000\nunmatched\nunmatched\nunmatched\n",
    }

    expect run_command("compare --tones club.txt -t 10 scan").exit_code == 0
  })
}

const wide_tones = "1000 100\n1035 5\n1072 20\n1109 0\n"

test "a wide tolerance reaches past its neighbors" with scenarios {
  with_tool(() => {
    write_file("wide.txt", wide_tones)
    readings = "899\n900\n1035\n1045\n1060\n1095\n1101\n1109\n"
    for method in Method.all {
      expect run_command("snap --tones wide.txt -m {method.name}", input: readings)
        == CommandResult {
          stdout: "unmatched\n1000\nambiguous\n1000\nambiguous\n1000\nunmatched\n1109\n",
        }
    }
  })
}

test "any value but a list's own name is a file" with scenarios {
  with_tool(() => {
    for name in ["38", "038", "-"] { write_file(name, "693\n") }
    expect run_command("snap -t 0 --tones 38", input: "693").stdout == "unmatched\n"
    for name in ["./38", "038", "-"] {
      expect run_command("snap -t 0 --tones {name}", input: "693").stdout == "693\n"
    }
  })
}

// Every command has to refuse these options, whatever is in its scan.
fn expect_refused(options: Str, message: Str) {
  for command in ["snap scan", "snap", "compare scan", "compare", "ranges"] {
    expect run_command("{command} {options}")
      == CommandResult { exit_code: 2, stderr: "tonesnap: {message}\n" }
  }
}

test "a bad tone file or a missing tolerance exits with 2, and prints no verdict" with scenarios {
  with_tool(() => {
    write_file("club.txt", "885\n# and again\n0885 1%\n886\n")
    expect_refused("--tones club.txt -t 10", "club.txt: line 3: 885 is already listed")
    expect_refused("--tones club.txt", "club.txt: line 3: 885 is already listed")

    write_file("club.txt", "# None yet\n")
    expect_refused("--tones club.txt -t 10", "club.txt: it lists no tone")
    expect_refused("--tones x -t 10", "\"x\": no such file or folder")

    write_file(
      "club.txt",
      "# Repeaters on the ridge\n1514 5\n\n885\n1000\t1.5%  # drifts when cold\n",
    )
    expect_refused("--tones club.txt", "--tolerance is needed (see --help)")

    write_file("wide.txt", wide_tones)
    expect_refused("--tones wide.txt -t 101%", "--tolerance is out of range (see --help)")
  })
}

test "a comment can't hide the tones after it behind a CR" with scenarios {
  with_tool(() => {
    write_file("club.txt", "1500 # military\r1514\r")
    expect_refused(
      "--tones club.txt -t 1%",
      "club.txt: line 1: a comment goes on after a CR, but line endings have to be LF or CR LF",
    )
  })
}

test "a second tone on a line isn't taken for a tolerance" with scenarios {
  with_tool(() => {
    problem = "the tolerance is large enough to be a tone, and each tone needs its own line"
    write_file("club.txt", "# Repeaters\n885 1000\n")
    expect_refused("--tones club.txt -t 10", "club.txt: line 2: {problem}")

    write_file("club.txt", "1000 100%\n885 669\n2541 0670\n")
    expect_refused("--tones club.txt", "club.txt: line 3: {problem}")

    write_file("club.txt", "885 669 # wide\r \r\n2541 # by the option\r")
    expect run_command("ranges --tones club.txt -t 670")
      == CommandResult { stdout: "885: 216-1554\n2541: 1871-3000\n" }
  })
}

test "ranges lists the runs of each tone in use, and takes no scan" with scenarios {
  with_tool(() => {
    write_file("wide.txt", wide_tones + "2541 20%\n")
    expect run_command("ranges --tones wide.txt") == CommandResult {
      stdout: "1000: 900-1029 1041-1051 1093-1100\n1035: none\n1072: none\n1109: 1109-1109\n"
        + "2541: 2033-3000\n",
    }

    expect run_command("ranges -t 0", input: "smudge\n")
      == CommandResult { stdout: model.tones.map(tone => "{tone}: {tone}-{tone}\n").join("") }
    expect run_command("ranges -t 0 scan").exit_code == 2
  })
}

test "a reader that goes away ends the tool with 141" with scenarios {
  with_tool(() => {
    for words in ["snap -t 10 scan", "ranges -t 10"] {
      process = start_command(words)
      process.close_output()
      expect process.wait_for_exit(1m) == 141
    }
  })
}

// The simulated clock stands still, so real times are left to the scripts.
test "compare reports on a scan, and refuses one with nothing to time" with scenarios {
  with_tool(() => {
    outcome = run_command("compare -t 10 scan")
    expect outcome.exit_code == 0 and outcome.stderr == ""
    expect outcome.stdout.starts_with("lines: 4, readings in range: 3\ntable ")
    for text in ["", "88.5\n3001\n"] {
      expect run_command("compare -t 10", input: text) == CommandResult {
        exit_code: 1,
        stderr: "tonesnap: the scan has no readings in range to time\n",
      }
    }

    expect run_command("compare -t 10 x")
      == CommandResult { exit_code: 2, stderr: "tonesnap: \"x\": no such file or folder\n" }
  })
}

test "snap copies a heading in place of invalid, if it's asked to" with scenarios {
  with_tool(() => {
    expect run_command("snap --heading -t 10", input: "Tone (tenths)\n884\n1507\n500\n3001\n")
      == CommandResult { stdout: "Tone (tenths)\n" + scan_verdicts }
    expect run_command("snap -t 10", input: "Tone (tenths)\n884\n") == CommandResult {
      exit_code: 1,
      stdout: "invalid\n885\n",
      stderr: "tonesnap: line 1 isn't a whole number of tenths of a hertz (invalid lines: 1)\n",
    }

    write_file("scan.csv", "\u{feff} Tonhöhe, Relais 2 \r\n1500\r\n693\r\n1016\r\n")
    expect run_command("snap --heading --tones 38 -t 1.6% -m search scan.csv")
      == CommandResult { stdout: " Tonhöhe, Relais 2 \n1514\nunmatched\n1000\n" }
  })
}

test "only the first line can be a heading, and it's still line 1" with scenarios {
  with_tool(() => {
    expect run_command("snap --heading -t 10", input: "tone\n884\ntone\n1000\n") == CommandResult {
      exit_code: 1,
      stdout: "tone\n885\ninvalid\n1000\n",
      stderr: "tonesnap: line 3 isn't a whole number of tenths of a hertz (invalid lines: 1)\n",
    }

    expect run_command("snap --heading -t 10", input: "\n\u{feff}884\n") == CommandResult {
      exit_code: 1,
      stdout: "\ninvalid\n",
      stderr: "tonesnap: line 2 isn't a whole number of tenths of a hertz (invalid lines: 1)\n",
    }
  })
}

test "a scan may have only a heading, or nothing" with scenarios {
  with_tool(() => {
    expect run_command("snap --heading -t 10", input: "Readings in 2019")
      == CommandResult { stdout: "Readings in 2019\n" }
    for text in ["", "\u{feff}"] {
      expect run_command("snap --heading -t 10", input: text) == CommandResult {}
    }
  })
}

test "a number on the first line gets its verdict, even with --heading" with scenarios {
  with_tool(() => {
    expect run_command("snap --heading -t 10 scan") == CommandResult { stdout: scan_verdicts }
    expect run_command("snap --heading -t 10", input: " 3001\r\ntone\n") == CommandResult {
      exit_code: 1,
      stdout: "out-of-range\ninvalid\n",
      stderr: "tonesnap: line 2 isn't a whole number of tenths of a hertz (invalid lines: 1)\n",
    }
  })
}

test "readings on the first line aren't passed off as a heading" with scenarios {
  with_tool(() => {
    stderr = "tonesnap: line 1 isn't a whole number of tenths of a hertz (invalid lines: 1)\n"
    for text in ["Tone\r884\r1507\r", "884,1507,500\n", "88.5", "2019-03-01\n"] {
      expect run_command("snap --heading -t 10", input: text)
        == CommandResult { exit_code: 1, stdout: "invalid\n", stderr }
    }

    write_file("scan.gz", concat([[0x1f, 0x8b, 8, 8, 0, 0, 0, 0, 0, 3], "scan", [0, 0xb3, 0xb0]]))
    expect run_command("snap --heading -t 10 scan.gz")
      == CommandResult { exit_code: 1, stdout: "invalid\n", stderr }

    write_file("scan.csv", "\u{feff}88.5\r\n884\r\n1507\r\n")
    expect run_command("snap --heading -t 10 -m search scan.csv")
      == CommandResult { exit_code: 1, stdout: "invalid\n885\nambiguous\n", stderr }
    expect run_command("compare --heading -t 10 scan.csv").stdout
      .starts_with("lines: 3, readings in range: 2\n")
  })
}

test "a heading may have digits if it has a letter, in any script" with scenarios {
  with_tool(() => {
    expect run_command("snap --heading -t 10", input: "音\t2019 \r\r\n884\r\r\n")
      == CommandResult { stdout: "音\t2019 \r\n885\n" }
    expect run_command("snap --heading -t 10", input: "88x\n") == CommandResult { stdout: "88x\n" }
  })
}

test "compare leaves out a heading, and ranges refuses the option" with scenarios {
  with_tool(() => {
    for text in ["Tone (tenths)\n884\n3001\n", "884\n3001\n"] {
      outcome = run_command("compare --heading -t 10", input: text)
      expect outcome.exit_code == 0 and outcome.stderr == ""
      expect outcome.stdout.starts_with("lines: 2, readings in range: 1\ntable ")
    }

    expect run_command("compare -t 10", input: "Tone (tenths)\n884\n").stdout
      .starts_with("lines: 2, readings in range: 1\n")

    write_file("scan.csv", "Tone (tenths)\n")
    expect run_command("compare --heading -t 10 scan.csv") == CommandResult {
      exit_code: 1,
      stderr: "tonesnap: the scan has no readings in range to time\n",
    }

    expect run_command("ranges --heading -t 10")
      == CommandResult { exit_code: 2, stderr: "tonesnap: unknown option --heading (see --help)\n" }
  })
}

test "the help describes --heading" with scenarios {
  with_tool(() => {
    for words in ["--help", "snap --help", "compare --help"] {
      expect run_command(words).stdout.contains("--heading")
    }
  })
}

type Measured = Int where 0 <= it <= 3100
type Narrow = Int where 0 <= it <= 50

test "the whole output matches the model" (
  readings: List<Measured>,
  tolerance: Narrow,
  method: Method,
  has_crlf: Bool,
) with scenarios {
  ending = if has_crlf { "\r\n" } else { "\n" }
  text = readings.map(reading => "{reading}").join(ending)
  in_use = model.all_at(tolerance)
  expected = readings.map(reading => {
    if reading > 3000 { "out-of-range\n" } else { "{model.verdict(reading, in_use)}\n" }
  })

  with_tool(() => {
    expect run_command("snap -t {tolerance} -m {method.name}", input: text)
      == CommandResult { stdout: expected.join("") }
  })
}

type Position = Int where 0 <= it < 51
type Hundredths = Int where 0 <= it <= 2000
type Amount = tenths(Narrow) | percent(Hundredths)

fn Amount.written(self) -> Text {
  match self {
    :tenths(tenths) => "{tenths}"
    :percent(hundredths) => "{hundredths / 100}.{(hundredths % 100).zero_pad(2)}%"
  }
}

fn Amount.around(self, tone: Int) -> Int {
  match self {
    :tenths(tenths) => tenths
    :percent(hundredths) => model.widest_within(tone, hundredths)
  }
}

test "with any tone file, snap and ranges both match the model" (
  first: (Position, Amount?),
  others: List<(Position, Amount?)>,
  fallback: Amount,
  method: Method,
) with scenarios {
  var file = "", in_use = List<model.Used>()
  for position, own in Map.of_pairs([first] + others) {
    tone = model.tones[position]
    file.add(if own is some(amount) { "{tone} {amount.written()}\n" } else { "{tone}\n" })
    in_use.push(model.Used { tone, tolerance: (own else fallback).around(tone) })
  }

  verdicts = List.filled_by(3001, reading => model.verdict(reading, in_use))
  every_reading = List.filled_by(3001, reading => "{reading}").join("\n")
  options = "--tones club -t {fallback.written()}"
  with_tool(() => {
    write_file("club", file)
    expect run_command("snap {options} -m {method.name}", input: every_reading)
      == CommandResult { stdout: verdicts.join("\n") + "\n" }
    expect run_command("ranges {options}")
      == CommandResult { stdout: model.ranges(in_use, verdicts) }
  })
}
