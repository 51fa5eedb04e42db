import server/scenarios { CommandResult, run_command }
import ./fixtures { far }
import ./main { with_tool }

// What main would simulate for this command line.
pub fn scenario_of(command: Str) -> Scenario {
  cli.parse<Options>("fair-filing", command.words().list()).scenario()
}

test "the default grace covers the skew and three trips, and the clocks use the whole skew" {
  scenario = scenario_of("--filings 50 --servers 60 --skew 3 --delay 10")
  expect scenario.grace == 33
  expect Set.of(scenario.clock_offsets) == Set.of([0, 1, 2, 3])
  expect scenario.filings.size == 50 and scenario.filings.map(filing => filing.sent_at).is_sorted()
}

test "--far can name a random filing, and changes nothing else in the scenario" {
  expect scenario_of("--far 10:10000")
    == Scenario { ..scenario_of(""), distances: far([(10, 10_000)]) }
}

test "a bad option is refused, by name" with scenarios {
  with_tool(() => {
    for bad in [
      "--servers 3",
      "--liar 0",
      "--liar 5",
      "--window 0",
      "--delay 0",
      "--span 0",
      "--loss 101",
      "--lie fib",
      "--filings 2 10",
      "--skew 9223372036854775807",
    ] {
      outcome = run_command(bad)
      expect outcome.exit_code == 2 and outcome.stdout == ""
      expect outcome.stderr.contains(bad.cut(' ').0)
    }
  })
}

test "the help gives the limits on servers and filings" with scenarios {
  with_tool(() => {
    help = run_command("--help").stdout.lines()
    expect help.any(line => line.starts_with("  --servers") and line.contains("(at most 300)"))
    expect help.any(line => line.starts_with("  --filings") and line.contains("(0 to 1000000)"))
  })
}

test "a bad subject or cheat is refused, with its whole argument" with scenarios {
  with_tool(() => {
    for bad in [
      "100:",
      "100::shop",
      "105:lot7:bribe",
      "100:Lot7",
      "100:{"a".repeat(21)}",
      "soon:lot7",
    ] {
      outcome = run_command("5:lot7 {bad}")
      expect outcome.exit_code == 2 and outcome.stdout == ""
      expect outcome.stderr.starts_with("fair-filing: \"{bad}\": ")
    }

    expect run_command("soon") == CommandResult {
      exit_code: 2,
      stderr: "fair-filing: TIME has to be an integer (see --help)\n",
    }
  })
}

test "a bad pair in --far is refused, and quoted" with scenarios {
  with_tool(() => {
    for (command, pair) in [
      ("--filings 2 --far 1:5,3:10", "3:10"),
      ("100 120 --far 2:5,1:7,2:9", "2:9"),
      ("100 120 --far 2:5 --far 2:9", "2:9"),
      ("100 --far 1:10001", "1:10001"),
      ("100 --far -1:5", "-1:5"),
      ("100 --far 1:5,", ""),
      ("--far 11:5", "11:5"),
    ] {
      outcome = run_command(command)
      expect outcome.exit_code == 2 and outcome.stdout == ""
      expect outcome.stderr.starts_with("fair-filing: \"{pair}\": --far")
    }
  })
}
