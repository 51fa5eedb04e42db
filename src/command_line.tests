import server/scenarios { CommandResult, run_command }
import ./main { with_tool }

fn refusal_of_stray(pair: Str) -> CommandResult {
  CommandResult {
    exit_code: 2,
    stderr: "fair-filing: \"{pair}\": --far's pairs are joined by commas, as in 5:40,2:150 (see --help)\n",
  }
}

test "a space for a comma in --far is refused, but such an argument elsewhere is a filing"
    with scenarios {
  with_tool(() => {
    expect run_command("100:a 120:a --far 1:5 2:50 --awards") == refusal_of_stray("2:50")
    expect run_command("--filings 3 --far=1:5 2:50") == refusal_of_stray("2:50")
    expect run_command("100:a 2:50 --far 1:5 120:a --delay 1 --lie honest --awards")
      == CommandResult {
        stdout: "Awards\n  50: F2 at 26, unopposed\n  a: F1 at 129, disputable, against F3\n",
      }
  })
}

// Each of these is also a good filing.
fn pair_like(left: u16, right: u32) -> Text { "{left}:{right}" }

test "a pair straight after any --far's pairs is refused, whatever else is given" (
  left: u16,
  right: u32,
) with scenarios {
  pair = pair_like(left, right)
  with_tool(() => {
    for before in ["", "100:a 120:a", "--filings 3", "100 120 --far 2:5"] {
      for pairs in ["--far 1:5", "--far=1:5", "--far 1:5,3:0", "--far 1:5,"] {
        for after in ["", "7:7", "--awards"] {
          expect run_command("{before} {pairs} {pair} {after}".trim()) == refusal_of_stray(pair)
        }
      }
    }
  })
}

test "--help is answered even after a stray pair" with scenarios {
  with_tool(() => {
    expect run_command("--far 1:5 2:50 --help") == run_command("--help")
  })
}

test "any other argument is read as it would be in front of --far" (left: u16, right: u32)
    with scenarios {
  pair = pair_like(left, right)
  options = "--window 100000 --delay 1 --lie honest"
  with_tool(() => {
    for (between, filings) in [
      ("--seed 1", pair),
      ("--", pair),
      ("", "7 {pair}"),
      ("", "{left}"),
      ("", "{pair}a"),
      ("", "{pair}:shop"),
      ("", "+{pair}"),
      ("", "{left}:-{right}"),
    ] {
      expected = run_command("{options} {filings} --far 1:5")
      expect expected.exit_code == 0
      for pairs in ["--far 1:5", "--far=1:5"] {
        expect run_command("{options} {pairs} {between} {filings}") == expected
      }
    }
  })
}

test "a count is accepted up to its limit, and refused above it, however large" (excess: u64)
    with scenarios {
  with_tool(() => {
    for (option, limit) in [("--servers", 300), ("--filings", 1_000_000)] {
      expect cli.parse<Options>("fair-filing", [option, "{limit}"]).seed == 1
      for count in [
        "{i128(limit) + 1 + i128(excess)}",
        "{limit}{excess}",
        "{limit}{excess}{"0".repeat(40)}",
      ] {
        outcome = run_command("{option} {count}")
        expect outcome.exit_code == 2 and outcome.stdout == ""
        expect outcome.stderr.starts_with("fair-filing: {option} ")
        expect outcome.stderr.ends_with(" {limit} (see --help)\n")
      }
    }
  })
}

test "a count that doesn't fit 64 bits is refused with its limit" with scenarios {
  with_tool(() => {
    expect run_command("--servers 99999999999999999999999") == CommandResult {
      exit_code: 2,
      stderr: "fair-filing: --servers must be 4 to 300 (see --help)\n",
    }
  })
}
