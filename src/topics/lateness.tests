// When a filing misses its window and starts again, and how much grace keeps it from doing so.
import server/scenarios { CommandResult, run_command }
import ../charter { Charter }
import ../distance { Distance }
import ../filing { Filing }
import ../fixtures { far }
import ../liar { Lie }
import ../main { with_tool }
import ../options { scenario_of }
import ../scenario { Scenario }
import ../simulation { Simulation, run, run_with_wild_liar }
import ./runs { expect_clean_finish, pages_in, places_in, rng_for, rough, scattered, steady }

test "a late filing is shown with its second attempt, or with no receipt" with scenarios {
  late = "90 95 --window 100 --grace 0 --delay 10 --skew 10 --lie censor --liar 2"
  second_attempt = """
    Window 1, 100 to 199 ms: agreed by S1 S2 S4 in round 2, led by S3
      #  filing  sent  attempt  time  stamps [median]         acknowledged by
      1  F2        95        1   102  S3=100 [S1=102] S2=110  S2 S3 S4
      2  F1        90        2   137  S3=133 [S1=137] S2=143  S1 S2 S4

    """
  with_tool(() => {
    expect run_command("{late} --seed 4").stdout.contains(second_attempt)
    expect run_command("{late} --seed 2").stdout
      .contains("  1  F1        90        1    94  S1=93 [S3=94] S2=99  no receipt\n")
  })
}

test "a filing that's late time after time gets in at last" {
  simulation = run(rough(-18, :silent))
  expect simulation.owners.any(owner => owner.filer.request.attempt >= 20)
  expect_clean_finish(simulation)
}

// Each trip takes 40 ms. It's stamped at 90, and its lock comes at 170, after that window has been
// decided. The decision and a new request take a trip each.
test "a far filer that misses its window starts again, from as far away" {
  simulation = run(Scenario { ..steady([50]), distances: far([(1, 39)]) })
  expect_clean_finish(simulation)
  expect simulation.owners[0].filer.request.attempt == 2
  expect pages_in(simulation.honest_registers()[0]) == [[], [], [(250, 1)]]
}

test "a far filer that misses its window starts again" with scenarios {
  with_tool(() => {
    expect run_command("400:a --far 1:60 --delay 1 --lie honest --awards")
      == CommandResult { stdout: "Awards\n  a: F1 at 728, unopposed\n" }
  })
}

test "a filer that's too far for the grace never gets in" with scenarios {
  command = "100:a 100:b --far 1:400 --delay 1 --lie honest --awards"
  with_tool(() => {
    outcome = run_command(command)
    expect outcome.exit_code == 1 and outcome.stderr.contains("gave up")
    expect outcome.stdout == "Awards\n  a: not awarded\n  b: F2 at 124, unopposed\n"
    expect run_command("{command} --grace 1000")
      == CommandResult { stdout: "Awards\n  a: F1 at 524, unopposed\n  b: F2 at 124, unopposed\n" }
  })
}

fn expect_receipts_at_first_attempt(simulation: Simulation) {
  for owner in simulation.owners {
    expect owner.filer.request.attempt == 1 and owner.filer.stage is :acknowledged(_)
  }
}

test "with the default grace and no loss, every filing gets a receipt at its first attempt" (
  seed: Int,
  lie: Lie,
) {
  command = "--filings 20 --span 200 --window 20 --lie {lie.name} --seed {seed}"
  simulation = run(scenario_of(command))
  expect simulation.owners.all(owner => owner.filer.stage is :acknowledged(_))
  for decision in simulation.honest_registers()[0].decisions {
    expect decision.statement.page.positions.all(signed => signed.statement.request.attempt == 1)

    // Only the liar ever loses the lead.
    expect decision.statement.round <= if decision.statement.window % 4 == 0 { 2 } else { 1 }
  }
}

// With no loss, this is the least grace that covers the skew and a filing's three trips.
test "a liar that also sends whatever it likes can't cost a filing its first attempt" (
  seed: Int,
  lie: Lie,
) {
  base = rough(seed, if lie is :honest { :mixed } else { lie })
  skew = (base.clock_offsets.max() else 0) - (base.clock_offsets.min() else 0)
  grace = skew + 3 * base.max_delay
  simulation = run_with_wild_liar(Scenario { ..base, loss: 0, grace, patience: 60_000 })
  expect_clean_finish(simulation)
  expect simulation.owners.all(owner => owner.filer.request.attempt == 1)
  for register in simulation.honest_registers() {
    expect places_in(register).sum(page => page.size) == 12
  }
}

test "with no loss, grace for a distance each way gets a far filer a receipt at its first attempt" (
  seed: Int,
  lie: Lie,
) {
  base = scattered(rough(seed, lie), 80)
  simulation = run(Scenario { ..base, loss: 0, grace: base.skew + 3 * base.max_delay + 2 * 80 })
  expect_clean_finish(simulation)
  expect_receipts_at_first_attempt(simulation)
}

test "a far shop is in time with the default grace plus twice its distance" with scenarios {
  options = "--far 1:100 --skew 0 --delay 5 --grace 215 --lie silent --awards"
  with_tool(() => {
    for first in ["1396:a", "1396:a:shop"] {
      expect run_command("{first} 1600:a {options}")
        == CommandResult { stdout: "Awards\n  a: F1 at 1497, clear, against F2\n" }
    }
  })
}

// Honest filers and shops, all at one distance, with no loss and the default grace plus twice that
// distance. Nothing is to spare: the windows are so short that every filing is near the end of one,
// and the clocks are at the two ends of the skew.
fn just_enough_grace(seed: Int, lie: Lie) -> Scenario {
  base = rough(seed, lie)
  var rng = rng_for(:tight_grace, seed)
  (skew, max_delay, distance) = (rng.below(3), rng.between(1, 5), rng.below(25))
  Scenario {
    ..base,
    charter: Charter { ..base.charter, window_length: rng.between(1, 4) },
    filings: List.filled_by(12, i => Filing {
      sent_at: rng.below(20),
      subject: "a",
      cheat: if i % 3 == 0 { none } else { :shop },
    }),
    clock_offsets: base.clock_offsets.map(_ => skew * rng.below(2)),
    skew,
    grace: skew + 3 * max_delay + 2 * distance,
    max_delay,
    loss: 0,
    distances: far(List.filled_by(12, i => (i + 1, Distance(distance)))),
  }
}

test "with no loss and just enough grace, no honest filer or shop misses its window" (
  seed: Int,
  lie: Lie,
) {
  simulation = run(just_enough_grace(seed, lie))
  expect_clean_finish(simulation)
  expect_receipts_at_first_attempt(simulation)
}
