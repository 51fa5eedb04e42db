import random
import server/scenarios { CommandResult, run_command }
import ./main { with_tool }
import ./options { scenario_of }
import ./owner { Owner, final_places }

const general_advice =
  "fair-filing: gave up waiting; try more --patience or --grace, or less --loss\n"

test "giving up on a far filer suggests the grace that gets it in" with scenarios {
  command = "100:a 5000:a --far 1:350 --awards"
  with_tool(() => {
    outcome = run_command(command)
    expect outcome.exit_code == 1
    expect outcome.stderr == "fair-filing: gave up waiting; F1 is 350 ms away, so try --grace 830\n"
    expect run_command("{command} --grace 830").stdout.starts_with("Awards\n  a: F1 at ")
  })
}

test "of several far filers that didn't get in, the first of the farthest is named" with scenarios {
  command = "100:a 100:b 100:c 100:d --far 1:10,2:400,3:600,4:600 --delay 1 --lie honest --awards"
  expected = """
    Awards
      a: F1 at 134, unopposed
      b: not awarded
      c: not awarded
      d: not awarded

    """
  with_tool(() => {
    expect run_command(command) == CommandResult {
      exit_code: 1,
      stdout: expected,
      stderr: "fair-filing: gave up waiting; F3 is 600 ms away, so try --grace 1243\n",
    }
  })
}

test "a far filer is named only while it's unsettled and short of grace" with scenarios {
  with_tool(() => {
    for (command, expected) in [
      ("100 900 --far 1:10 --grace 0", general_advice),
      ("100 900 --far 2:10 --grace 63", general_advice),
      (
        "100 900 --far 2:10 --grace 62",
        "fair-filing: gave up waiting; F2 is 10 ms away, so try --grace 63\n",
      ),
      // F1 has its receipt, but its window is still open.
      ("100 200 --far 1:10", "fair-filing: gave up waiting; F1 is 10 ms away, so try --grace 63\n"),
    ] {
      outcome = run_command("{command} --delay 1 --lie honest --patience 0")
      expect outcome.exit_code == 1 and outcome.stderr == expected
    }
  })
}

test "a receipt doesn't settle a filing that isn't in the registers yet" with scenarios {
  command = "100:a --far 1:10 --patience 200 --awards"
  expect simulation.run(scenario_of(command)).owners[0].filer.stage is :acknowledged(_)
  with_tool(() => {
    expect run_command(command) == CommandResult {
      exit_code: 1,
      stdout: "Awards\n  a: not awarded\n",
      stderr: "fair-filing: gave up waiting; F1 is 10 ms away, so try --grace 150\n",
    }
  })
}

fn model_is_settled(run: Simulation, owner: Owner) -> Bool {
  owner.is_done() and run.honest_registers().all(register => {
    final_places(owner).all(place => register.entries().any(entry => entry.place() == place))
  })
}

// A slow model of what README.md says that a run suggests when it gives up.
fn model_advice(run: Simulation) -> Text {
  var advice: Text = general_advice, farthest = 0
  for index, owner in run.owners {
    distance = run.scenario.distances.of_filer(index + 1)
    if model_is_settled(run, owner) or distance <= farthest { continue }
    farthest = distance
    grace = run.scenario.skew + 3 * run.scenario.max_delay + 2 * distance
    if run.scenario.grace >= grace { continue }
    advice =
      "fair-filing: gave up waiting; F{index + 1} is {distance} ms away, so try --grace {grace}\n"
  }

  advice
}

// Four filings at a few distances, so that some are equal. Some runs are cut short, and some have
// just the grace for one of those distances, or 1 ms less.
fn far_command(seed: Int) -> Text {
  var rng = random.new(seed)
  (distances, cheats) = ([0, 10, 30, 90], ["", ":shop", ":double", ":swap"])
  (skew, delay) = (rng.below(20), rng.between(2, 6))
  filings = List.filled_by(4, _ => "{rng.below(300)}:a{cheats[rng.below(4)]}")
  pairs = List.filled_by(4, i => "{i + 1}:{distances[rng.below(4)]}")
  grace = skew + 3 * delay + 2 * distances[rng.below(4)] - rng.below(2)
  "{filings.join(" ")} --far {pairs.join(",")} --skew {skew} --delay {delay} --grace {grace}"
    + " --window 100 --loss {10 * rng.below(2)} --patience {rng.below(800)} --seed {seed}"
}

test "a run that gives up says what the model does" (seed: Int) with scenarios {
  command = far_command(seed)
  run = simulation.run(scenario_of(command))
  expect run.is_finished() == run.owners.all(owner => model_is_settled(run, owner))
  with_tool(() => {
    outcome = run_command(command)
    expect (outcome.exit_code, outcome.stderr)
      == if run.is_finished() { (0, "") } else { (1, model_advice(run)) }
  })
}

// A farther filer that got in by luck may be named next, so it can take a try for each distance.
test "with no loss, following the advice on grace gets every filing in" (seed: Int) with scenarios {
  command = "{far_command(seed)} --loss 0 --patience 3000"
  with_tool(() => {
    var outcome = run_command(command)
    for _ in 0..3 {
      (_, some(advice)) = outcome.stderr.cut_text(", so try ") else break
      outcome = run_command("{command} {advice.trim()}")
    }

    expect outcome.exit_code == 0
  })
}
