import cli
import io
import ./argument { BadArgument }
import ./audit { Rule }
import ./command_line { read_options }
import ./printout
import ./scenario { default_grace }
import ./simulation { Simulation }

fn main() -> u8 {
  // It exits with 0 only if the run was audited, and no rule was broken.
  claim if result == 0 {
    last Simulation.broken_rules returned broken and broken.is_empty()
  }

  (options, scenario) = {
    given = read_options()
    (given, given.scenario())
  } catch e {
    return cli.report(match e {
      cli.Error(error) => error
      BadArgument(bad) => cli.invalid("fair-filing", bad.message())
    })
  }

  run = simulation.run(scenario)
  conclude(run, run.broken_rules(), only_awards: options.awards)
}

// Prints the run, and returns the exit code.
fn conclude(run: Simulation, broken_rules: [Rule], only_awards: Bool) -> u8 {
  text = if only_awards {
    printout.describe_awards(run)
  } else {
    printout.describe(run, broken_rules)
  }

  io.write_stdout(text) catch e {
    return io.report(3, "fair-filing: the output is incomplete: {e}")
  }

  if not broken_rules.is_empty() {
    return io.report(4, "fair-filing: the audit found a broken rule")
  }

  if not run.is_finished() {
    return io.report(1, "fair-filing: gave up waiting; {advice(run)}")
  }

  0
}

// What to try after a run has given up.
fn advice(run: Simulation) -> LogLine {
  scenario = run.scenario
  farthest =
    run.unsettled_filings().min_by(filing => (-scenario.distances.of_filer(filing), filing))
  filing = farthest else panic("a run gave up with every filing settled")
  distance = scenario.distances.of_filer(filing)
  grace = default_grace(scenario.skew, scenario.max_delay) + 2 * distance
  if distance > 0 and scenario.grace < grace {
    "F{filing} is {distance} ms away, so try --grace {grace}"
  } else {
    "try more --patience or --grace, or less --loss"
  }
}
