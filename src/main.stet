import cli
import io
import ./advice
import ./argument { BadArgument }
import ./audit { Rule }
import ./command_line { read_options }
import ./printout
import ./simulation { Simulation }

fn main() -> u8 {
  // It exits with 0 only if the run was audited, and no rule was broken.
  claim if result == 0 {
    last Simulation.broken_rules returned broken and broken.is_empty()
  }

  (options, scenario) = {
    given = read_options()
    (given, given.scenario())
  } catch e {
    return cli.report(match e {
      cli.Error(error) => error
      BadArgument(bad) => cli.invalid("fair-filing", bad.message())
    })
  }

  run = simulation.run(scenario)
  conclude(run, run.broken_rules(), only_awards: options.awards)
}

// Prints the run, and returns the exit code.
fn conclude(run: Simulation, broken_rules: [Rule], only_awards: Bool) -> u8 {
  text = if only_awards {
    printout.describe_awards(run)
  } else {
    printout.describe(run, broken_rules)
  }

  io.write_stdout(text) catch e {
    return io.report(3, "fair-filing: the output is incomplete: {e}")
  }

  if not broken_rules.is_empty() {
    return io.report(4, "fair-filing: the audit found a broken rule")
  }

  if advice.what_to_try(run) is some(suggestion) {
    return io.report(1, "fair-filing: gave up waiting; {suggestion}")
  }

  0
}
