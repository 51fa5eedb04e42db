import cli
import io
import random
import ./argument { BadArgument }
import ./audit { Rule }
import ./charter { Charter, ServerCount }
import ./distance { Distances }
import ./filing { Filing, Milliseconds }
import ./liar { Lie }
import ./network { Percent }
import ./printout
import ./scenario { Scenario }
import ./simulation { Simulation }

type Period = Int where 1 <= it <= 1_000_000_000_000
type Servers = ServerCount where it <= max_servers
type FilingCount = Int where 0 <= it <= max_filings

const max_servers = 300
const max_filings = 1_000_000
const default_filings = 10

// Simulates notary servers, one of which lies, and prints the register that they agree on.
// All times are in milliseconds.
// A TIME may also be TIME:SUBJECT or TIME:SUBJECT:CHEAT.
// A subject is 1 to 20 of a-z, 0-9 and -. A cheat is shop, double or swap.
data Options {
  times: List<Text>,        // when each filing is sent, in order of filing number
  filings: FilingCount?,    // send N filings at random times instead (default: 10)
  span: Period = 1500,      // those random times are below N
  servers: Servers = 4,     // how many servers there are
  liar: Int = 1,            // which server lies
  lie: Lie = :mixed,        // how it lies
  window: Period = 500,     // how long a window is
  grace: Milliseconds?,     // how long after its end a window closes (default: skew + 3 * delay)
  skew: Milliseconds = 40,  // the most that two clocks differ by
  delay: Period = 30,       // the longest that a message takes
  // filing F's messages take MS longer each way (0 to 10000), as in 5:40,2:150
  far: List<Text> = [],
  loss: Percent = 0,        // the percentage of messages that are lost
  patience: Milliseconds?,  // how long to wait after the last filing (default: about 20 tries)
  seed: Int = 1,            // the same seed gives the same run
  awards: Bool = false,     // print only who gets each subject
}
  where 1 <= liar <= servers, "--liar has to be a server's number, from 1 to --servers",
    times.is_empty() or filings is none, "give either times or --filings, and not both"

Options is cli.Cli { times as "TIME", lie as "--lie", far as "--far F:MS" }

// A stray pair is reported ahead of any other mistake, since it may be the cause, as when it counts
// as a time beside --filings.
fn read_options() -> Options {
  options = cli.read<Options>("fair-filing") catch e {
    refuse_stray_pair()
    fail with_count_limit(e)
  }

  refuse_stray_pair()
  options
}

// For a number that doesn't fit an Int, cli's own message leaves out the limit.
fn with_count_limit(error: cli.Error) -> cli.Error {
  if not "{error}".contains(" is out of range") { return error }
  match "{error.name}" {
    "--servers" => cli.invalid("fair-filing", "--servers must be 4 to {max_servers}")
    "--filings" => cli.invalid("fair-filing", "--filings must be 0 to {max_filings}")
    else => error
  }
}

// With a space for its comma, a pair of --far would be read as a filing.
fn refuse_stray_pair() {
  arguments = Env.args()
  for at, argument in arguments {
    if argument == "--" { return }
    if argument != "--far" and not argument.starts_with("--far=") { continue }
    next = arguments.get(if argument == "--far" { at + 2 } else { at + 1 }) else return
    if next.cut(':') is (left, some(right)) and is_digits(left) and is_digits(right) {
      fail BadArgument { argument: copy Str(next), mistake: :stray_pair }
    }
  }
}

fn is_digits(text: Str) -> Bool {
  not text.is_empty() and text.bytes.all(byte => byte.is_digit())
}

fn Options.scenario(self) -> Scenario {
  // No option asks for more than 300 servers, or makes up more than a million filings.
  claim if succeeds {
    result.charter.servers <= 300 and result.filings.size <= max(@times.size, 1_000_000)
  }

  var rng = random.new(@seed)
  clock_offsets = List.filled_by(@servers, _ => rng.between(0, @skew))
  filings = if @times.is_empty() {
    times = List.filled_by(@filings else default_filings, _ => rng.below(@span))
    times.sorted().map(sent_at => Filing { sent_at })
  } else {
    @times.map(argument => Filing.parse(argument))
  }

  grace = @grace else default_grace(@skew, @delay)
  slow_attempt = @window + grace + @skew + 100 * @delay
  Scenario {
    charter: Charter { servers: @servers, window_length: @window },
    filings,
    clock_offsets,
    skew: @skew,
    grace,
    max_delay: @delay,
    loss: @loss,
    distances: Distances.parse(@far, filings.size),
    patience: @patience else (20 * slow_attempt),
    liar: @liar,
    lie: @lie,
    seed: @seed,
  }
}

// A request, a stamp and a lock each make one trip, so with no loss no near filer misses its
// window.
fn default_grace(skew: Int, delay: Int) -> Int { skew + 3 * delay }

fn main() -> u8 {
  // It exits with 0 only if the run was audited, and no rule was broken.
  claim if result == 0 {
    last Simulation.broken_rules returned broken and broken.is_empty()
  }

  (options, scenario) = {
    given = read_options()
    (given, given.scenario())
  } catch e {
    return cli.report(match e {
      cli.Error(error) => error
      BadArgument(bad) => cli.invalid("fair-filing", bad.message())
    })
  }

  run = simulation.run(scenario)
  conclude(run, run.broken_rules(), only_awards: options.awards)
}

// Prints the run, and returns the exit code.
fn conclude(run: Simulation, broken_rules: [Rule], only_awards: Bool) -> u8 {
  text = if only_awards {
    printout.describe_awards(run)
  } else {
    printout.describe(run, broken_rules)
  }

  io.write_stdout(text) catch e {
    return io.report(3, "fair-filing: the output is incomplete: {e}")
  }

  if not broken_rules.is_empty() {
    return io.report(4, "fair-filing: the audit found a broken rule")
  }

  if not run.is_finished() {
    return io.report(1, "fair-filing: gave up waiting; {advice(run)}")
  }

  0
}

// What to try after a run has given up.
fn advice(run: Simulation) -> LogLine {
  scenario = run.scenario
  farthest =
    run.unsettled_filings().min_by(filing => (-scenario.distances.of_filer(filing), filing))
  filing = farthest else panic("a run gave up with every filing settled")
  distance = scenario.distances.of_filer(filing)
  grace = default_grace(scenario.skew, scenario.max_delay) + 2 * distance
  if distance > 0 and scenario.grace < grace {
    "F{filing} is {distance} ms away, so try --grace {grace}"
  } else {
    "try more --patience or --grace, or less --loss"
  }
}
