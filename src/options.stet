// The command's options, and the scenario that they ask for.
import cli
import random
import ./charter { Charter, ServerCount }
import ./distance { Distances }
import ./filing { Filing, Milliseconds, Period }
import ./liar { Lie }
import ./network { Percent }
import ./scenario { Scenario, default_grace }

pub const max_servers = 300
pub const max_filings = 1_000_000
const default_filings = 10

type Servers = ServerCount where it <= max_servers
type FilingCount = Int where 0 <= it <= max_filings

// Simulates notary servers, one of which lies, and prints the register that they agree on.
// All times are in milliseconds.
// A TIME may also be TIME:SUBJECT or TIME:SUBJECT:CHEAT.
// A subject is 1 to 20 of a-z, 0-9 and -. A cheat is shop, double or swap.
pub data Options {
  times: List<Text>,        // when each filing is sent, in order of filing number
  filings: FilingCount?,    // send N filings at random times instead (default: 10)
  span: Period = 1500,      // those random times are below N
  servers: Servers = 4,     // how many servers there are
  liar: Int = 1,            // which server lies
  lie: Lie = :mixed,        // how it lies
  window: Period = 500,     // how long a window is
  grace: Milliseconds?,     // how long after its end a window closes (default: skew + 3 * delay)
  skew: Milliseconds = 40,  // the most that two clocks differ by
  delay: Period = 30,       // the longest that a message takes
  // filing F's messages take MS longer each way (0 to 10000), as in 5:40,2:150
  far: List<Text> = [],
  loss: Percent = 0,        // the percentage of messages that are lost
  patience: Milliseconds?,  // how long to wait after the last filing (default: about 20 tries)
  seed: Int = 1,            // the same seed gives the same run
  awards: Bool = false,     // print only who gets each subject
}
  where 1 <= liar <= servers, "--liar has to be a server's number, from 1 to --servers",
    times.is_empty() or filings is none, "give either times or --filings, and not both"

pub Options is cli.Cli { times as "TIME", lie as "--lie", far as "--far F:MS" }

pub fn Options.scenario(self) -> Scenario {
  // No option asks for more than 300 servers, or makes up more than a million filings.
  claim if succeeds {
    result.charter.servers <= 300 and result.filings.size <= max(@times.size, 1_000_000)
  }

  var rng = random.new(@seed)
  clock_offsets = List.filled_by(@servers, _ => rng.between(0, @skew))
  filings = if @times.is_empty() {
    times = List.filled_by(@filings else default_filings, _ => rng.below(@span))
    times.sorted().map(sent_at => Filing { sent_at })
  } else {
    @times.map(argument => Filing.parse(argument))
  }

  grace = @grace else default_grace(@skew, @delay)
  slow_attempt = @window + grace + @skew + 100 * @delay
  Scenario {
    charter: Charter { servers: @servers, window_length: @window },
    filings,
    clock_offsets,
    skew: @skew,
    grace,
    max_delay: @delay,
    loss: @loss,
    distances: Distances.parse(@far, filings.size),
    patience: @patience else (20 * slow_attempt),
    liar: @liar,
    lie: @lie,
    seed: @seed,
  }
}
