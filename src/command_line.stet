// Reads the command line, and makes up for two mistakes that the cli library doesn't explain.
import cli
import ./argument { BadArgument }
import ./options { Options, max_filings, max_servers }

type Reading = accepted(Options) | refused(cli.Error)

// The library goes first, so that --help is always answered. But a stray pair is reported ahead of
// what it refused, since the pair may be the cause, as when it counts as a time beside --filings.
pub fn read_options() -> Options {
  reading = Reading.accepted(cli.read<Options>("fair-filing")) catch e { Reading.refused(e) }
  refuse_stray_pair(Env.args())
  match reading {
    :accepted(options) => options
    :refused(error) => fail with_count_limit(error)
  }
}

// For a number that doesn't fit an Int, cli's own message leaves out the limit.
fn with_count_limit(error: cli.Error) -> cli.Error {
  if not "{error}".contains(" is out of range") { return error }
  match "{error.name}" {
    "--servers" => cli.invalid("fair-filing", "--servers must be 4 to {max_servers}")
    "--filings" => cli.invalid("fair-filing", "--filings must be 0 to {max_filings}")
    else => error
  }
}

// With a space for its comma, a pair of --far would be read as a filing.
fn refuse_stray_pair(arguments: [Setting]) {
  for at, argument in arguments {
    if argument == "--" { return }
    if argument != "--far" and not argument.starts_with("--far=") { continue }
    next = arguments.get(if argument == "--far" { at + 2 } else { at + 1 }) else return
    if next.cut(':') is (left, some(right)) and is_digits(left) and is_digits(right) {
      fail BadArgument { argument: copy Str(next), mistake: :stray_pair }
    }
  }
}

fn is_digits(text: Str) -> Bool {
  not text.is_empty() and text.bytes.all(byte => byte.is_digit())
}
