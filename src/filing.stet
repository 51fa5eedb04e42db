// A filing as the command line gives it: when it's sent, what it's for and how its filer cheats.
import ./argument { BadArgument, Mistake }
import ./position { Subject }

// About 30 years. The limit keeps sums of times from overflowing.
const max_milliseconds = 1_000_000_000_000

pub type Milliseconds = Int where 0 <= it <= max_milliseconds
pub type Period = Int where 1 <= it <= max_milliseconds

pub type Cheat = shop | double | swap

pub data Filing {
  sent_at: Int,  // when its first attempt is sent
  subject: Subject? = none,
  cheat: Cheat? = none,
} where cheat is none or subject is not none

// Reads TIME, TIME:SUBJECT or TIME:SUBJECT:CHEAT.
pub fn Filing.parse(argument: Str) -> Filing {
  read_parts(argument) catch mistake { fail BadArgument { argument, mistake } }
}

fn read_parts(argument: Str) -> Filing {
  (time, rest) = argument.cut(':')
  number = time.parse_int() catch e {
    fail if e is :malformed { Mistake.time_malformed } else { Mistake.time_out_of_range }
  }

  sent_at = Milliseconds.of(number) else fail Mistake.time_out_of_range
  (subject_name, cheat_name) = (rest else return Filing { sent_at }).cut(':')
  subject = Subject.of(subject_name) else fail Mistake.bad_subject
  name = cheat_name else return Filing { sent_at, subject }
  Filing { sent_at, subject, cheat: Cheat.from_name(name) else fail Mistake.bad_cheat }
}
