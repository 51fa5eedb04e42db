// A filing as the command line gives it: when it's sent, and what it's for.
import ./position { Subject }

// About 30 years. The limit keeps sums of times from overflowing.
pub type Milliseconds = Int where 0 <= it <= 1_000_000_000_000

pub data Filing {
  sent_at: Int,  // when its first attempt is sent
  subject: Subject? = none,
}

pub table Mistake | text: LogLine {
  not_a_number    | "TIME has to be an integer"
  out_of_range    | "TIME must be 0 to 1000000000000"
  bad_subject     | "SUBJECT has to be 1 to 20 of a-z, 0-9 and -"
}

// Reads TIME or TIME:SUBJECT.
pub fn Filing.parse(argument: Str) -> Filing {
  (time, rest) = argument.cut(':')
  number = time.parse_int() catch e {
    fail if e is :malformed { Mistake.not_a_number } else { Mistake.out_of_range }
  }

  sent_at = Milliseconds.of(number) else fail Mistake.out_of_range
  name = rest else return Filing { sent_at }
  subject = Subject.of(name) else fail Mistake.bad_subject
  Filing { sent_at, subject }
}
