// A filing as the command line gives it: when it's sent, what it's for and how its filer cheats.
import ./position { Subject }

// About 30 years. The limit keeps sums of times from overflowing.
pub type Milliseconds = Int where 0 <= it <= 1_000_000_000_000

pub type Cheat = shop | double | swap

pub data Filing {
  sent_at: Int,  // when its first attempt is sent
  subject: Subject? = none,
  cheat: Cheat? = none,
} where cheat is none or subject is not none

pub table Mistake | text: LogLine {
  not_a_number    | "TIME has to be an integer"
  out_of_range    | "TIME must be 0 to 1000000000000"
  bad_subject     | "SUBJECT has to be 1 to 20 of a-z, 0-9 and -"
  bad_cheat       | "CHEAT has to be shop, double or swap"
}

// Reads TIME, TIME:SUBJECT or TIME:SUBJECT:CHEAT.
pub fn Filing.parse(argument: Str) -> Filing {
  (time, rest) = argument.cut(':')
  number = time.parse_int() catch e {
    fail if e is :malformed { Mistake.not_a_number } else { Mistake.out_of_range }
  }

  sent_at = Milliseconds.of(number) else fail Mistake.out_of_range
  (subject_name, cheat_name) = (rest else return Filing { sent_at }).cut(':')
  subject = Subject.of(subject_name) else fail Mistake.bad_subject
  name = cheat_name else return Filing { sent_at, subject }
  Filing { sent_at, subject, cheat: Cheat.from_name(name) else fail Mistake.bad_cheat }
}
