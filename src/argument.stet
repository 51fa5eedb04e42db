// What can be wrong with a filing or a pair of --far, and how that's put to the user.

pub table Mistake       | text: LogLine {
  time_malformed        | "TIME has to be an integer"
  time_out_of_range     | "TIME must be 0 to 1000000000000"
  bad_subject           | "SUBJECT has to be 1 to 20 of a-z, 0-9 and -"
  bad_cheat             | "CHEAT has to be shop, double or swap"
  pair_malformed        | "--far takes pairs of integers, as in 5:40,2:150"
  distance_out_of_range | "--far's MS must be 0 to 10000"
  no_such_filing        | "--far names no filing of this run"
  repeated_filing       | "--far already has that filing"
  stray_pair            | "--far's pairs are joined by commas, as in 5:40,2:150"
}

pub data BadArgument { argument: Text, mistake: Mistake }

// The argument is quoted, unless it's only a time.
pub fn BadArgument.message(self) -> LogLine {
  is_only_time = @mistake is :time_malformed | :time_out_of_range and not @argument.has(':')
  if is_only_time { @mistake.text } else { "{@argument}: {@mistake.text}" }
}
