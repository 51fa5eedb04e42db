// How far the filers are from the servers.

// How much longer each message to or from a filer takes, in milliseconds.
pub type Distance = Int where 0 <= it <= 10_000

pub data Distances { by_filing: Map<Int, Distance> = Map() }

// A filer that isn't listed is next door.
pub fn Distances.of_filer(self, filing: Int) -> Distance { @by_filing.get(filing) else 0 }

pub table PairMistake | text: LogLine {
  malformed           | "--far takes pairs of integers, as in 5:40,2:150"
  out_of_range        | "--far's MS must be 0 to 10000"
  no_such_filing      | "--far names no filing of this run"
  repeated            | "--far already has that filing"
}

pub data BadPair { pair: Text, mistake: PairMistake }

// Reads lists such as 5:40,2:150, for a run with this many filings.
pub fn Distances.parse(lists: [Text], filings: Int) -> Distances {
  var distances = Distances {}
  for list in lists {
    for pair in list.split(',') {
      distances.add_pair(pair, filings) catch mistake { fail BadPair { pair, mistake } }
    }
  }

  distances
}

fn Distances.add_pair(edit self, pair: Str, filings: Int) {
  (left, some(right)) = pair.cut(':') else fail PairMistake.malformed
  filing = read_number(left, if_huge: :no_such_filing)
  milliseconds = read_number(right, if_huge: :out_of_range)
  distance = Distance.of(milliseconds) else fail PairMistake.out_of_range
  if not 1 <= filing <= filings { fail PairMistake.no_such_filing }
  if @by_filing.has(filing) { fail PairMistake.repeated }
  @by_filing[filing] = distance
}

fn read_number(text: Str, if_huge: PairMistake) -> Int {
  text.parse_int() catch e {
    fail if e is :malformed { PairMistake.malformed } else { if_huge }
  }
}
