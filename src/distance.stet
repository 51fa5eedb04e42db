// How far the filers are from the servers.
import ./argument { BadArgument, Mistake }

// How much longer each message to or from a filer takes, in milliseconds.
pub type Distance = Int where 0 <= it <= 10_000

pub data Distances { by_filing: Map<Int, Distance> = Map() }

// A filer that isn't listed is next door.
pub fn Distances.of_filer(self, filing: Int) -> Distance { @by_filing.get(filing) else 0 }

// Reads lists such as 5:40,2:150, for a run with this many filings.
pub fn Distances.parse(lists: [Text], filings: Int) -> Distances {
  var distances = Distances {}
  for list in lists {
    for pair in list.split(',') {
      distances.add_pair(pair, filings) catch mistake {
        fail BadArgument { argument: pair, mistake }
      }
    }
  }

  distances
}

fn Distances.add_pair(edit self, pair: Str, filings: Int) {
  (left, some(right)) = pair.cut(':') else fail Mistake.pair_malformed
  filing = read_number(left, if_huge: :no_such_filing)
  milliseconds = read_number(right, if_huge: :distance_out_of_range)
  distance = Distance.of(milliseconds) else fail Mistake.distance_out_of_range
  if not 1 <= filing <= filings { fail Mistake.no_such_filing }
  if @by_filing.has(filing) { fail Mistake.repeated_filing }
  @by_filing[filing] = distance
}

fn read_number(text: Str, if_huge: Mistake) -> Int {
  text.parse_int() catch e {
    fail if e is :malformed { Mistake.pair_malformed } else { if_huge }
  }
}
