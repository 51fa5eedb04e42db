// A filing's position: the median of a quorum's timestamps, with those timestamps as evidence.
import ./charter { Charter, someone_is_honest }
import ./signing { Party, Signed }

// What a filing is for. Filings with the same subject are rivals.
pub type Subject = Text
  where 1 <= it.size <= 20 and it.bytes.all(byte => byte is 'a'..='z' | '0'..='9' | '-')

// A filer's request for timestamps. A stamp repeats the whole request, so it's of no use for
// another attempt or another subject.
pub data Request { filing: Int, attempt: Int, subject: Subject? = none }

// A server's statement of what its clock read when a request first reached it.
pub data Stamp { request: Request, time: Int }

// Where a filing goes in the register. A server acknowledges a position by signing its place.
pub data Place { time: Int, filing: Int }

// The stamps are in order of time. Anyone can build one of these, so see `is_authentic`.
// Positions are copied into every report and page, so copies share their stamps.
pub data Position { request: Request, time: Int, stamps: Frozen<List<Signed<Stamp>>> }

// A line of a register, without its evidence.
pub data Entry { request: Request, time: Int }

pub fn Entry.of(position: Position) -> Entry {
  Entry { request: position.request, time: position.time }
}

pub fn Entry.place(self) -> Place { Place { time: @time, filing: @request.filing } }

pub fn Position.of(request: Request, stamps: [Signed<Stamp>]) -> Position {
  require stamps.size > 0

  in_order = stamps.sorted_by(stamp => stamp.statement.time)
  time = in_order[median_index(stamps.size)].statement.time
  Position { request, time, stamps: Frozen.of(in_order) }
}

pub fn median_index(count: Size) -> Int { (count - 1) / 2 }

pub fn Position.place(self) -> Place { Place { time: @time, filing: @request.filing } }

// Whether the time is the median of a quorum's stamps for this request.
pub fn Position.is_supported(self, charter: Charter) -> Bool {
  charter.is_quorum(@stamps.map(stamp => stamp.signer))
    and @stamps.all(stamp => stamp.statement.request == @request)
    and (every i in 1..@stamps.size { @stamps[i - 1].statement.time <= @stamps[i].statement.time })
    and @time == @stamps[median_index(@stamps.size)].statement.time
}

// Each choice of quorum may give another median. The filer's signature fixes that choice, or else a
// server could swap in a stamp of its own and move the filing.
pub fn is_authentic(position: Signed<Position>, charter: Charter) -> Bool {
  position.signer == :filer(position.statement.request.filing)
    and position.statement.is_supported(charter)
}

// An honest server stamped this request at or before the position's time, and one at or after it.
pub spec fn is_between_honest_stamps(position: Position, liars: [Party]) -> Bool {
  (any stamp in position.stamps {
    is_honest_stamp(stamp, position.request, liars) and stamp.statement.time <= position.time
  })
    and any stamp in position.stamps {
      is_honest_stamp(stamp, position.request, liars) and stamp.statement.time >= position.time
    }
}

spec fn is_honest_stamp(stamp: Signed<Stamp>, request: Request, liars: [Party]) -> Bool {
  stamp.signer is :server(_) and not liars.has(stamp.signer) and stamp.statement.request == request
}

pub proof fn median_is_fair(position: Position, charter: Charter, liars: [Party]) {
  require position.is_supported(charter), liars.size <= charter.max_liars()
  claim is_between_honest_stamps(position, liars)

  stamps = position.stamps
  signers = stamps.map(stamp => stamp.signer)
  middle = median_index(stamps.size)
  prove every j in 0..stamps.size {
    every i in 0..j { stamps[i].statement.time <= stamps[j].statement.time }
  }

  // Each half of the stamps, counting the median in both, outnumbers the liars.
  someone_is_honest(signers[..middle + 1], liars)
  someone_is_honest(signers[middle..], liars)
}
