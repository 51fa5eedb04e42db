// How far the filers are from the servers.

// How much longer each message to or from a filer takes, in milliseconds.
pub type Distance = Int where 0 <= it <= 10_000

pub data Distances { by_filing: Map<Int, Distance> = Map() }

// A filer that isn't listed is next door.
pub fn Distances.of_filer(self, filing: Int) -> Distance { @by_filing.get(filing) else 0 }
