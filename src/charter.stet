// What every party knows from the start: who the servers are, and how time is cut into windows.
import ./signing { Party }

pub type ServerCount = Int where it >= 4, "has to be at least 4, to outvote a liar"
pub type WindowLength = Int where it >= 1

// All times are in milliseconds.
pub data Charter { servers: ServerCount, window_length: WindowLength }

// The most liars that the servers can withstand.
pub fn Charter.max_liars(self) -> Int {
  claim result >= 1 and 3 * result < @servers <= 3 * result + 3

  (@servers - 1) / 3
}

pub fn Charter.quorum(self) -> Int { @servers - @max_liars() }

pub fn Charter.is_server(self, party: Party) -> Bool {
  party is :server(number) and 1 <= number <= @servers
}

pub fn Charter.is_quorum(self, signers: [Party]) -> Bool {
  signers.size >= @quorum()
    and signers.all(signer => @is_server(signer))
    and every j in 0..signers.size {
      every i in 0..j { signers[i] != signers[j] }
    }
}

// Windows are numbered from 0.
pub fn Charter.window_of(self, time: Int) -> Int { time.floor_div(@window_length) }

// The lead passes to the next server with each window, and with each failed round.
pub fn Charter.leader(self, window: Int, round: Int) -> Party {
  claim @is_server(result)

  // A liar can name any window, so the sum may not fit an Int.
  turn = i128(window) + round - 1
  :server(Int(turn.floor_mod(@servers)) + 1)
}

// Any two quorums share an honest server.
pub proof fn quorums_overlap(charter: Charter, a: [Party], b: [Party], liars: [Party]) {
  require charter.is_quorum(a), charter.is_quorum(b), liars.size <= charter.max_liars()
  claim any party in a { b.has(party) and not liars.has(party) }

  in_both = a.filter(party => b.has(party))
  only_in_a = a.filter(party => not b.has(party))
  pigeonhole_in_range(only_in_a + b, party => party.number(), 1, charter.servers + 1)
  prove in_both.size + only_in_a.size == a.size
  someone_is_honest(in_both, liars)
}

pub proof fn someone_is_honest(parties: [Party], liars: [Party]) {
  require parties.all_distinct(party => party), parties.size > liars.size
  claim any party in parties { not liars.has(party) }

  if every party in parties { liars.has(party) } { pigeonhole(parties, party => party, liars) }
}
