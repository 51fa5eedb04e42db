// One server's copy of the register: each window's page, with the votes that decided it.
import ./ballot { Vote, is_certificate }
import ./charter { Charter }
import ./position { Place }
import ./signing { Cosigned }

pub type Register {
  charter: Charter,
  pub readonly decisions: List<Cosigned<Vote>> = [],  // by window, with no gaps
  waiting: Map<Int, Cosigned<Vote>> = Map(),  // those that came ahead of an earlier window's
}
  // A quorum voted to commit each page, for the window that it's filed under.
  claim every window, votes in @decisions { is_certificate(votes, @charter, window, :commit) }
  claim every window, votes in @waiting { is_certificate(votes, @charter, window, :commit) }
  // A page in the register is never changed or removed.
  claim every method { (old @decisions).is_prefix_of(@decisions) }

pub fn Register.new(charter: Charter) -> Register { Register { charter } }

pub fn Register.decision_for(self, window: Int) -> read Cosigned<Vote>? {
  @decisions.get(window) else @waiting.get(window)
}

// The places in each window, without their evidence.
pub fn Register.places(self) -> List<List<Place>> {
  @decisions.map(votes => votes.statement.page.positions.map(signed => signed.statement.place()))
}

// Returns false if the votes decide nothing, or their window is already decided.
pub fn Register.record(edit self, votes: Cosigned<Vote>) -> Bool {
  window = votes.statement.window
  if @decision_for(window) is not none { return false }
  if not is_certificate(votes, @charter, window, :commit) { return false }

  @waiting[window] = votes
  while @waiting.swap_remove(@decisions.size) is some(next) { @decisions.push(next) }
  true
}
