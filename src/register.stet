// One server's copy of the register: each window's page, with the votes that decided it.
import ./ballot { Vote, is_certificate }
import ./charter { Charter }
import ./position { Entry }
import ./signing { Cosigned }

pub type Register {
  pub readonly charter: Charter,
  pub readonly decisions: List<Cosigned<Vote>> = [],  // by window, with no gaps
  waiting: Map<Int, Cosigned<Vote>> = Map(),  // those that came ahead of an earlier window's
}
  // A quorum voted to commit each page, for the window that it's filed under.
  claim every window, votes in @decisions { is_certificate(votes, @charter, window, :commit) }
  claim every window, votes in @waiting { is_certificate(votes, @charter, window, :commit) }
  // A page in the register is never changed or removed.
  claim every method { (old @decisions).is_prefix_of(@decisions) }
  // A decision waits only while an earlier window has none.
  claim every window, _ in @waiting { window < 0 or window > @decisions.size }

pub fn Register.new(charter: Charter) -> Register { Register { charter } }

pub fn Register.decision_for(self, window: Int) -> read Cosigned<Vote>? {
  @decisions.get(window) else @waiting.get(window)
}

// All its pages, one after another.
pub fn Register.entries(self) -> List<Entry> {
  claim result == entries_in(@decisions, @decisions.size)

  var entries = List<Entry>()
  for votes in @decisions {
    entries.append(votes.statement.page.positions.map(signed => Entry.of(signed.statement)))
  }

  entries
}

// A register's first pages, one after another, as far as it has them. The theorems on order in
// `guarantees` and those on awards in `contests` are all about this list.
pub spec fn entries_in(decisions: [Cosigned<Vote>], windows: Int) -> [Entry] {
  if windows <= 0 { return [] }
  earlier = entries_in(decisions, windows - 1)
  votes = decisions.get(windows - 1) else return earlier
  earlier + votes.statement.page.positions.map(signed => Entry.of(signed.statement))
}

// Returns false if the votes decide nothing, or their window is already decided.
pub fn Register.record(edit self, votes: Cosigned<Vote>) -> Bool {
  // The first decision of a window is always kept, and every other window is left as it was.
  claim result
    == ((old self).decision_for(votes.statement.window) is none
      and is_certificate(votes, @charter, votes.statement.window, :commit))
  claim if result { @decision_for(votes.statement.window) == votes }
  claim every window: Int {
    (result and window == votes.statement.window)
      or @decision_for(window) == (old self).decision_for(window)
  }

  window = votes.statement.window
  if @decision_for(window) is not none { return false }
  if not is_certificate(votes, @charter, window, :commit) { return false }

  @waiting[window] = votes
  while @waiting.swap_remove(@decisions.size) is some(next) {
    invariant every other, _ in @waiting { other < 0 or other >= @decisions.size }
    invariant every other: Int {
      (@decisions.get(other) else @waiting.get(other))
        == if other == window { some(votes) } else { (old self).decision_for(other) }
    }

    @decisions.push(next)
  }

  true
}
