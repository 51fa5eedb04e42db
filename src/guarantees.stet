// What a filer can rely on, stated of the honest servers' registers. Nothing here runs.
//
// These follow from the theorems about each window in `safety`, and like them hold at any instant.
import ./ballot { Vote }
import ./charter { Charter }
import ./filer { Filer, decides }
import ./page { Page, comes_before }
import ./position { Entry, Place, Position, is_between_honest_stamps }
import ./register { entries_in }
import ./safety { World, acknowledged_filing_is_kept, decided_times_are_fair, decisions_agree }
import ./server { Server }
import ./signing { Cosigned, Party, Signed }

// The whole network at one instant. The servers are the honest ones.
pub spec data Notary { charter: Charter, liars: List<Party>, servers: Map<Party, Server> }

pub spec fn Notary.at(self, window: Int) -> World {
  World { charter: @charter, window, liars: @liars, servers: @servers }
}

// What the theorems assume: there are few liars, and no honest server holds a forgery.
pub spec fn Notary.is_possible(self) -> Bool {
  (every window: Int { @at(window).is_possible() }) and every _, server in @servers {
    every window, votes in server.register.decisions { @at(window).are_genuine_votes(votes) }
  }
}

// The page that's in an honest server's register, if that has got as far as this window.
pub spec fn Notary.page(self, server: Party, window: Int) -> Page? {
  (try (try @servers.get(server)).register.decisions.get(window)).statement.page
}

// All honest servers have the same page for a window.
pub proof fn registers_agree(notary: Notary, a: Party, b: Party, window: Int) {
  require notary.is_possible()
  claim if notary.page(a, window) is some(first) and notary.page(b, window) is some(second) {
    first == second
  }

  if notary.page(a, window) is not none and notary.page(b, window) is not none {
    decisions_agree(notary.at(window), notary.decision(a, window), notary.decision(b, window))
  }
}

// A filing that a quorum acknowledged is in its window in every honest register, at that time.
pub proof fn receipt_is_honored(notary: Notary, server: Party, receipt: Cosigned<Place>) {
  spec window = notary.charter.window_of(receipt.statement.time)

  require notary.is_possible(), notary.at(window).is_receipt(receipt)

  claim if notary.page(server, window) is some(page) {
    any position in page.positions {
      position.statement.request.filing == receipt.statement.filing
        and position.statement.time == receipt.statement.time
    }
  }

  if notary.page(server, window) is not none {
    acknowledged_filing_is_kept(notary.at(window), receipt, notary.decision(server, window))
  }
}

// Each position in an honest register is in the right window, was signed by its own filer, and has
// a time between two that honest servers gave that attempt for that subject.
pub proof fn registered_times_are_fair(notary: Notary, server: Party, window: Int) {
  require notary.is_possible()
  claim if notary.page(server, window) is some(page) {
    every position in page.positions {
      start = window * notary.charter.window_length
      start <= position.statement.time < start + notary.charter.window_length
        and position.signer == :filer(position.statement.request.filing)
        and is_between_honest_stamps(position.statement, notary.liars)
    }
  }

  if notary.page(server, window) is not none {
    decided_times_are_fair(notary.at(window), notary.decision(server, window))
  }
}

// The entries in an honest server's first windows.
pub spec fn Notary.entries(self, server: Party, windows: Int) -> [Entry] {
  honest = @servers.get(server) else return []
  entries_in(honest.register.decisions, windows)
}

// The whole register goes by time, and equal times go by filing number.
pub proof fn register_is_in_order(notary: Notary, server: Party, windows: Size) {
  spec entries = notary.entries(server, windows)

  require notary.is_possible()

  claim every j in 0..entries.size {
    every i in 0..j { comes_before(entries[i].place(), entries[j].place()) }
  }

  claim every entry in entries { entry.time < windows * notary.charter.window_length }

  if windows > 0 {
    register_is_in_order(notary, server, windows - 1)
    registered_times_are_fair(notary, server, windows - 1)
  }
}

// What the theorems about a filer assume: it holds no forgery, and nobody has forged its signature.
pub spec fn Notary.has_honest_filer(self, filer: Filer) -> Bool {
  filer.charter == @charter
    and (every votes in filer.decisions { @at(votes.statement.window).are_genuine_votes(votes) })
    and (if filer.stage is :acknowledged(receipt) {
      @at(@charter.window_of(receipt.statement.time)).is_receipt(receipt)
    })
    and every _, server in @servers {
      every votes in server.register.decisions {
        every position in votes.statement.page.positions {
          if position.signer == :filer(filer.request.filing) {
            filer.positions.has(position.statement)
          }
        }
      }
    }
}

// No filing is entered twice, however often its filer has had to start again.
pub proof fn filing_is_entered_once(notary: Notary, filer: Filer, server: Party, windows: Size) {
  spec entries = notary.entries(server, windows)

  require notary.is_possible(), notary.has_honest_filer(filer)

  claim every j in 0..entries.size {
    every i in 0..j {
      entries[i].request.filing != filer.request.filing
        or entries[j].request.filing != filer.request.filing
    }
  }

  register_is_in_order(notary, server, windows)
  filing_is_where_its_filer_asks(notary, filer, server, windows)
}

// No honest register has a filing anywhere but at the place that its filer last signed, or under
// another subject.
pub proof fn filing_is_where_its_filer_asks(
  notary: Notary,
  filer: Filer,
  server: Party,
  windows: Size,
) {
  require notary.is_possible(), notary.has_honest_filer(filer)
  claim every entry in notary.entries(server, windows) {
    if entry.request.filing == filer.request.filing {
      filer.current_place() == entry.place() and entry.request.subject == filer.request.subject
    }
  }

  if windows > 0 {
    filing_is_where_its_filer_asks(notary, filer, server, windows - 1)
    if notary.page(server, windows - 1) is some(page) {
      prove every position in page.positions {
        if position.statement.request.filing == filer.request.filing {
          filer.current_place() == position.statement.place()
            and position.statement.request.subject == filer.request.subject
        }
      } by {
        entered_position_is_current(notary, filer, server, windows - 1, position)
      }
    }
  }
}

// The place that a filer takes as final is on its window's page in every honest register.
pub proof fn final_place_is_honored(notary: Notary, filer: Filer, server: Party, place: Place) {
  spec window = notary.charter.window_of(place.time)

  require notary.is_possible(), notary.has_honest_filer(filer), filer.final_place() == place

  claim if notary.page(server, window) is some(page) { page.has(place) }

  if filer.stage is :acknowledged(receipt) {
    receipt_is_honored(notary, server, receipt)
  } else if notary.page(server, window) is not none {
    seen = filer.decisions.first_where(votes => {
      decides(votes, notary.charter, place) and votes.statement.page.has(place)
    }) else never

    decisions_agree(notary.at(window), seen, notary.decision(server, window))
  }
}

proof fn entered_position_is_current(
  notary: Notary,
  filer: Filer,
  server: Party,
  window: Int,
  position: Signed<Position>,
) {
  require notary.is_possible(), notary.has_honest_filer(filer)
  require notary.page(server, window) is some(page) and page.positions.has(position)
  require position.statement.request.filing == filer.request.filing
  claim filer.current_place() == position.statement.place()
  claim position.statement.request.subject == filer.request.subject

  registered_times_are_fair(notary, server, window)
  place = position.statement.place()

  // To give it up, the filer would have had to see another page decided for this window.
  prove every votes in filer.decisions {
    if decides(votes, notary.charter, place) { votes.statement.page.has(place) }
  } by {
    decisions_agree(notary.at(window), votes, notary.decision(server, window))
  }
}

// The votes that put a page in a register.
spec fn Notary.decision(self, server: Party, window: Int) -> Cosigned<Vote> {
  opaque

  require @is_possible(), @page(server, window) is not none
  claim @at(window).is_possible() and @at(window).is_decision(result)
  claim @page(server, window) is some(page) and identical(page, result.statement.page)

  @servers[server].register.decisions[window]
}
