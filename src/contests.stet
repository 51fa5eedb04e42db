// What rivals for a subject can rely on. Nothing here runs.
//
// These follow from the theorems in `guarantees`, and assume nothing of any filer's honesty.
import ./ballot { Vote }
import ./guarantees { Notary, registered_times_are_fair, registers_agree }
import ./position { Entry, Stamp, Subject }
import ./queue { Queue, queue_only_grows }
import ./register { Register, entries_in }
import ./scenario { Scenario }
import ./signing { Cosigned, Party }

// A subject that one honest server has awarded has the same winner at every other that has got as
// far.
pub proof fn servers_agree_on_awards(notary: Notary, a: Party, b: Party, subject: Subject) {
  require notary.is_possible(), notary.servers.has(a), notary.servers.has(b)

  spec behind = notary.servers[a].register
  spec ahead = notary.servers[b].register

  require behind.decisions.size <= ahead.decisions.size

  claim if Queue.of(behind.entries()).winners.get(subject) is some(winner) {
    Queue.of(ahead.entries()).winners.get(subject) == winner
  }

  prove every window, votes in behind.decisions {
    votes.statement.page == ahead.decisions[window].statement.page
  } by {
    registers_agree(notary, a, b, window)
  }

  same_pages_keep_entries(
    behind.decisions, ahead.decisions, behind.decisions.size, ahead.decisions.size,
  )
  queue_only_grows(
    entries_in(behind.decisions, behind.decisions.size),
    entries_in(ahead.decisions, ahead.decisions.size),
  )
}

// A subject never changes hands. The requirement is what `Server` claims of each thing that it
// does.
pub proof fn award_is_final(earlier: Register, later: Register, subject: Subject) {
  require earlier.decisions.is_prefix_of(later.decisions)
  claim if Queue.of(earlier.entries()).winners.get(subject) is some(winner) {
    Queue.of(later.entries()).winners.get(subject) == winner
  }

  same_pages_keep_entries(
    earlier.decisions, later.decisions, earlier.decisions.size, later.decisions.size,
  )
  queue_only_grows(
    entries_in(earlier.decisions, earlier.decisions.size),
    entries_in(later.decisions, later.decisions.size),
  )
}

// What's assumed of an honest server's stamp. A request takes longer than its filer's distance to
// arrive. If no message can be lost, a first attempt's does so by no more than the delay. The clock
// is from 0 to the skew ahead.
pub spec fn is_on_time(stamp: Stamp, scenario: Scenario) -> Bool {
  distance = scenario.distances.of_filer(stamp.request.filing)
  scenario.filings.get(stamp.request.filing - 1) is some(filing)
    and stamp.time > filing.sent_at + distance
    and if scenario.loss == 0 and stamp.request.attempt == 1 {
      stamp.time <= filing.sent_at + distance + scenario.max_delay + scenario.skew
    }
}

pub spec fn honest_stamps_are_on_time(notary: Notary, server: Party, scenario: Scenario) -> Bool {
  notary.servers.get(server) is some(honest) and every votes in honest.register.decisions {
    every position in votes.statement.page.positions {
      every stamp in position.statement.stamps {
        notary.liars.has(stamp.signer) or is_on_time(stamp.statement, scenario)
      }
    }
  }
}

// In any scenario, a clear winner was really sent before every other filing for its subject.
pub proof fn clear_winner_was_sent_first(notary: Notary, server: Party, scenario: Scenario) {
  require notary.is_possible(), honest_stamps_are_on_time(notary, server, scenario)

  spec register = notary.servers[server].register

  claim every award in scenario.awards(Queue.of(register.entries())) {
    if award.win is some(win) and win.verdict is :clear {
      every index, rival in scenario.filings {
        if rival.subject == award.subject and index + 1 != win.winner.request.filing {
          scenario.filings.get(win.winner.request.filing - 1) is some(winner)
            and winner.sent_at < rival.sent_at
        }
      }
    }
  }

  entries_are_timely(notary, server, scenario, register.decisions.size)
}

// Each entry has a time that an honest server could have given.
proof fn entries_are_timely(notary: Notary, server: Party, scenario: Scenario, windows: Int) {
  require notary.is_possible(), honest_stamps_are_on_time(notary, server, scenario)
  claim every entry in notary.entries(server, windows) {
    is_on_time(Stamp { request: entry.request, time: entry.time }, scenario)
  }

  if windows > 0 {
    entries_are_timely(notary, server, scenario, windows - 1)
    registered_times_are_fair(notary, server, windows - 1)
  }
}

proof fn same_pages_keep_entries(a: [Cosigned<Vote>], b: [Cosigned<Vote>], fewer: Int, more: Int) {
  require 0 <= fewer <= a.size, fewer <= more <= b.size
  require every window in 0..fewer { a[window].statement.page == b[window].statement.page }
  claim entries_in(a, fewer).is_prefix_of(entries_in(b, more))
  claim if fewer == more { entries_in(a, fewer) == entries_in(b, more) }
  decreases more

  if more > 0 {
    same_pages_keep_entries(a, b, min(fewer, more - 1), more - 1)
  }
}
