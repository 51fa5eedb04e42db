// What the clerks' rules add up to, across all the servers. Nothing here runs.
//
// The theorems hold for any states that the honest servers can be in, and so for any order, delay
// or loss of messages, any clocks, and anything that the liars sign.
import ./ballot { Proposal, Vote, is_certificate }
import ./charter { Charter, quorums_overlap }
import ./clerk { Clerk }
import ./page { Page }
import ./position { Place, is_between_honest_stamps, median_is_fair }
import ./server { Server }
import ./signing { Cosigned, Party }

// One window at one instant, with all the honest servers.
pub spec data World {
  charter: Charter,
  window: Int,
  liars: List<Party>,
  servers: Map<Party, Server>,
}

pub spec fn World.clerk_of(self, party: Party) -> Clerk? {
  (try @servers.get(party)).clerk_for(@window)
}

// What the theorems assume: there are few liars, and no clerk was shown a forgery.
pub spec fn World.is_possible(self) -> Bool {
  @liars.size <= @charter.max_liars() and every _, server in @servers {
    server.charter == @charter
      and if server.clerk_for(@window) is some(clerk) { @was_shown_no_forgery(clerk) }
  }
}

pub spec fn World.was_shown_no_forgery(self, clerk: Clerk) -> Bool {
  (every accepted in clerk.accepted { @is_genuine_proposal(accepted.proposal) })
    and every votes in clerk.committed { @are_genuine_votes(votes) }
}

// A signature is genuine if it's a liar's own, or if its signer's clerk really made it. A server
// sends no others (`Server.stands_by`).
pub spec fn World.are_genuine_votes(self, votes: Cosigned<Vote>) -> Bool {
  every signer in votes.signers {
    @liars.has(signer) or (@clerk_of(signer) is some(clerk) and clerk.has_cast(votes.statement))
  }
}

pub spec fn World.is_genuine_proposal(self, proposal: Proposal) -> Bool {
  every report in proposal.reports {
    (@liars.has(report.signer)
        or (@clerk_of(report.signer) is some(clerk) and clerk.reports.has(report.statement)))
      and if report.statement.prepared is some(votes) { @are_genuine_votes(votes) }
  }
}

pub spec fn World.is_receipt(self, receipt: Cosigned<Place>) -> Bool {
  @charter.is_quorum(receipt.signers) and every signer in receipt.signers {
    @liars.has(signer)
      or (@clerk_of(signer) is some(clerk) and clerk.acknowledged.has(receipt.statement))
  }
}

pub spec fn World.is_decision(self, votes: Cosigned<Vote>) -> Bool {
  is_certificate(votes, @charter, @window, :commit) and @are_genuine_votes(votes)
}

spec fn World.is_prepared(self, votes: Cosigned<Vote>) -> Bool {
  is_certificate(votes, @charter, @window, :prepare) and @are_genuine_votes(votes)
}

// However many rounds decide a window, they all decide the same page.
pub proof fn decisions_agree(world: World, a: Cosigned<Vote>, b: Cosigned<Vote>) {
  require world.is_possible(), world.is_decision(a), world.is_decision(b)
  claim a.statement.page == b.statement.page

  if a.statement.round <= b.statement.round {
    later_rounds_keep_decision(world, a, world.prepared_for(b))
  } else {
    later_rounds_keep_decision(world, b, world.prepared_for(a))
  }
}

// A place that a quorum acknowledged is on the page that's decided.
pub proof fn acknowledged_filing_is_kept(
  world: World,
  receipt: Cosigned<Place>,
  decision: Cosigned<Vote>,
) {
  require world.is_possible(), world.is_receipt(receipt), world.is_decision(decision)
  claim any position in decision.statement.page.positions {
    position.statement.request.filing == receipt.statement.filing
      and position.statement.time == receipt.statement.time
  }

  // An honest server both acknowledged it and made one of the reports that the page came from.
  origin = world.origin_of(world.prepared_for(decision))
  reporters = origin.reports.map(report => report.signer)
  quorums_overlap(world.charter, reporters, receipt.signers, world.liars)
}

// Each position on a decided page is in the right window, was signed by its own filer, and has a
// time between two that honest servers gave.
pub proof fn decided_times_are_fair(world: World, decision: Cosigned<Vote>) {
  require world.is_possible(), world.is_decision(decision)
  claim every position in decision.statement.page.positions {
    start = world.window * world.charter.window_length
    start <= position.statement.time < start + world.charter.window_length
      and position.signer == :filer(position.statement.request.filing)
      and is_between_honest_stamps(position.statement, world.liars)
  }

  origin = world.origin_of(world.prepared_for(decision))
  prove origin.is_fresh_page(decision.statement.page)
  prove decision.statement.page.is_valid(world.charter, world.window)
  prove every position in decision.statement.page.positions {
    is_between_honest_stamps(position.statement, world.liars)
  } by {
    median_is_fair(position.statement, world.charter, world.liars)
  }
}

// Once a page is decided, no other is prepared in that round or a later one.
proof fn later_rounds_keep_decision(world: World, decision: Cosigned<Vote>, later: Cosigned<Vote>) {
  require world.is_possible(), world.is_decision(decision), world.is_prepared(later)
  require decision.statement.round <= later.statement.round
  claim later.statement.page == decision.statement.page
  decreases later.statement.round - decision.statement.round

  if later.statement.round == decision.statement.round {
    // An honest server voted to prepare both, and it does that for only one page in a round.
    quorums_overlap(world.charter, later.signers, world.prepared_for(decision).signers, world.liars)
  } else {
    // An honest server voted to commit, and then said so in a report that the later round used.
    proposal = world.proposal_for(later)
    reporters = proposal.reports.map(report => report.signer)
    quorums_overlap(world.charter, reporters, decision.signers, world.liars)
    prove any report in proposal.reports {
      report.statement.prepared is some(votes) and votes.statement.round >= decision.statement.round
    }

    if carried_votes(proposal, later.statement.page) is some(earlier) {
      later_rounds_keep_decision(world, decision, earlier)
    }
  }
}

// The certificate that an honest server saw before it voted for this decision.
spec fn World.prepared_for(self, decision: Cosigned<Vote>) -> Cosigned<Vote> {
  opaque

  require @is_possible(), @is_decision(decision)
  claim @is_prepared(result) and result.statement.round == decision.statement.round
  claim result.statement.page == decision.statement.page

  vote = decision.statement
  @honest_voter(decision).committed.first_where(votes => {
    votes.statement.round == vote.round and votes.statement.page == vote.page
  }) else never
}

// The proposal that an honest server saw before it cast one of these votes.
spec fn World.proposal_for(self, votes: Cosigned<Vote>) -> Proposal {
  opaque

  require @is_possible(), @is_prepared(votes)
  claim @is_sound(result) and result.round == votes.statement.round
  claim result.leads_to(votes.statement.page)

  vote = votes.statement
  found = @honest_voter(votes).accepted.first_where(accepted => {
    accepted.proposal.round == vote.round and accepted.page == vote.page
  }) else never

  found.proposal
}

// The proposal that first made this page, before any rounds that carried it over.
spec fn World.origin_of(self, votes: Cosigned<Vote>) -> Proposal {
  opaque

  require @is_possible(), @is_prepared(votes)
  claim @is_sound(result) and result.is_fresh_page(votes.statement.page)
  decreases max(votes.statement.round, 0)

  proposal = @proposal_for(votes)
  earlier = carried_votes(proposal, votes.statement.page) else return proposal
  @origin_of(earlier)
}

spec fn World.is_sound(self, proposal: Proposal) -> Bool {
  proposal.window == @window and proposal.is_valid(@charter) and @is_genuine_proposal(proposal)
}

spec fn World.honest_voter(self, votes: Cosigned<Vote>) -> Clerk {
  opaque

  require @is_possible(), @charter.is_quorum(votes.signers), @are_genuine_votes(votes)
  claim result.charter == @charter and result.window == @window
  claim result.has_cast(votes.statement) and @was_shown_no_forgery(result)

  proof quorums_overlap(@charter, votes.signers, votes.signers, @liars)

  @clerk_of(votes.signers.first_where(signer => not @liars.has(signer)) else never) else never
}

spec fn carried_votes(proposal: Proposal, page: Page) -> Cosigned<Vote>? {
  latest = try proposal.reports.first_where(report => proposal.carries_over(report.statement, page))
  latest.statement.prepared
}
