// The rules for what one server may sign about one window. They know nothing of messages or timers,
// so no delay, loss or timeout can make a server break them.
import ./ballot { Proposal, Report, Vote, is_certificate }
import ./charter { Charter }
import ./page { Page, belongs_in }
import ./position { Place, Position }
import ./signing { Cosigned, Signed, SigningKey }

pub type Clerk {
  key: SigningKey,
  pub readonly charter: Charter,
  pub readonly window: Int,
  pub readonly round: Int = 0,  // 0 while the window is open
  locked: Map<Place, Signed<Position>> = Map(),
  last_voted_round: Int = 0,
  prepared: Cosigned<Vote>? = none,

  // All that it has ever signed. A vote is kept as the proposal or certificate that led to it.
  pub readonly acknowledged: ProofOnly<List<Place>> = proof_only([]),
  pub readonly reports: ProofOnly<List<Report>> = proof_only([]),
  pub readonly accepted: ProofOnly<List<Accepted>> = proof_only([]),
  pub readonly committed: ProofOnly<List<Cosigned<Vote>>> = proof_only([]),
}
  // Every report has every place that it acknowledged, whichever was signed first.
  claim every report in @reports {
    every place in @acknowledged { report.locked.has(place) }
  }
  // It votes to prepare only what follows from a valid proposal, and only one page in a round.
  claim every accepted in @accepted { accepted.is_justified(@charter, @window) }
  claim every a in @accepted {
    every b in @accepted {
      if a.proposal.round == b.proposal.round { a.page == b.page }
    }
  }
  // It votes to commit only what a quorum prepared, and its later reports never go back on that.
  claim every votes in @committed { is_certificate(votes, @charter, @window, :prepare) }
  claim every votes in @committed {
    every report in @reports {
      if report.round > votes.statement.round {
        report.prepared is some(latest) and latest.statement.round >= votes.statement.round
      }
    }
  }
  // It forgets nothing that it signed.
  claim every method { @continues(old self) }
  // It can't get out of signing by moving to another round.
  claim every method except [enter_round] { @round == old @round }
  // A position that's sent again takes no more room.
  claim every place, position in @locked { position.statement.place() == place }
  // The real fields sum up that history.
  claim @round >= 0 and every report in @reports { 1 <= report.round <= @round }
  claim every place in @acknowledged { @locked.has(place) }
  claim every _, position in @locked { belongs_in(position, @charter, @window) }
  claim every accepted in @accepted { accepted.proposal.round <= @last_voted_round }
  claim @last_voted_round <= @round
  claim @last_voted_round == 0
    or any accepted in @accepted { accepted.proposal.round == @last_voted_round }
  claim if @prepared is some(latest) {
    @committed.has(latest) and 1 <= latest.statement.round <= @round
  }
  claim every votes in @committed {
    @prepared is some(latest) and votes.statement.round <= latest.statement.round
  }

// Whether this could be the same clerk at a later time.
pub spec fn Clerk.continues(self, earlier: Clerk) -> Bool {
  @charter == earlier.charter
    and @window == earlier.window
    and earlier.acknowledged.is_prefix_of(@acknowledged)
    and earlier.reports.is_prefix_of(@reports)
    and earlier.accepted.is_prefix_of(@accepted)
    and earlier.committed.is_prefix_of(@committed)
}

pub data Accepted { proposal: Proposal, page: Page }

pub spec fn Accepted.is_justified(self, charter: Charter, window: Int) -> Bool {
  @proposal.window == window and @proposal.is_valid(charter) and @proposal.leads_to(@page)
}

pub fn Clerk.new(key: SigningKey, charter: Charter, window: Int) -> Clerk {
  Clerk { key, charter, window }
}

pub fn Clerk.is_open(self) -> Bool { @round == 0 }

// Locks a position. The acknowledgment is a promise to report it.
pub fn Clerk.acknowledge(edit self, position: Signed<Position>) -> Signed<Place>? {
  claim (result is not none) == (@is_open() and belongs_in(position, @charter, @window))
  claim if result is some(signed) {
    signed.statement == position.statement.place() and @acknowledged.has(signed.statement)
  }

  if not @is_open() or not belongs_in(position, @charter, @window) { return none }
  place = position.statement.place()
  @locked[place] = position
  @acknowledged = proof_only(@acknowledged + [place])
  @key.sign(place)
}

// After this it acknowledges nothing, and casts no vote in an earlier round.
pub fn Clerk.enter_round(edit self, round: Int) -> Signed<Report> {
  require round > @round
  claim @reports.has(result.statement)

  // Its reports are valid, so other servers never have cause to ignore them.
  claim @round == round and result.statement.round == round and result.statement.window == @window
  claim result.statement.is_valid(@charter)

  report = Report { window: @window, round, locked: Page.of(@locked.values()), prepared: @prepared }
  @round = round
  @reports = proof_only(@reports + [report])
  @key.sign(report)
}

pub fn Clerk.vote_to_prepare(edit self, proposal: Proposal) -> Signed<Vote>? {
  // The first valid proposal of the current round always gets a vote, and no other does.
  claim (result is not none)
    == (proposal.window == @window
      and proposal.round == @round
      and proposal.is_valid(@charter)
      and every accepted in old @accepted { accepted.proposal.round != @round })
  claim if result is some(signed) {
    vote = signed.statement
    vote.phase is :prepare
      and vote.round == @round
      and proposal.leads_to(vote.page)
      and @has_cast(vote)
  }

  if proposal.window != @window or proposal.round != @round { return none }
  if @last_voted_round >= @round or not proposal.is_valid(@charter) { return none }
  page = proposal.page()
  @last_voted_round = @round
  @accepted = proof_only(@accepted + [Accepted { proposal, page }])
  @key.sign(Vote { phase: :prepare, window: @window, round: @round, page })
}

pub fn Clerk.vote_to_commit(edit self, votes: Cosigned<Vote>) -> Signed<Vote>? {
  // The first certificate of the current round always gets a vote, and no other does.
  claim (result is not none)
    == (not @is_open()
      and votes.statement.round == @round
      and is_certificate(votes, @charter, @window, :prepare)
      and every earlier in old @committed { earlier.statement.round != @round })
  claim if result is some(signed) {
    signed.statement == Vote { ..votes.statement, phase: :commit } and @has_cast(signed.statement)
  }

  if @is_open() or votes.statement.round != @round { return none }
  if @prepared is some(latest) and latest.statement.round >= @round { return none }
  if not is_certificate(votes, @charter, @window, :prepare) { return none }
  @prepared = votes
  @committed = proof_only(@committed + [votes])
  @key.sign(Vote { ..votes.statement, phase: :commit })
}

pub spec fn Clerk.has_cast(self, vote: Vote) -> Bool {
  if vote.window != @window { return false }
  match vote.phase {
    :prepare => any accepted in @accepted {
      accepted.proposal.round == vote.round and accepted.page == vote.page
    }
    :commit => any votes in @committed {
      votes.statement.round == vote.round and votes.statement.page == vote.page
    }
  }
}
