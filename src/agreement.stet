// Keeps one server's work on one window moving: when to propose, to send again, and to give up on a
// leader. What's safe to sign is left to the clerk.
import ./ballot { Phase, Proposal, Report, Vote, is_certificate }
import ./charter { Charter }
import ./clerk { Clerk }
import ./message { Message, Outbox }
import ./page { Page }
import ./position { Position }
import ./signing { Cosigned, Party, Signed, SigningKey, Tally }

// A heartbeat comes once in each round trip. A round takes up to five one-way trips from when a
// quorum is known to be in it, and may start just before a heartbeat.
const beats_for_first_round = 4

pub type Agreement {
  key: SigningKey,
  pub readonly clerk: Clerk,
  latest_reports: Map<Party, Signed<Report>> = Map(),
  votes: Tally<Vote> = Tally(),
  first_choices: Map<(Party, Int, Phase), Page> = Map(),  // by voter, round and phase
  sent_this_round: List<Message> = [],
  beats_waited: Int = 0,
}
  // It keeps the clerk that it began with.
  claim every method { @clerk.continues(old @clerk) }
  claim every message in @sent_this_round { may_send(@clerk, message) }
  // However much a liar sends, it keeps one report from each server, and one vote for each phase of
  // the rounds up to the next.
  claim every signer, _ in @latest_reports { @clerk.charter.is_server(signer) }
  claim every (signer, round, _), _ in @first_choices {
    @clerk.charter.is_server(signer) and 1 <= round <= @clerk.round + 1
  }
  claim every signer: Party {
    every vote: Vote {
      if @votes.has(signer, vote) {
        vote.window == @clerk.window
          and @first_choices.get((signer, vote.round, vote.phase)) == vote.page
      }
    }
  }

// Each acknowledgment, report and vote has to be one that the clerk signed, for its own window. A
// proposal needs no rules, since servers check it as if it came from a liar.
pub spec fn may_send(clerk: Clerk, message: Message) -> Bool {
  match message {
    :acknowledgment(signed) => clerk.acknowledged.has(signed.statement)
      and clerk.charter.window_of(signed.statement.time) == clerk.window
    :report(signed) =>
      clerk.reports.has(signed.statement) and signed.statement.window == clerk.window
    :vote(signed) => clerk.has_cast(signed.statement)
    :proposal(_) => true
    :request(_) | :stamp(_) | :lock(_) | :decision(_) => false
  }
}

pub fn Agreement.new(key: SigningKey, charter: Charter, window: Int) -> Agreement {
  Agreement { key, clerk: Clerk(key, charter, window) }
}

pub fn Agreement.on_lock(edit self, position: Signed<Position>, edit outbox: Outbox) {
  claim outbox.adds_only(old outbox, sent => may_send(@clerk, sent))

  acknowledgment = @clerk.acknowledge(position) else return
  outbox.send(position.signer, :acknowledgment(acknowledgment))
}

pub fn Agreement.close(edit self, edit outbox: Outbox) {
  claim outbox.adds_only(old outbox, sent => may_send(@clerk, sent))

  if @clerk.is_open() { @enter_round(1, edit outbox) }
}

pub fn Agreement.on_report(edit self, report: Signed<Report>, edit outbox: Outbox) {
  claim outbox.adds_only(old outbox, sent => may_send(@clerk, sent))

  if not @is_news(report) or not report.statement.is_valid(@clerk.charter) { return }
  @latest_reports[report.signer] = report
  @catch_up(edit outbox)
  @propose_if_leading(edit outbox)
}

pub fn Agreement.on_proposal(edit self, signed: Signed<Proposal>, edit outbox: Outbox) {
  claim outbox.adds_only(old outbox, sent => may_send(@clerk, sent))

  // These bring a server that's behind into the proposal's round.
  for report in signed.statement.reports { @on_report(report, edit outbox) }
  if signed.signer != @leader() { return }
  vote = @clerk.vote_to_prepare(signed.statement) else return
  @announce(:vote(vote), edit outbox)
}

// Returns the decision, if this vote completes one.
pub fn Agreement.on_vote(edit self, vote: Signed<Vote>, edit outbox: Outbox) -> Cosigned<Vote>? {
  claim outbox.adds_only(old outbox, sent => may_send(@clerk, sent))

  Vote { phase, window, round, page } = vote.statement
  if not @clerk.charter.is_server(vote.signer) or window != @clerk.window { return none }

  // A vote can overtake the reports that start its round. One from further ahead will come again.
  if round < 1 or round - 1 > @clerk.round { return none }
  if @first_choices.get_or_insert((vote.signer, round, phase), page) != page { return none }
  votes = @votes.add(vote)
  if is_certificate(votes, @clerk.charter, @clerk.window, :commit) { return votes }
  if @clerk.vote_to_commit(votes) is some(commit) { @announce(:vote(commit), edit outbox) }
  none
}

pub fn Agreement.on_heartbeat(edit self, edit outbox: Outbox) {
  claim outbox.adds_only(old outbox, sent => may_send(@clerk, sent))

  // A round's time runs only once a quorum has reached it, or a lone server would race ahead.
  arrived = @latest_reports.count((_, report) => report.statement.round >= @clerk.round)
  if arrived >= @clerk.charter.quorum() { @beats_waited += 1 }

  // Each round is given longer than the last, so one will be long enough for a lossy network.
  if @beats_waited >= beats_for_first_round + @clerk.round - 1 {
    @enter_round(@clerk.round + 1, edit outbox)
  } else {
    for message in @sent_this_round { outbox.send_to_servers(@clerk.charter, message) }
  }
}

fn Agreement.leader(self) -> Party { @clerk.charter.leader(@clerk.window, @clerk.round) }

fn Agreement.is_news(self, report: Signed<Report>) -> Bool {
  known_round = @latest_reports.get(report.signer)?.statement.round else 0
  @clerk.charter.is_server(report.signer)
    and report.statement.window == @clerk.window
    and report.statement.round > known_round
}

// Joins the latest round that an honest server is sure to have reached.
fn Agreement.catch_up(edit self, edit outbox: Outbox) {
  latest_first = @latest_reports.map((_, report) => report.statement.round).sorted().reversed()
  round = latest_first.get(@clerk.charter.max_liars()) else return
  if round > @clerk.round { @enter_round(round, edit outbox) }
}

fn Agreement.propose_if_leading(edit self, edit outbox: Outbox) {
  if @leader() != @key.owner or @sent_this_round.any(sent => sent is :proposal(_)) { return }
  reports = @latest_reports.values().filter(report => report.statement.round == @clerk.round)
  if reports.size < @clerk.charter.quorum() { return }
  @announce(:proposal(@sign_proposal(reports)), edit outbox)
}

fn Agreement.sign_proposal(self, take reports: List<Signed<Report>>) -> Signed<Proposal> {
  @key.sign(Proposal { window: @clerk.window, round: @clerk.round, reports })
}

fn Agreement.enter_round(edit self, round: Int, edit outbox: Outbox) {
  @sent_this_round.clear()
  @beats_waited = 0
  @announce(:report(@clerk.enter_round(round)), edit outbox)
}

fn Agreement.announce(edit self, take message: Message, edit outbox: Outbox) {
  proved require may_send(@clerk, message)

  outbox.send_to_servers(@clerk.charter, message)
  @sent_this_round.push(message)
}
