// An honest notary server. It stamps requests by its own clock, closes windows as they end, and
// passes everything else to the window that it's about.
import ./agreement { Agreement, may_send }
import ./ballot { Vote }
import ./charter { Charter }
import ./clerk { Clerk }
import ./message { Message, Outbox }
import ./page { belongs_in }
import ./position { Request, Stamp }
import ./register { Register }
import ./signing { Cosigned, Party, Signed, SigningKey }

pub type Server {
  key: SigningKey,
  pub readonly charter: Charter,
  grace: Int,  // how long a window stays open after its end, for locks that are on their way
  stamped_at: Map<Request, Int> = Map(),
  next_to_close: Int = 0,
  furthest_reported: Map<Party, Int> = Map(),  // the latest window that each server has closed
  undecided: Map<Int, Agreement> = Map(),
  pub readonly register: Register,

  // The clerks of decided windows, as they were when it dropped them.
  retired: ProofOnly<SpecMap<Int, Clerk>> = proof_only(SpecMap<Int, Clerk>()),
}
  // A window never gets a second clerk, who wouldn't know what the first had signed.
  claim every pub method { @keeps_clerks_of(old self) }
  // A page in its register is never changed or removed, and nor is the time that it gave a request.
  claim every pub method { (old @register.decisions).is_prefix_of(@register.decisions) }
  claim every pub method {
    every request, time in old @stamped_at { @stamped_at.get(request) == time }
  }
  claim every signer, _ in @furthest_reported { @charter.is_server(signer) }
  // Its parts go by its own charter, and a clerk retires only once its window is decided.
  claim @register.charter == @charter
  claim every window, agreement in @undecided {
    agreement.clerk.charter == @charter and agreement.clerk.window == window
  }
  claim every window: Int {
    if @retired.get(window) is some(clerk) {
      clerk.charter == @charter
        and clerk.window == window
        and @register.decision_for(window) is not none
        and not @undecided.has(window)
    }
  }

// The one clerk that has ever signed for this server about a window.
pub spec fn Server.clerk_for(self, window: Int) -> Clerk? {
  if @undecided.get(window) is some(agreement) { agreement.clerk } else { @retired.get(window) }
}

pub spec fn Server.keeps_clerks_of(self, earlier: Server) -> Bool {
  every window: Int {
    if earlier.clerk_for(window) is some(was) {
      @clerk_for(window) is some(clerk) and clerk.continues(was)
    }
  }
}

// Whether the server remembers signing this. The theorems in `safety` go by those memories.
pub spec fn Server.stands_by(self, message: Message) -> Bool {
  match message {
    :stamp(signed) => @stamped_at.get(signed.statement.request) == signed.statement.time
    :acknowledgment(signed) => @clerk_allows(@charter.window_of(signed.statement.time), message)
    :report(signed) => @clerk_allows(signed.statement.window, message)
    :vote(signed) => @clerk_allows(signed.statement.window, message)
    :proposal(_) | :decision(_) => true  // These pass on what it was sent.
    :request(_) | :lock(_) => false
  }
}

spec fn Server.clerk_allows(self, window: Int, message: Message) -> Bool {
  @clerk_for(window) is some(clerk) and may_send(clerk, message)
}

pub fn Server.new(key: SigningKey, charter: Charter, grace: Int) -> Server {
  Server { key, charter, grace, register: Register(charter) }
}

pub fn Server.on_message(edit self, message: Message, clock: Int, edit outbox: Outbox) {
  // A liar can't crash it, whatever it sends.
  claim never panics

  // It remembers all that it signs. Only a clerk signs an acknowledgment, a report or a vote, even
  // one that goes inside another message.
  claim outbox.adds_only(old outbox, sent => @stands_by(sent))
  claim never uses SigningKey.sign except [
    Clerk.acknowledge,
    Clerk.enter_round,
    Clerk.vote_to_prepare,
    Clerk.vote_to_commit,
    Agreement.sign_proposal,
    Server.stamp,
  ]

  // A stamp has the time on its clock when the filer's own request first arrived.
  claim if message is :request(signed) and signed.signer == :filer(signed.statement.filing) {
    @stamped_at.has(signed.statement)
  }

  claim every request, time in @stamped_at {
    (old @stamped_at).has(request)
      or (time == clock
        and message is :request(signed)
        and signed.statement == request
        and signed.signer == :filer(request.filing))
  }

  // A liar can't make up windows for it to keep. It takes one up only if its own clock, its
  // register or a quorum's stamps have got that far.
  claim every window, _ in @undecided {
    (old @undecided).has(window)
      or 0 <= window <= max(@charter.window_of(clock), old @register.decisions.size)
      or (message is :lock(position) and belongs_in(position, @charter, window))
  }

  match message {
    :request(request) => @stamp(request, clock, edit outbox)
    :lock(position) => {
      window = @charter.window_of(position.statement.time)
      @send_decision(window, position.signer, edit outbox)
      if not belongs_in(position, @charter, window) { return }
      @if_undecided(window, (edit agreement) => agreement.on_lock(position, edit outbox))
    }
    :report(report) => {
      window = report.statement.window
      @note_progress(report.signer, window)
      @send_decision(window, report.signer, edit outbox)
      if not @has_reached(window, clock) { return }
      @if_undecided(window, (edit agreement) => agreement.on_report(report, edit outbox))
    }
    :proposal(proposal) => {
      window = proposal.statement.window
      if not @has_reached(window, clock) { return }
      @if_undecided(window, (edit agreement) => agreement.on_proposal(proposal, edit outbox))
    }
    :vote(vote) => {
      var decision: Cosigned<Vote>? = none
      window = vote.statement.window
      if not @has_reached(window, clock) { return }
      @if_undecided(window, (edit agreement) => { decision = agreement.on_vote(vote, edit outbox) })
      if decision is some(votes) { @decide(votes) }
    }
    :decision(votes) => @decide(votes)
    :stamp(_) | :acknowledgment(_) => {}  // These are for filers.
  }
}

pub fn Server.on_heartbeat(edit self, clock: Int, edit outbox: Outbox) {
  claim outbox.adds_only(old outbox, sent => @stands_by(sent))
  claim never uses SigningKey.sign except [Clerk.enter_round]
  claim @register.decisions == old @register.decisions and @stamped_at == old @stamped_at

  for window in @register.decisions.size..@frontier() + 1 {
    invariant @keeps_clerks_of(old self), outbox.adds_only(old outbox, sent => @stands_by(sent))

    if edit @undecided.get(window) is some(agreement) { agreement.on_heartbeat(edit outbox) }
  }

  while @next_to_close < @charter.window_of(clock - @grace) {
    invariant @keeps_clerks_of(old self), outbox.adds_only(old outbox, sent => @stands_by(sent))

    @if_undecided(@next_to_close, (edit agreement) => agreement.close(edit outbox))
    @next_to_close += 1
  }
}

// Heartbeats do nothing until its clock reads this, unless a message comes first.
pub fn Server.idle_until(self, clock: Int) -> Int {
  for window in @register.decisions.size..=@frontier() {
    if @undecided.get(window) is some(agreement) and not agreement.clerk.is_open() { return clock }
  }

  (@next_to_close + 1) * @charter.window_length + @grace
}

// Only the filer can ask, so no server can have a filing stamped ahead of time.
fn Server.stamp(edit self, signed: Signed<Request>, clock: Int, edit outbox: Outbox) {
  request = signed.statement
  if signed.signer != :filer(request.filing) { return }
  time = @stamped_at.get_or_insert(request, clock)
  outbox.send(signed.signer, :stamp(@key.sign(Stamp { request, time })))
}

fn Server.note_progress(edit self, signer: Party, window: Int) {
  if not @charter.is_server(signer) { return }
  edit furthest = @furthest_reported.get_or_insert(signer, window)
  furthest = max(furthest, window)
}

// The last window that's worth repeating: the register's next, or the latest that a quorum has got
// to. A server that's ahead or cut off would otherwise repeat an ever longer backlog.
fn Server.frontier(self) -> Int {
  latest_first = @furthest_reported.values().sorted().reversed()
  max(latest_first.get(@charter.quorum() - 1) else 0, @register.decisions.size)
}

// An honest server that's further ahead sends its messages again, so they can be dropped for now.
// The register's next window is always taken up, so that a slow clock can't hold up the others.
fn Server.has_reached(self, window: Int, clock: Int) -> Bool {
  0 <= window <= max(@charter.window_of(clock), @register.decisions.size)
}

// A decided window must never get a new agreement, whose clerk wouldn't know what the old one
// signed.
fn Server.if_undecided(edit self, window: Int, action: fn(edit Agreement)) {
  if @register.decision_for(window) is not none { return }
  action(edit @undecided.get_or_insert_by(window, () => Agreement(@key, @charter, window)))
}

// Whoever is still working on a decided window is told how it ended.
fn Server.send_decision(self, window: Int, to: Party, edit outbox: Outbox) {
  if @register.decision_for(window) is some(votes) { outbox.send(to, :decision(votes)) }
}

fn Server.decide(edit self, votes: Cosigned<Vote>) {
  window = votes.statement.window
  if @register.record(votes) and @undecided.swap_remove(window) is some(agreement) {
    @retired = proof_only(@retired.with_entry(window, agreement.clerk))
  }
}
