// An honest notary server. It stamps requests by its own clock, closes windows as they end, and
// passes everything else to the window that it's about.
import ./agreement { Agreement }
import ./ballot { Vote }
import ./charter { Charter }
import ./message { Message, Outbox }
import ./position { Request, Stamp }
import ./register { Register }
import ./signing { Cosigned, Party, Signed, SigningKey }

pub type Server {
  key: SigningKey,
  charter: Charter,
  grace: Int,  // how long a window stays open after its end, for locks that are on their way
  stamped_at: Map<Request, Int> = Map(),
  next_to_close: Int = 0,
  undecided: Map<Int, Agreement> = Map(),
  pub readonly register: Register,
}

pub fn Server.new(key: SigningKey, charter: Charter, grace: Int) -> Server {
  Server { key, charter, grace, register: Register(charter) }
}

pub fn Server.on_message(edit self, message: Message, clock: Int, edit outbox: Outbox) {
  // A liar can't crash it, whatever it sends.
  claim never panics

  // No message changes a page that's in the register.
  claim (old @register.decisions).is_prefix_of(@register.decisions)

  match message {
    :request(request) => @stamp(request, clock, edit outbox)
    :lock(position) => {
      window = @charter.window_of(position.statement.time)
      @send_decision(window, position.signer, edit outbox)
      @if_undecided(window, (edit agreement) => agreement.on_lock(position, edit outbox))
    }
    :report(report) => {
      window = report.statement.window
      @send_decision(window, report.signer, edit outbox)
      @if_undecided(window, (edit agreement) => agreement.on_report(report, edit outbox))
    }
    :proposal(proposal) => {
      window = proposal.statement.window
      @if_undecided(window, (edit agreement) => agreement.on_proposal(proposal, edit outbox))
    }
    :vote(vote) => {
      var decision: Cosigned<Vote>? = none
      window = vote.statement.window
      @if_undecided(window, (edit agreement) => { decision = agreement.on_vote(vote, edit outbox) })
      if decision is some(votes) { @decide(votes) }
    }
    :decision(votes) => @decide(votes)
    :stamp(_) | :acknowledgment(_) => {}  // These are for filers.
  }
}

pub fn Server.on_heartbeat(edit self, clock: Int, edit outbox: Outbox) {
  claim @register.decisions == old @register.decisions

  for _, edit agreement in @undecided { agreement.on_heartbeat(edit outbox) }
  while @next_to_close < @charter.window_of(clock - @grace) {
    @if_undecided(@next_to_close, (edit agreement) => agreement.close(edit outbox))
    @next_to_close += 1
  }
}

// Only the filer can ask, so no server can have a filing stamped ahead of time.
fn Server.stamp(edit self, signed: Signed<Request>, clock: Int, edit outbox: Outbox) {
  request = signed.statement
  if signed.signer != :filer(request.filing) { return }
  time = @stamped_at.get_or_insert(request, clock)
  outbox.send(signed.signer, :stamp(@key.sign(Stamp { request, time })))
}

// A decided window must never get a new agreement, whose clerk wouldn't know what the old one
// signed.
fn Server.if_undecided(edit self, window: Int, action: fn(edit Agreement)) {
  if @register.decision_for(window) is not none { return }
  action(edit @undecided.get_or_insert_by(window, () => Agreement(@key, @charter, window)))
}

// Whoever is still working on a decided window is told how it ended.
fn Server.send_decision(self, window: Int, to: Party, edit outbox: Outbox) {
  if @register.decision_for(window) is some(votes) { outbox.send(to, :decision(votes)) }
}

fn Server.decide(edit self, votes: Cosigned<Vote>) {
  if @register.record(votes) { _ = @undecided.swap_remove(votes.statement.window) }
}
