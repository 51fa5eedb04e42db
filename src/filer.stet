// The owner of one filing. It gathers stamps, signs their median and has that acknowledged.
import ./ballot { Vote, is_certificate }
import ./charter { Charter }
import ./message { Message, Outbox }
import ./position { Place, Position, Request, Stamp }
import ./signing { Cosigned, Signed, SigningKey, Tally }

pub type Stage =
  | gathering(stamps: List<Signed<Stamp>>)
  | locking(position: Signed<Position>, acknowledgments: Tally<Place>)
  | acknowledged(receipt: Cosigned<Place>)
  | entered(Place)  // It got no receipt, but has seen its place on a decided page.

pub type Filer {
  key: SigningKey,
  charter: Charter,
  request: Request,
  pub readonly stage: Stage = :gathering([]),
}

pub fn Filer.new(key: SigningKey, charter: Charter, filing: Int) -> Filer {
  Filer { key, charter, request: Request { filing, attempt: 1 } }
}

// This is none until the place can no longer change.
pub fn Filer.final_place(self) -> Place? {
  match @stage {
    :gathering(_) | :locking(_, _) => none
    :acknowledged(receipt) => receipt.statement
    :entered(place) => place
  }
}

// Sends whatever still needs an answer. Call it to begin, and then at each heartbeat.
pub fn Filer.ask(self, edit outbox: Outbox) {
  match @stage {
    :gathering(_) => outbox.send_to_servers(@charter, :request(@key.sign(@request)))
    :locking(position, _) => outbox.send_to_servers(@charter, :lock(position))
    :acknowledged(_) | :entered(_) => {}
  }
}

pub fn Filer.on_message(edit self, message: Message, edit outbox: Outbox) {
  // A liar can't crash it, whatever it sends.
  claim never panics except [next_attempt]

  match message {
    :stamp(stamp) => @on_stamp(stamp, edit outbox)
    :acknowledgment(acknowledgment) => @on_acknowledgment(acknowledgment)
    :decision(votes) => @on_decision(votes, edit outbox)
    :request(_) | :lock(_) | :report(_) | :proposal(_) | :vote(_) => {}  // These are for servers.
  }
}

fn Filer.on_stamp(edit self, stamp: Signed<Stamp>, edit outbox: Outbox) {
  if not @charter.is_server(stamp.signer) or stamp.statement.request != @request { return }
  if edit @stage is :gathering(stamps) and stamps.all(other => other.signer != stamp.signer) {
    stamps.push(stamp)
    if stamps.size < @charter.quorum() { return }
    @stage = :locking(@key.sign(Position.of(@request, stamps)), Tally())
    @ask(edit outbox)
  }
}

fn Filer.on_acknowledgment(edit self, signed: Signed<Place>) {
  if not @charter.is_server(signed.signer) { return }
  if edit @stage is :locking(position, tally) and signed.statement == position.statement.place() {
    receipt = tally.add(signed)
    if @charter.is_quorum(receipt.signers) { @stage = :acknowledged(receipt) }
  }
}

// One lock is enough to put a filing on a page. So a filer that's too late for a quorum has to see
// that page before it starts again, or it could be entered twice.
fn Filer.on_decision(edit self, votes: Cosigned<Vote>, edit outbox: Outbox) {
  :locking(position, _) = @stage else return
  place = position.statement.place()
  if not is_certificate(votes, @charter, @charter.window_of(place.time), :commit) { return }
  if votes.statement.page.has(place) {
    @stage = :entered(place)
  } else {
    @request = next_attempt(@request)
    @stage = :gathering([])
    @ask(edit outbox)
  }
}

// Only a quorum's decision starts a new attempt, so a liar can't make the count overflow.
fn next_attempt(request: Request) -> Request { Request { ..request, attempt: request.attempt + 1 } }
