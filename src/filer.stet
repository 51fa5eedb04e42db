// The honest rules for making one filing: gather stamps, sign their median and have that
// acknowledged. In the simulator, an `Owner` runs them, and may cheat.
import ./ballot { Vote, is_certificate }
import ./charter { Charter }
import ./message { Message, Outbox }
import ./position { Place, Position, Request, Stamp }
import ./signing { Cosigned, Signed, SigningKey, Tally }

pub type Stage =
  | gathering(stamps: List<Signed<Stamp>>)
  | locking(position: Signed<Position>, acknowledgments: Tally<Place>)
  | acknowledged(receipt: Cosigned<Place>)
  | entered(Place)  // It got no receipt, but has seen its place on a decided page.

pub type Filer {
  key: SigningKey,
  pub readonly charter: Charter,
  pub readonly request: Request,
  pub readonly stage: Stage = :gathering([]),

  // All the positions that it has ever signed, and the decisions that it has acted on.
  pub readonly positions: ProofOnly<List<Position>> = proof_only([]),
  pub readonly decisions: ProofOnly<List<Cosigned<Vote>>> = proof_only([]),
}
  // It gives up a position only when a quorum has decided that window without it.
  claim every position in @positions {
    @current_place() == position.place() or any votes in @decisions {
      decides(votes, @charter, position.place()) and not votes.statement.page.has(position.place())
    }
  }
  // It takes a place as final only with a receipt, or with a decided page that has it.
  claim match @stage {
    :gathering(_) => true
    :locking(position, _) => @positions.has(position.statement)
    :acknowledged(receipt) => @charter.is_quorum(receipt.signers)
    :entered(place) => any votes in @decisions {
      decides(votes, @charter, place) and votes.statement.page.has(place)
    }
  }
  claim if @current_place() is some(place) { place.filing == @request.filing }
  claim every position in @positions { position.request.subject == @request.subject }
  // A final place never changes, and it forgets nothing that it signed.
  claim every method {
    (if (old self).final_place() is some(place) { @final_place() == place })
      and @request.filing == old @request.filing
      and @request.subject == old @request.subject
      and (old @positions).is_prefix_of(@positions)
  }

// Whether a quorum voted to commit a page for this place's window.
pub spec fn decides(votes: Cosigned<Vote>, charter: Charter, place: Place) -> Bool {
  is_certificate(votes, charter, charter.window_of(place.time), :commit)
}

// The place that it's asking for, or has been given.
pub spec fn Filer.current_place(self) -> Place? {
  if @stage is :locking(position, _) { position.statement.place() } else { @final_place() }
}

// Whether the filer remembers signing this. The theorems in `guarantees` go by those memories.
pub spec fn Filer.stands_by(self, message: Message) -> Bool {
  message is :request(_) or (message is :lock(position) and @positions.has(position.statement))
}

pub fn Filer.new(key: SigningKey, charter: Charter, request: Request) -> Filer {
  Filer { key, charter, request }
}

// This is none until the place can no longer change.
pub fn Filer.final_place(self) -> Place? {
  match @stage {
    :gathering(_) | :locking(_, _) => none
    :acknowledged(receipt) => receipt.statement
    :entered(place) => place
  }
}

// Sends whatever still needs an answer. Call it to begin, and then at each heartbeat.
pub fn Filer.ask(self, edit outbox: Outbox) {
  claim outbox.adds_only(old outbox, sent => @stands_by(sent))

  match @stage {
    :gathering(_) => outbox.send_to_servers(@charter, :request(@key.sign(@request)))
    :locking(position, _) => outbox.send_to_servers(@charter, :lock(position))
    :acknowledged(_) | :entered(_) => {}
  }
}

pub fn Filer.on_message(edit self, message: Message, edit outbox: Outbox) {
  // A liar can't crash it, whatever it sends.
  claim never panics except [next_attempt]
  claim outbox.adds_only(old outbox, sent => @stands_by(sent))

  // A filer that's waiting always acts on its window's decision: it's done, or it starts again.
  claim if old @stage is :locking(position, _) and message is :decision(votes) {
    place = position.statement.place()
    if decides(votes, @charter, place) {
      if votes.statement.page.has(place) {
        @final_place() == place
      } else {
        @stage is :gathering([]) and @request.attempt == old @request.attempt + 1
      }
    }
  }

  match message {
    :stamp(stamp) => @on_stamp(stamp, edit outbox)
    :acknowledgment(acknowledgment) => @on_acknowledgment(acknowledgment)
    :decision(votes) => @on_decision(votes, edit outbox)
    :request(_) | :lock(_) | :report(_) | :proposal(_) | :vote(_) => {}  // These are for servers.
  }
}

// Whether it's gathering stamps, and this is a server's for its current request.
pub fn Filer.wants(self, stamp: Signed<Stamp>) -> Bool {
  @stage is :gathering(_)
    and @charter.is_server(stamp.signer)
    and stamp.statement.request == @request
}

fn Filer.on_stamp(edit self, stamp: Signed<Stamp>, edit outbox: Outbox) {
  if not @wants(stamp) { return }
  if edit @stage is :gathering(stamps) and stamps.all(other => other.signer != stamp.signer) {
    stamps.push(stamp)
    if stamps.size < @charter.quorum() { return }
    position = Position.of(@request, stamps)
    @positions = proof_only(@positions + [position])
    @stage = :locking(@key.sign(position), Tally())
    @ask(edit outbox)
  }
}

fn Filer.on_acknowledgment(edit self, signed: Signed<Place>) {
  if not @charter.is_server(signed.signer) { return }
  if edit @stage is :locking(position, tally) and signed.statement == position.statement.place() {
    receipt = tally.add(signed)
    if @charter.is_quorum(receipt.signers) { @stage = :acknowledged(receipt) }
  }
}

// One lock is enough to put a filing on a page. So a filer that's too late for a quorum has to see
// that page before it starts again, or it could be entered twice.
fn Filer.on_decision(edit self, votes: Cosigned<Vote>, edit outbox: Outbox) {
  :locking(position, _) = @stage else return
  place = position.statement.place()
  if not is_certificate(votes, @charter, @charter.window_of(place.time), :commit) { return }
  @decisions = proof_only(@decisions + [votes])
  if votes.statement.page.has(place) {
    @stage = :entered(place)
  } else {
    @request = next_attempt(@request)
    @stage = :gathering([])
    @ask(edit outbox)
  }
}

// Only a quorum's decision starts a new attempt, so a liar can't make the count overflow.
fn next_attempt(request: Request) -> Request { Request { ..request, attempt: request.attempt + 1 } }
