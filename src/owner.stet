// Whoever is behind a filing. It runs an honest filer, and a cheat tampers with what that filer
// hears and sends. It can sign anything with its own key.
import ./charter { Charter }
import ./filer { Filer }
import ./filing { Filing }
import ./message { Message, Outbox }
import ./position { Entry, Place, Position, Request, Stamp }
import ./signing { Cosigned, Signed, SigningKey }

pub type Owner {
  key: SigningKey,
  filing: Filing,
  pub readonly filer: Filer,
  first_filer: Filer? = none,        // a `double` keeps it once its place is final
  offers: List<Signed<Stamp>> = [],  // the stamps that a `shop` is keeping from its filer
  pub readonly is_far_shop: Bool,
  last_attempt_due: Int = 0,  // the latest attempt whose stamps a far `shop` has waited out
}

pub fn Owner.new(key: SigningKey, charter: Charter, filing: Filing, is_far: Bool = false) -> Owner {
  subject = if filing.cheat == :swap { none } else { filing.subject }
  request = Request { filing: key.owner.number(), attempt: 1, subject }
  Owner {
    key,
    filing,
    filer: Filer(key, charter, request),
    is_far_shop: is_far and filing.cheat == :shop,
  }
}

pub fn Owner.is_done(self) -> Bool { @filer.final_place() is not none }

// One for each time that it has filed.
fn Owner.filers(self) -> List<Filer> {
  if @first_filer is some(first) { [first, @filer] } else { [@filer] }
}

pub fn Owner.final_places(self) -> List<Place> {
  @filers().filter_map(filer => filer.final_place())
}

// How many windows a register needs, to hold its final places.
pub fn Owner.windows_needed(self) -> Int {
  @final_places().map(place => @filer.charter.window_of(place.time) + 1).max() else 0
}

// Two attempts at the same time have the same place, so if this one got no receipt, the other's
// will do.
pub fn Owner.receipt_for(self, entry: Entry) -> Cosigned<Place>? {
  for filer in @filers().sorted_by(each => each.request != entry.request) {
    if filer.stage is :acknowledged(receipt) and receipt.statement == entry.place() {
      return receipt
    }
  }

  none
}

// Call it to begin, and then once in each round trip.
pub fn Owner.on_heartbeat(edit self, edit outbox: Outbox) {
  if @is_done_shopping() { @take_earliest_offers(edit outbox) } else { @ask(edit outbox) }
}

// Heartbeats don't allow for distance, so a far `shop` has to be told when every stamp for an
// attempt has had time to come.
pub fn Owner.on_stamps_due(edit self, attempt: Int, edit outbox: Outbox) {
  @last_attempt_due = attempt
  if @is_done_shopping() { @take_earliest_offers(edit outbox) }
}

fn Owner.is_done_shopping(self) -> Bool {
  @offers.size >= @filer.charter.quorum()
    and (not @is_far_shop or @last_attempt_due == @filer.request.attempt)
}

pub fn Owner.on_message(edit self, message: Message, edit outbox: Outbox) {
  match @filing.cheat {
    none => @filer.on_message(message, edit outbox)
    some(:shop) => @shop(message, edit outbox)
    some(:double) => @double(message, edit outbox)
    some(:swap) => @swap(message, edit outbox)
  }
}

// What a `swap` is sending in place of its filer's position, which is for no subject.
pub fn Owner.swapped_position(self) -> Position? {
  :locking(signed, _) = @filer.stage else return none
  if @filer.request.subject == @filing.subject { return none }
  Position { ..signed.statement, request: Request { ..@filer.request, subject: @filing.subject } }
}

fn Owner.ask(self, edit outbox: Outbox) {
  position = @swapped_position() else return @filer.ask(edit outbox)
  outbox.send_to_servers(@filer.charter, :lock(@key.sign(position)))
}

fn Owner.file_honestly(edit self, attempt: Int) {
  request = Request { ..@filer.request, attempt, subject: @filing.subject }
  @filer = Filer(@key, @filer.charter, request)
}

fn Owner.shop(edit self, message: Message, edit outbox: Outbox) {
  :stamp(stamp) = message else return @filer.on_message(message, edit outbox)
  if not @filer.wants(stamp) or @offers.any(offer => offer.signer == stamp.signer) { return }
  @offers.push(stamp)
  if @offers.size == @filer.charter.servers { @take_earliest_offers(edit outbox) }
}

// The filer signs the first quorum that it hears.
fn Owner.take_earliest_offers(edit self, edit outbox: Outbox) {
  for stamp in replace(edit @offers, []).sorted_by(offer => offer.statement.time) {
    @filer.on_message(:stamp(stamp), edit outbox)
  }
}

fn Owner.double(edit self, message: Message, edit outbox: Outbox) {
  @filer.on_message(message, edit outbox)
  if @first_filer is not none or @filer.final_place() is none { return }
  @first_filer = @filer
  @file_honestly(@filer.request.attempt + 1)
  @ask(edit outbox)
}

fn Owner.swap(edit self, message: Message, edit outbox: Outbox) {
  if @filer.request.attempt > 1 { return @filer.on_message(message, edit outbox) }
  var withheld = Outbox {}
  @filer.on_message(message, edit withheld)
  if @filer.request.attempt > 1 { @file_honestly(@filer.request.attempt) }
  if not withheld.envelopes.is_empty() { @ask(edit outbox) }
}
