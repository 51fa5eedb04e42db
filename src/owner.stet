// Whoever is behind a filing. It runs an honest filer, and a cheat tampers with what that filer
// hears and sends. It can sign anything with its own key.
import ./charter { Charter }
import ./filer { Filer }
import ./filing { Cheat, Filing }
import ./message { Message, Outbox }
import ./position { Request, Stamp }
import ./signing { Signed, SigningKey }

pub type Owner {
  cheat: Cheat?,
  pub readonly filer: Filer,
  offers: List<Signed<Stamp>> = [],  // the stamps that a `shop` is keeping from its filer
}

pub fn Owner.new(key: SigningKey, charter: Charter, filing: Filing) -> Owner {
  request = Request { filing: key.owner.number(), attempt: 1, subject: filing.subject }
  Owner { cheat: filing.cheat, filer: Filer(key, charter, request) }
}

pub fn Owner.is_done(self) -> Bool { @filer.final_place() is not none }

// Call it to begin, and then once in each round trip.
pub fn Owner.on_heartbeat(edit self, edit outbox: Outbox) {
  if @offers.size >= @filer.charter.quorum() {
    @take_earliest_offers(edit outbox)
  } else {
    @filer.ask(edit outbox)
  }
}

pub fn Owner.on_message(edit self, message: Message, edit outbox: Outbox) {
  match @cheat {
    none => @filer.on_message(message, edit outbox)
    some(:shop) => @shop(message, edit outbox)
  }
}

fn Owner.shop(edit self, message: Message, edit outbox: Outbox) {
  :stamp(stamp) = message else return @filer.on_message(message, edit outbox)
  if not @filer.wants(stamp) or @offers.any(offer => offer.signer == stamp.signer) { return }
  @offers.push(stamp)
  if @offers.size == @filer.charter.servers { @take_earliest_offers(edit outbox) }
}

// The filer signs the first quorum that it hears.
fn Owner.take_earliest_offers(edit self, edit outbox: Outbox) {
  for stamp in replace(edit @offers, []).sorted_by(offer => offer.statement.time) {
    @filer.on_message(:stamp(stamp), edit outbox)
  }
}
