// Whoever is behind a filing. It runs an honest filer, and a cheat tampers with what that filer
// hears and sends. Each cheat's state and rule are in cheats/.
import ./charter { Charter }
import ./cheats/double { Double }
import ./cheats/shop { Alarm, Shop }
import ./cheats/swap { Swap, without_subject }
import ./distance { Distance }
import ./filer { Filer }
import ./filing { Filing }
import ./message { Message, Outbox }
import ./position { Entry, Place, Position, Request }
import ./signing { Cosigned, SigningKey }

type Conduct = honest | shop(Shop) | double(Double) | swap(Swap)

pub type Owner { pub readonly filer: Filer, conduct: Conduct }

pub fn Owner.new(
  key: SigningKey,
  charter: Charter,
  filing: Filing,
  max_delay: Int,
  distance: Distance,
) -> Owner {
  honest = Request { filing: key.owner.number(), attempt: 1, subject: filing.subject }
  (request, conduct) = match filing.cheat {
    none => (honest, Conduct.honest)
    some(:shop) => (honest, Conduct.shop(Shop(max_delay, distance)))
    some(:double) => (honest, Conduct.double(Double(key)))
    some(:swap) => (without_subject(honest), Conduct.swap(Swap(key, filing.subject)))
  }

  Owner { filer: Filer(key, charter, request), conduct }
}

// Call it once, when the filing is to be sent, just before the first heartbeat.
pub fn Owner.begin(edit self) -> Alarm? {
  if edit @conduct is :shop(cheat) { cheat.begin_attempt() } else { none }
}

// Call it once in each round trip, not counting distance.
pub fn Owner.on_heartbeat(edit self, edit outbox: Outbox) {
  match edit @conduct {
    :honest | :double(_) => @filer.ask(edit outbox)
    :shop(cheat) => cheat.on_heartbeat(edit @filer, edit outbox)
    :swap(cheat) => cheat.ask(@filer, edit outbox)
  }
}

pub fn Owner.on_message(edit self, message: Message, edit outbox: Outbox) -> Alarm? {
  match edit @conduct {
    :honest => @filer.on_message(message, edit outbox)
    :shop(cheat) => return cheat.on_message(edit @filer, message, edit outbox)
    :double(cheat) => cheat.on_message(edit @filer, message, edit outbox)
    :swap(cheat) => cheat.on_message(edit @filer, message, edit outbox)
  }

  none
}

// Call it once for each alarm that `begin` or `on_message` has returned.
pub fn Owner.on_alarm(edit self, edit outbox: Outbox) {
  if edit @conduct is :shop(cheat) { cheat.on_alarm(edit @filer, edit outbox) }
}

pub fn Owner.swapped_position(self) -> Position? {
  if @conduct is :swap(cheat) { cheat.swapped_position(@filer) } else { none }
}

pub fn Owner.is_done(self) -> Bool { @filer.final_place() is not none }

// One for each time that it has filed.
fn Owner.filers(self) -> List<Filer> {
  if @conduct is :double(cheat) and cheat.first_filer is some(first) { return [first, @filer] }
  [@filer]
}

// How many windows a register needs, to hold its final places. The simulator asks this after each
// message, so it builds no list.
pub fn Owner.windows_needed(self) -> Int {
  if @conduct is :double(cheat) and cheat.first_filer is some(first) {
    return max(windows_to_hold(first), windows_to_hold(@filer))
  }

  windows_to_hold(@filer)
}

fn windows_to_hold(filer: Filer) -> Int {
  place = filer.final_place() else return 0
  filer.charter.window_of(place.time) + 1
}

// Two attempts at the same time have the same place, so if this one got no receipt, the other's
// will do.
pub fn Owner.receipt_for(self, entry: Entry) -> Cosigned<Place>? {
  for filer in @filers().sorted_by(each => each.request != entry.request) {
    if filer.stage is :acknowledged(receipt) and receipt.statement == entry.place() {
      return receipt
    }
  }

  none
}
