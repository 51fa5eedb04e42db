// A `shop` keeps the stamps from its filer until it has as many as it's going to get, and then
// hands over the earliest first. It does that at every attempt.
import ../distance { Distance }
import ../filer { Filer }
import ../message { Message, Outbox }
import ../position { Stamp }
import ../signing { Signed }

// A request to have `on_alarm` called after this many milliseconds.
pub data Alarm { after: Int }

// A near shop waits for stamps until a heartbeat. Heartbeats don't allow for distance, so a far one
// also sets an alarm as each attempt begins, and waits for that.
pub type Shop {
  alarm: Alarm?,
  alarms_pending: Int = 0,  // They ring in order, so the current attempt's is the last.
  offers: List<Signed<Stamp>> = [],
}

// The alarm is for just over its own round trip. Any less could cost it an honest server's stamp,
// and any more could make it late with the default grace plus twice its distance.
pub fn Shop.new(max_delay: Int, distance: Distance) -> Shop {
  Shop { alarm: if distance > 0 { Alarm { after: 2 * (max_delay + distance) + 1 } } else { none } }
}

pub fn Shop.begin_attempt(edit self) -> Alarm? {
  alarm = try @alarm
  @alarms_pending += 1
  alarm
}

pub fn Shop.on_heartbeat(edit self, edit filer: Filer, edit outbox: Outbox) {
  if @is_done_waiting(filer) { @hand_over(edit filer, edit outbox) } else { filer.ask(edit outbox) }
}

pub fn Shop.on_alarm(edit self, edit filer: Filer, edit outbox: Outbox) {
  @alarms_pending -= 1
  if @is_done_waiting(filer) { @hand_over(edit filer, edit outbox) }
}

pub fn Shop.on_message(
  edit self,
  edit filer: Filer,
  message: Message,
  edit outbox: Outbox,
) -> Alarm? {
  if message is :stamp(stamp) {
    @keep(stamp, edit filer, edit outbox)
    return none
  }

  attempt = filer.request.attempt
  filer.on_message(message, edit outbox)
  if filer.request.attempt > attempt { @begin_attempt() } else { none }
}

fn Shop.keep(edit self, stamp: Signed<Stamp>, edit filer: Filer, edit outbox: Outbox) {
  if not filer.wants(stamp) or @offers.any(offer => offer.signer == stamp.signer) { return }
  @offers.push(stamp)
  if @offers.size == filer.charter.servers { @hand_over(edit filer, edit outbox) }
}

fn Shop.is_done_waiting(self, filer: Filer) -> Bool {
  @offers.size >= filer.charter.quorum() and @alarms_pending == 0
}

// The filer signs the first quorum that it hears.
fn Shop.hand_over(edit self, edit filer: Filer, edit outbox: Outbox) {
  for stamp in replace(edit @offers, []).sorted_by(offer => offer.statement.time) {
    filer.on_message(:stamp(stamp), edit outbox)
  }
}
