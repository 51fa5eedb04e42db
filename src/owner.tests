import ./fixtures { decision_of, filer_key, four, mail_for, server_key, stamp_by }
import ./filing { Cheat }
import ./position { Stamp }

const first_request = Request { filing: 7, attempt: 1, subject: "lot7" }
const second_request = Request { ..first_request, attempt: 2 }

// The longest delay is 5 ms.
fn cheating(cheat: Cheat, distance: Distance = 0) -> Owner {
  Owner(filer_key(7), four, Filing { sent_at: 0, subject: "lot7", cheat }, 5, distance)
}

// One for each time that it has filed and been given a place.
pub fn final_places(owner: Owner) -> List<Place> {
  owner.filers().filter_map(filer => filer.final_place())
}

fn Owner.replies(edit self, messages: [Message]) -> List<Message> {
  var outbox = Outbox {}
  for message in messages { _ = @on_message(message, edit outbox) }
  mail_for(:server(1), edit outbox)
}

fn Owner.beat(edit self) -> List<Message> {
  var outbox = Outbox {}
  @on_heartbeat(edit outbox)
  mail_for(:server(1), edit outbox)
}

fn Owner.ring(edit self) -> List<Message> {
  var outbox = Outbox {}
  @on_alarm(edit outbox)
  mail_for(:server(1), edit outbox)
}

// Each pair is a server and its time.
fn stamps(request: Request, times: [(Int, Int)]) -> List<Message> {
  times.map(((server, time)) => Message.stamp(stamp_by(server, request, time)))
}

fn asking(request: Request) -> List<Message> { [:request(filer_key(7).sign(request))] }

fn locking(request: Request, times: [(Int, Int)]) -> List<Message> {
  position = Position.of(request, times.map(((server, time)) => stamp_by(server, request, time)))
  [:lock(filer_key(7).sign(position))]
}

test "a shop waits for every server's stamp, and signs the earliest quorum" {
  var owner = cheating(:shop)
  expect owner.replies(stamps(first_request, [(1, 40), (2, 20), (2, 0), (3, 30)])).is_empty()
  expect owner.replies(stamps(Request { ..first_request, subject: none }, [(4, 0)])).is_empty()
  expect owner.replies([:stamp(filer_key(4).sign(Stamp { request: first_request, time: 0 }))])
    .is_empty()
  expect owner.replies(stamps(first_request, [(4, 10)]))
    == locking(first_request, [(4, 10), (2, 20), (3, 30)])
}

test "a shop that has a quorum signs it rather than ask again, and shops again if it's late" {
  var owner = cheating(:shop)
  times = [(1, 40), (2, 20), (3, 30)]
  _ = owner.replies(stamps(first_request, times[..2]))
  expect owner.beat() == asking(first_request)
  expect owner.replies(stamps(first_request, times)).is_empty()
  expect owner.beat() == locking(first_request, times)

  // Stamps that come after it has signed aren't kept for the next attempt.
  expect owner.replies(stamps(first_request, [(4, 0), (1, 40), (2, 20)])).is_empty()
  expect owner.beat() == locking(first_request, times)
  expect owner.replies([:decision(decision_of(0, []))]) == asking(second_request)
  expect owner.replies(stamps(second_request, [(1, 140), (2, 120), (3, 130), (4, 110)]))
    == locking(second_request, [(4, 110), (2, 120), (3, 130)])
}

test "only a far shop sets an alarm, for just over its round trip, as each attempt begins" {
  (cheat, distance) = (each(Cheat.all), each(0, 100))
  expected: Alarm? = if cheat is :shop and distance > 0 { Alarm { after: 211 } } else { none }
  var owner = cheating(cheat, distance), outbox = Outbox {}
  expect owner.begin() == expected
  for stamp in stamps(owner.filer.request, [(1, 10), (2, 20), (3, 30), (4, 40)]) {
    expect owner.on_message(stamp, edit outbox) is none
  }

  expect owner.on_message(:decision(decision_of(1, [])), edit outbox) is none
  expect owner.on_message(:decision(decision_of(0, [])), edit outbox) == expected
  expect owner.filer.request == second_request
}

test "a far shop that has a quorum goes on asking until that attempt's stamps are due" {
  var owner = cheating(:shop, distance: 100)
  _ = owner.begin()
  times = [(1, 10), (2, 20), (3, 30), (4, 40)]
  expect owner.replies(stamps(first_request, times)) == locking(first_request, times[..3])
  expect owner.replies([:decision(decision_of(0, []))]) == asking(second_request)
  expect owner.replies(stamps(second_request, times[1..])).is_empty()
  expect owner.ring().is_empty()  // This is the first attempt's alarm.
  expect owner.beat() == asking(second_request)
  expect owner.ring() == locking(second_request, times[1..])
}

test "a far shop that has no quorum when its stamps are due then shops as a near one does" {
  var owner = cheating(:shop, distance: 100)
  _ = owner.begin()
  times = [(1, 40), (2, 20), (3, 30)]
  _ = owner.replies(stamps(first_request, times[..2]))
  expect owner.ring().is_empty()
  expect owner.replies(stamps(first_request, times)).is_empty()
  expect owner.beat() == locking(first_request, times)
}

test "a swap puts stamps for no subject to its own, and is honest once that window is decided" {
  var owner = cheating(:swap)
  blank = Request { ..first_request, subject: none }
  times = [(1, 10), (2, 20), (3, 30)]
  position =
    Position.of(first_request, times.map(((server, time)) => stamp_by(server, blank, time)))
  swapped = Message.lock(filer_key(7).sign(position))
  expect owner.beat() == asking(blank)
  expect owner.replies(stamps(blank, times)) == [swapped]
  expect owner.replies([:decision(decision_of(1, []))]).is_empty()
  expect owner.beat() == [swapped]
  expect owner.replies([:decision(decision_of(0, []))]) == asking(second_request)
  expect owner.replies(stamps(second_request, times)) == locking(second_request, times)
  expect owner.beat() == locking(second_request, times)
}

fn acknowledgments(time: Int, servers: [Int]) -> List<Message> {
  servers.map(server => Message.acknowledgment(server_key(server).sign(Place { time, filing: 7 })))
}

// Servers 1 to 3 acknowledged its first attempt at 20, and its second has been stamped.
fn double_stamped_again_at(time: Int) -> Owner {
  var owner = cheating(:double)
  _ = owner.replies(stamps(first_request, [(1, 20), (2, 20), (3, 20)]))
  expect owner.replies(acknowledgments(20, [1, 2, 3])) == asking(second_request)
  _ = owner.replies(stamps(second_request, [(1, time), (2, time), (3, time)]))
  expect not owner.is_done()
  owner
}

fn Owner.receipt_signers(self, request: Request, time: Int) -> List<Int>? {
  (try @receipt_for(Entry { request, time })).signers.map(signer => signer.number())
}

test "a double files once more as soon as its place is final, and keeps both receipts" {
  time = each(15, 20, 25)
  var owner = double_stamped_again_at(time)
  expect owner.replies(acknowledgments(time, [2, 3, 4])).is_empty()
  expect owner.is_done() and final_places(owner).map(place => place.time) == [20, time]
  expect owner.receipt_signers(first_request, 20) == [1, 2, 3]
  expect owner.receipt_signers(second_request, time) == [2, 3, 4]
}

test "a double's receipt is never shown for its other place" {
  expect double_stamped_again_at(25).receipt_signers(second_request, 25) is none
  expect double_stamped_again_at(20).receipt_signers(second_request, 20) == [1, 2, 3]
}

test "a double's second filing starts again if it misses its window" {
  var owner = double_stamped_again_at(125)
  expect owner.replies([:decision(decision_of(1, []))])
    == asking(Request { ..first_request, attempt: 3 })
  expect not owner.is_done()
}

test "a double files again when it finds its first place on the page, with no receipt" {
  var owner = cheating(:double)
  _ = owner.replies(stamps(first_request, [(1, 7), (2, 7), (3, 7)]))
  expect owner.replies([:decision(decision_of(0, [7]))]) == asking(second_request)
}
