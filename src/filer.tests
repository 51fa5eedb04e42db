import ./fixtures {
  certificate, decision_of, filer_key, four, mail_for, page_with, position_at, server_key, stamp_by,
  votes_by,
}

const first_request = Request { filing: 7, attempt: 1 }
const place = Place { time: 7, filing: 7 }

fn Filer.replies(edit self, message: Message) -> List<Message> {
  var outbox = Outbox {}
  @on_message(message, edit outbox)
  mail_for(:server(1), edit outbox)
}

fn locking_filer() -> Filer {
  var filer = Filer(filer_key(7), four, first_request)
  for stamp in position_at(7, 7).statement.stamps { _ = filer.replies(:stamp(stamp)) }
  filer
}

test "the median of the first three servers to stamp this request is sent to be locked" {
  var filer = Filer(filer_key(7), four, first_request)
  stamps = [
    stamp_by(3, first_request, 8),
    stamp_by(3, first_request, 0),
    stamp_by(4, Request { filing: 7, attempt: 2 }, 0),
    stamp_by(1, first_request, 6),
  ]
  for stamp in stamps { expect filer.replies(:stamp(stamp)).is_empty() }
  expect filer.replies(:stamp(stamp_by(2, first_request, 7))) == [:lock(position_at(7, 7))]
  expect filer.replies(:stamp(stamp_by(4, first_request, 0))).is_empty()
}

test "a receipt takes a quorum's acknowledgments of the filer's own place" {
  var filer = locking_filer()
  for server in [1, 2, 2] {
    _ = filer.replies(:acknowledgment(server_key(server).sign(place)))
  }

  _ = filer.replies(:acknowledgment(server_key(3).sign(Place { ..place, time: 8 })))
  expect filer.final_place() is none
  _ = filer.replies(:acknowledgment(server_key(4).sign(place)))
  expect filer.final_place() == place
}

test "a late filer starts again only when its window is decided without it" {
  var filer = locking_filer()
  expect filer.replies(:decision(decision_of(1, []))).is_empty()
  expect filer.replies(:decision(votes_by([1], decision_of(0, []).statement))).is_empty()
  expect filer.replies(:decision(decision_of(0, [])))
    == [:request(filer_key(7).sign(Request { filing: 7, attempt: 2 }))]
}

test "a late filer that's on the page anyway is done" {
  var filer = locking_filer()
  expect filer.replies(:decision(decision_of(0, [7]))).is_empty()
  expect filer.stage == :entered(place)
}

// A page that's only prepared can still lose to another, with or without the filing.
test "a quorum's votes to prepare neither end an attempt nor give a place" {
  var filer = locking_filer()
  page = each(page_with([]), page_with([7]))
  expect filer.replies(:decision(certificate(:prepare, 1, page))).is_empty()
  expect filer.stage is :locking(_, _)
}

test "a filer's stamp or acknowledgment doesn't count, or spoil the servers'" {
  var filer = Filer(filer_key(7), four, first_request)
  _ = filer.replies(:stamp(filer_key(1).sign(Stamp { request: first_request, time: 0 })))
  for stamp in position_at(7, 7).statement.stamps { _ = filer.replies(:stamp(stamp)) }
  for key in [filer_key(1), server_key(2), server_key(3), server_key(4)] {
    expect filer.final_place() is none
    _ = filer.replies(:acknowledgment(key.sign(place)))
  }

  expect filer.final_place() == place
}

test "a second attempt uses none of the first one's stamps, and a final place stays final" {
  var filer = locking_filer()
  _ = filer.replies(:decision(decision_of(0, [])))
  for stamp in position_at(7, 7).statement.stamps { expect filer.replies(:stamp(stamp)).is_empty() }
  for server in 1..=3 {
    _ = filer.replies(:stamp(stamp_by(server, Request { filing: 7, attempt: 2 }, 150)))
  }

  later = Place { time: 150, filing: 7 }
  for server in 1..=3 {
    _ = filer.replies(:acknowledgment(server_key(server).sign(later)))
  }

  expect filer.replies(:decision(decision_of(each(0, 1), []))).is_empty()
  expect filer.final_place() == later
}
