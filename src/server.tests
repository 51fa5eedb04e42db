import random
import ./ballot { Proposal, Report }
import ./fixtures {
  decision_of, filer_key, four, mail_for, position_at, report_of, server_key, stamp_by, votes_by,
}
import ./position { Position }

fn first_server() -> Server { Server(server_key(1), four, grace: 30) }

fn Server.replies(edit self, to: Party, message: Message, clock: Int = 0) -> List<Message> {
  var outbox = Outbox {}
  @on_message(message, clock, edit outbox)
  mail_for(to, edit outbox)
}

fn Server.sent_at(edit self, clock: Int) -> List<Message> {
  var outbox = Outbox {}
  @on_heartbeat(clock, edit outbox)
  mail_for(:server(2), edit outbox)
}

test "a request is stamped with when its own filer was first heard" {
  var server = first_server()
  request = Request { filing: 1, attempt: 1 }
  expect server.replies(:server(2), :request(server_key(2).sign(request)), 5).is_empty()
  for clock in [10, 20] {
    expect server.replies(:filer(1), :request(filer_key(1).sign(request)), clock)
      == [:stamp(stamp_by(1, request, 10))]
  }
}

test "asking early for one subject gets no early stamp for another" {
  var server = first_server()
  plain = Request { filing: 1, attempt: 1 }
  requests = [plain, Request { ..plain, subject: "lot7" }, Request { ..plain, subject: "lot8" }]
  for clock, request in requests {
    expect server.replies(:filer(1), :request(filer_key(1).sign(request)), clock)
      == [:stamp(stamp_by(1, request, clock))]
  }
}

test "a position that puts its stamps to another subject isn't acknowledged or reported" {
  var server = first_server()
  position = position_at(7, 7).statement
  swapped = Position { ..position, request: Request { ..position.request, subject: "lot7" } }
  expect server.replies(:filer(7), :lock(filer_key(7).sign(swapped))).is_empty()
  expect server.sent_at(130) == [:report(server_key(1).sign(report_of(1, [])))]
}

test "a window takes locks until its grace period is over" {
  var server = first_server()
  expect server.sent_at(129).is_empty()
  expect server.replies(:filer(7), :lock(position_at(7, 7))) is [:acknowledgment(_)]
  expect server.sent_at(130) == [:report(server_key(1).sign(report_of(1, [7])))]
  expect server.replies(:filer(8), :lock(position_at(99, 8))).is_empty()
  expect server.replies(:filer(9), :lock(position_at(100, 9))) is [:acknowledgment(_)]
}

test "one heartbeat closes every window that's due" { expect first_server().sent_at(330).size == 3 }

test "a decided window never reopens, and latecomers are sent its decision" {
  var server = first_server()
  decision = Message.decision(decision_of(0, [1]))
  _ = server.replies(:server(2), decision)
  expect server.replies(:filer(7), :lock(position_at(7, 7))) == [decision]
  expect server.replies(:server(2), :report(server_key(2).sign(report_of(1, [])))) == [decision]
  expect server.sent_at(130).is_empty()
}

test "a report or a proposal for an absurd window does no harm" {
  var server = first_server()
  window = each(Int.min_value(), -1, Int.max_value())
  message: Message = each(
    :report(server_key(2).sign(Report { ..report_of(1, []), window })),
    :proposal(server_key(2).sign(Proposal { window, round: 1, reports: [] })),
  )
  expect server.replies(:server(2), message).is_empty()
  expect server.sent_at(130) == [:report(server_key(1).sign(report_of(1, [])))]
}

test "a server stops working on a window once it's told the decision" {
  var server = first_server()
  expect server.sent_at(130) is [:report(_)]
  _ = server.replies(:server(2), :decision(decision_of(0, [])))
  expect server.sent_at(131).is_empty()
}

test "a liar can't fill a server's memory with windows that never were" {
  var server = first_server()
  liar = server_key(2)
  first = each(-100, 1)
  for window in first..first + 100 {
    request = Request { filing: 1, attempt: 1 }
    messages: List<Message> = [
      :lock(liar.sign(Position { request, time: window * 100, stamps: Frozen.of([]) })),
      :report(liar.sign(Report { ..report_of(1, []), window })),
      :proposal(liar.sign(Proposal { window, round: 1, reports: [] })),
      :vote(liar.sign(decision_of(window, []).statement)),
    ]
    for message in messages { _ = server.replies(:server(2), message) }
  }

  expect server.undecided.size == 0
}

test "others can close a window early once it has begun, or is next in the register" {
  var server = first_server()
  _ = server.replies(:server(2), :decision(decision_of(0, [])))
  (window, clock, is_joined) = each((1, 0, true), (2, 199, false), (2, 200, true))
  report = Report { ..report_of(1, []), window }
  _ = server.replies(:server(2), :report(server_key(2).sign(report)), clock)
  sent = server.replies(:server(2), :report(server_key(3).sign(report)), clock)
  expect sent == if is_joined { [:report(server_key(1).sign(report))] } else { [] }
}

test "a filing is acknowledged even if its window is far ahead of this server's clock" {
  expect first_server().replies(:filer(7), :lock(position_at(900, 7))) is [:acknowledgment(_)]
}

test "a server that's 1,000 windows ahead of the others doesn't repeat them all" {
  var server = first_server()
  expect server.sent_at(100_030).size == 1000
  expect server.sent_at(100_031).size == 1
}

test "a server repeats its next window and those that a quorum has got to, and no others" (
  seed: Int,
) {
  var rng = random.new(seed)
  charter = Charter { ..four, servers: rng.between(4, 10) }
  var server = Server(server_key(1), charter, grace: 0)
  expect server.sent_at(2000).size == 20

  decided = rng.below(10)
  everyone = List.filled_by(charter.servers, i => i + 1)
  for window in 0..decided {
    _ = server.replies(:server(2), :decision(votes_by(everyone, decision_of(window, []).statement)))
  }

  // A server at -1 hasn't got to any window, and server 2 is a liar.
  var reached = everyone.map(_ => rng.between(-1, 19))
  reached[1] = [Int.min_value(), 19, Int.max_value()][rng.below(3)]
  for i, furthest in reached {
    // An older report may arrive last, and a filer's doesn't count.
    for window in [furthest, min(furthest, 0)] {
      report = Report { ..report_of(1, []), window }
      for key in [server_key(i + 1), filer_key(i + 1)] {
        _ = server.replies(:server(2), :report(key.sign(report)), 2000)
      }
    }
  }

  repeated = Set.of(server.sent_at(2000).filter_map(message => {
    if message is :report(report) { some(report.statement.window) } else { none }
  }))

  for window in 0..20 {
    has_quorum = reached.count(furthest => furthest >= window) >= charter.quorum()
    expect repeated.has(window) == (window == decided or (window > decided and has_quorum))
  }
}
