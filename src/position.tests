import ./fixtures { filer_key, four, position_at, server_key, stamp_by }

const request = Request { filing: 1, attempt: 1 }

fn stamped(times: [Int]) -> Position {
  Position.of(request, List.filled_by(times.size, i => stamp_by(i + 1, request, times[i])))
}

expect stamped([30, 10, 20]).time == 20
expect stamped([40, 10, 30, 20]).time == 20
expect stamped([5, 5, 5]).time == 5
expect stamped([Int.min_value(), 10, 20]).time == 10
expect stamped([Int.max_value(), 10, 20]).time == 20

test "whatever a liar says, the time is supported and between the others" (
  a: Int,
  b: Int,
  lie: Int,
) {
  position = stamped([a, lie, b])
  expect position.is_supported(four)
  expect min(a, b) <= position.time <= max(a, b)
}

test "a time other than the median isn't supported" {
  expect not Position { ..stamped([10, 20, 30]), time: each(10, 19, 21, 30) }.is_supported(four)
}

test "shuffling the stamps doesn't make another one the median" {
  var position = Position { ..stamped([10, 20, 30]), time: 10 }
  position.stamps.edit_value(stamps => stamps.swap(0, 1))
  expect not position.is_supported(four)
}

test "too few stamps support nothing" {
  expect not stamped([10, 20]).is_supported(four)
  expect not Position { request, time: 0, stamps: Frozen.of([]) }.is_supported(four)
}

test "a server's second stamp doesn't count, and nor does one for another request" {
  var position = stamped([10, 20, 30])
  wrong = each(
    stamp_by(1, request, 30),
    stamp_by(3, Request { filing: 2, attempt: 1 }, 30),
    stamp_by(3, Request { filing: 1, attempt: 2 }, 30),
  )
  position.stamps.edit_value(stamps => { stamps[2] = wrong })
  expect not position.is_supported(four)
}

test "a stamp supports a position only for its own subject, or for none if it had none" {
  subjects: List<Subject?> = [none, "lot7", "lot8"]
  asked = Request { ..request, subject: each(subjects) }
  claimed = Request { ..request, subject: each(subjects) }
  stamps = [stamp_by(1, claimed, 10), stamp_by(2, claimed, 20), stamp_by(3, asked, 30)]
  expect Position.of(claimed, stamps).is_supported(four) == (claimed == asked)
}

test "only its own filer can sign a position" {
  position = position_at(20, 1)
  expect is_authentic(position, four)
  expect not is_authentic(each(server_key(1), filer_key(2)).sign(position.statement), four)
}
