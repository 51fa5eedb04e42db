import ./fixtures { entry_at, filer_key, four, position_at, server_key, stamp_by }
import ./position { Position }

const first = Entry { request: Request { filing: 1, attempt: 1 }, time: 10 }
const second = Entry { request: Request { filing: 2, attempt: 1 }, time: 10 }

// Both filings were stamped from 9 to 11, and a quorum acknowledged only the first.
fn broken_by(registers: [Pages]) -> List<Rule> {
  var auditor = Auditor(four)
  for position in [position_at(10, 1), position_at(10, 2)] {
    for stamp in position.statement.stamps { auditor.overhear(:stamp(stamp), is_honest: true) }
    auditor.overhear(:lock(position), is_honest: true)
  }

  auditor.overhear(:stamp(stamp_by(4, Request { filing: 2, attempt: 1 }, 99)), is_honest: false)
  moved = Position { ..position_at(10, 2).statement, time: 11 }
  auditor.overhear(:lock(server_key(4).sign(moved)), is_honest: false)
  for (server, entry) in [(1, first), (2, first), (3, first), (1, second), (2, second)] {
    auditor.overhear(:acknowledgment(server_key(server).sign(entry.place())), is_honest: true)
  }

  auditor.broken_in(registers)
}

test "a fair register passes, and so does one that's behind" {
  expect broken_by([[[first, second]], []]).is_empty()
  expect broken_by([[[first]]]).is_empty()
}

test "each rule's breach is noticed" {
  expect broken_by([[[first, Entry { ..second, time: 12 }]]]) == [:fair_time, :not_moved]
  expect broken_by([[[Entry { ..second, time: 8 }, first]]]) == [:fair_time, :not_moved]
  expect broken_by([[[first, Entry { ..second, time: 11 }]]]) == [:not_moved]
  expect broken_by([[[first, Entry { ..second, request: Request { filing: 3, attempt: 1 } }]]])
    == [:fair_time, :not_moved]
  expect broken_by([[[second]]]) == [:not_left_out]
  expect broken_by([[[], [first]]]) == [:not_left_out]
  expect broken_by([[[first]], [[first, second]]]) == [:same_pages]
  expect broken_by([[[second, first]]]) == [:in_order]
  expect broken_by([[[first, first]]]) == [:entered_once]
}

test "a time is judged by the stamps of its own attempt" {
  retry = Request { filing: 1, attempt: 2 }
  var auditor = Auditor(four)
  for (request, time) in [(first.request, 10), (retry, 50), (retry, 60), (first.request, 90)] {
    auditor.overhear(:stamp(stamp_by(1, request, time)), is_honest: true)
  }

  (time, is_fair) = each((10, false), (49, false), (50, true), (60, true), (61, false))
  position = Position { request: retry, time, stamps: Frozen.of([]) }
  auditor.overhear(:lock(filer_key(1).sign(position)), is_honest: true)
  broken = auditor.broken_in([[[Entry { request: retry, time }]]])
  expect broken == Rule.all.filter(rule => rule is :fair_time and not is_fair)
}

test "a filing that's entered at two of its attempts is entered twice" {
  var auditor = Auditor(four)
  entries = [first, Entry { request: Request { filing: 1, attempt: 2 }, time: 110 }]
  for Entry { request, time } in entries {
    position = Position { request, time, stamps: Frozen.of([]) }
    auditor.overhear(:stamp(stamp_by(1, request, time)), is_honest: true)
    auditor.overhear(:lock(filer_key(1).sign(position)), is_honest: true)
  }

  expect auditor.broken_in([[[entries[0]], [entries[1]]]]) == [:entered_once]
}

test "only a double may have a second row, which has no number, and nobody may have a third" {
  auditor = Auditor(four, doubles: Set.of([1]))
  (filing, count) = (each(1, 2), each(1..=3))
  rows = List.filled_by(count, i => entry_at(10 + i, filing, attempt: i + 1))
  expect auditor.is_entered_once(rows, Queue.of(rows)) == (count == 1 or (filing, count) == (1, 2))
}

test "a double's number on its later row, or on both, is noticed" {
  auditor = Auditor(four, doubles: Set.of([1]))
  (early, late) = (entry_at(10, 1), entry_at(20, 1, attempt: 2))
  expect not auditor.is_entered_once([early, late], Queue.of([late]))
  expect not auditor.is_entered_once([early, early], Queue.of([early]))
}

test "a subject that goes to a later filing, to nobody or without an entry is noticed" {
  (early, late, other) = (entry_at(10, 2, "a"), entry_at(20, 1, "a"), entry_at(30, 3, "b"))
  expect goes_to_first_filings([early, late], Queue.of([early, late]))
  expect not goes_to_first_filings([early, late], Queue.of([late, early]))
  expect not goes_to_first_filings([early, other], Queue.of([early]))
  expect not goes_to_first_filings([early], Queue.of([early, other]))
}
