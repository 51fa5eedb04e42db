import ./fixtures { four, position_at, server_key, stamp_by }
import ./position { Request }

const first = Place { time: 10, filing: 1 }
const second = Place { time: 10, filing: 2 }

// Both filings were stamped from 9 to 11, and a quorum acknowledged only the first.
fn broken_by(registers: [Pages]) -> List<Rule> {
  var auditor = Auditor(four)
  for position in [position_at(10, 1), position_at(10, 2)] {
    for stamp in position.statement.stamps { auditor.overhear(:stamp(stamp), is_honest: true) }
    auditor.overhear(:lock(position), is_honest: true)
  }

  auditor.overhear(:stamp(stamp_by(4, Request { filing: 2, attempt: 1 }, 99)), is_honest: false)
  for (server, place) in [(1, first), (2, first), (3, first), (1, second), (2, second)] {
    auditor.overhear(:acknowledgment(server_key(server).sign(place)), is_honest: true)
  }

  auditor.broken_rules(registers)
}

test "a fair register passes, and so does one that's behind" {
  expect broken_by([[[first, second]], []]).is_empty()
  expect broken_by([[[first]]]).is_empty()
}

test "each rule's breach is noticed" {
  expect broken_by([[[first, Place { ..second, time: 12 }]]]) == [:fair_time, :not_moved]
  expect broken_by([[[Place { ..second, time: 8 }, first]]]) == [:fair_time, :not_moved]
  expect broken_by([[[first, Place { ..second, time: 11 }]]]) == [:not_moved]
  expect broken_by([[[second]]]) == [:not_left_out]
  expect broken_by([[[], [first]]]) == [:not_left_out]
  expect broken_by([[[first]], [[first, second]]]) == [:same_pages]
  expect broken_by([[[second, first]]]) == [:in_order]
  expect broken_by([[[first, first]]]) == [:entered_once]
}
