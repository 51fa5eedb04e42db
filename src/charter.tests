import ./fixtures { four }

test "a quorum is all the servers but those that may lie" {
  (servers, quorum) = each((4, 3), (5, 4), (6, 5), (7, 5), (10, 7))
  expect Charter { ..four, servers }.quorum() == quorum
}

test "repeats, strangers and filers don't make up a quorum" {
  expect four.is_quorum([:server(4), :server(1), :server(2)])
  expect not four.is_quorum([:server(1), :server(2)])
  third: Party = each(:server(1), :server(0), :server(5), :filer(3))
  expect not four.is_quorum([:server(1), :server(2), third])
}

test "a window has its first millisecond, and not the next window's" {
  expect [-1, 0, 99, 100].map(time => four.window_of(time)) == [-1, 0, 0, 1]
}
