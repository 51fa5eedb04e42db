import ./fixtures { four }

test "a quorum is all the servers but those that may lie" {
  (servers, quorum) = each((4, 3), (5, 4), (6, 5), (7, 5), (10, 7))
  expect Charter { ..four, servers }.quorum() == quorum
}

test "repeats, strangers and filers don't make up a quorum" {
  expect four.is_quorum([:server(4), :server(1), :server(2)])
  expect not four.is_quorum([:server(1), :server(2)])
  third: Party = each(:server(1), :server(0), :server(5), :filer(3))
  expect not four.is_quorum([:server(1), :server(2), third])
}

test "a window has its first millisecond, and not the next window's" {
  expect [-1, 0, 99, 100].map(time => four.window_of(time)) == [-1, 0, 0, 1]
}

test "the lead passes on with each window and each round" {
  expect [0, 1, 2, 3, 4].map(window => four.leader(window, 1).number()) == [1, 2, 3, 4, 1]
  expect [1, 2, 3, 4, 5].map(round => four.leader(2, round).number()) == [3, 4, 1, 2, 3]
  expect four.leader(Int.min_value(), 0) == :server(4)
  expect four.leader(Int.max_value(), 2) == :server(1)
}
