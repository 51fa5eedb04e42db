import ./fixtures { entry_at }

test "a subject goes to its first filing, and one with no subject is only numbered" {
  register = [entry_at(10, 3), entry_at(20, 2, "a"), entry_at(20, 4, "b"), entry_at(30, 1, "a")]
  queue = Queue.of(register)
  expect register.map(entry => queue.number_of(entry)) == [1, 2, 3, 4]
  expect queue.winners == Map.of_pairs([("a", register[1]), ("b", register[2])])
  expect queue.entry_of(1) == register[3] and queue.entry_of(5) is none
}

test "a filing's later entry gets no number and no subject, even if it's an earlier attempt" {
  register = [
    entry_at(10, 1, "a", attempt: 2),
    entry_at(20, 1, each("a", "b")),
    entry_at(30, 2, "b"),
  ]
  queue = Queue.of(register)
  expect register.map(entry => queue.number_of(entry)) == [some(1), none, some(2)]
  expect queue.winners == Map.of_pairs([("a", register[0]), ("b", register[2])])
  expect queue.entry_of(1) == register[0]
}
