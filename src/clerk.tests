import ./fixtures {
  certificate, four, page_with, position_at, proposal_of, proposal_with, report_of, server_key,
  votes_by,
}

fn clerk_in_round(round: Int) -> Clerk {
  var clerk = Clerk(server_key(1), four, 0)
  if round > 0 { _ = clerk.enter_round(round) }
  clerk
}

test "what's acknowledged is in every report, and the first report closes the window" {
  var clerk = clerk_in_round(0)
  expect clerk.acknowledge(position_at(7, 7)) == server_key(1).sign(Place { time: 7, filing: 7 })
  expect clerk.enter_round(1).statement == report_of(1, [7])
  expect clerk.acknowledge(position_at(8, 8)) is none
  expect clerk.enter_round(2).statement == report_of(2, [7])
}

test "a position that's in another window, or isn't its filer's, isn't locked" {
  var clerk = clerk_in_round(0)
  expect clerk.acknowledge(position_at(100, 1)) is none
  expect clerk.acknowledge(server_key(2).sign(position_at(5, 1).statement)) is none
  expect clerk.enter_round(1).statement == report_of(1, [])
}

test "only the first valid proposal of the current round gets a vote" {
  var clerk = clerk_in_round(2)
  expect clerk.vote_to_prepare(proposal_with(each(1, 3), [1])) is none
  expect clerk.vote_to_prepare(proposal_of(2, [report_of(2, [])])) is none
  expect clerk.vote_to_prepare(proposal_with(2, [1]))?.statement
    == Vote { phase: :prepare, window: 0, round: 2, page: page_with([1]) }
  expect clerk.vote_to_prepare(proposal_with(2, [2])) is none
}

test "a vote to commit needs this round's certificate, which later reports then carry" {
  var clerk = clerk_in_round(2)
  prepared = certificate(:prepare, 2, page_with([1]))
  expect clerk.vote_to_commit(certificate(:prepare, each(1, 3), page_with([1]))) is none
  expect clerk.vote_to_commit(votes_by([2, 3], prepared.statement)) is none
  expect clerk.vote_to_commit(prepared)?.statement == Vote { ..prepared.statement, phase: :commit }
  expect clerk.vote_to_commit(prepared) is none
  expect clerk.enter_round(5).statement == report_of(5, [], prepared)
}

test "a position that's sent again is acknowledged again, and kept once" {
  var clerk = Clerk(server_key(1), four, 0)
  for _ in 0..100 { expect clerk.acknowledge(position_at(7, 7)) is not none }
  expect clerk.locked.size == 1
}
