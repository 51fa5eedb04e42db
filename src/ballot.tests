import ./fixtures { certificate, four, page_with, proposal_of, proposal_with, report_of, votes_by }

test "a fresh page has whatever any one server locked" {
  proposal = proposal_of(1, [report_of(1, [3]), report_of(1, []), report_of(1, [1, 3])])
  expect proposal.is_valid(four)
  expect proposal.page() == page_with([1, 3])
}

test "the page that was prepared last is carried into the next round" {
  var reports = [
    report_of(3, [9]),
    report_of(3, [9], certificate(:prepare, 1, page_with([1]))),
    report_of(3, [9], certificate(:prepare, 2, page_with([2]))),
  ]
  reports.swap(each(0..3), 2)
  proposal = proposal_of(3, reports)
  expect proposal.is_valid(four)
  expect proposal.page() == page_with([2])
}

test "a leader can't drop a report, or repeat another in its place" {
  var proposal = proposal_with(1, [1])
  _ = proposal.reports.pop()
  expect not proposal.is_valid(four)
  proposal.reports.push(proposal.reports[0])
  expect not proposal.is_valid(four)
}

test "one bad report spoils a proposal" {
  vote = Vote { phase: :prepare, window: 0, round: 1, page: page_with([]) }
  bad = each(
    report_of(1, []),
    Report { ..report_of(2, []), window: 1 },
    report_of(2, [100]),
    report_of(2, [], votes_by([1, 2], vote)),
    report_of(2, [], votes_by([1, 2, 3], Vote { ..vote, window: 1 })),
    report_of(2, [], votes_by([1, 2, 3], Vote { ..vote, round: 2 })),
    report_of(2, [], votes_by([1, 2, 3], Vote { ..vote, phase: :commit })),
  )
  expect not proposal_of(2, [report_of(2, [1]), report_of(2, [1]), bad]).is_valid(four)
}
