import ./fixtures { entry_at, far }

// Three filings are for one subject, and the second wins it at 100. The margin is 41.
fn win_over(later: [Entry], distances: Distances = Distances {}, is_lossy: Bool = false) -> Win? {
  filings = List.filled(3, Filing { sent_at: 0, subject: "a" })
  queue = Queue.of([entry_at(100, 2, "a")] + later)
  awards(queue, filings, Uncertainty { margin: 41, distances, is_lossy })[0].win
}

test "a win is clear only if every rival is a whole margin later" {
  (time, verdict) = each((100, Verdict.disputable), (140, Verdict.disputable), (141, Verdict.clear))
  (second, third) = each((1, 3), (3, 1))
  expect win_over([entry_at(time, second, "a"), entry_at(900, third, "a")])
    == Win { winner: entry_at(100, 2, "a"), verdict, rivals: [1, 3] }
}

test "on a lossy network, the same margin makes a win presumed" {
  (time, verdict) = each((140, Verdict.disputable), (141, Verdict.presumed))
  later = [entry_at(time, 1, "a"), entry_at(900, 3, "a")]
  expect win_over(later, is_lossy: true)?.verdict == verdict
}

test "each rival adds to its own margin however much farther it is than the winner" {
  (winner_distance, rival_distance, clear_from) =
    each((0, 60, 201), (20, 60, 181), (60, 60, 141), (60, 0, 141), (0, 10_000, 10_141))
  distances = far([(1, rival_distance), (2, winner_distance), (3, 10_000)])
  (time, verdict) = each((clear_from - 1, Verdict.disputable), (clear_from, Verdict.clear))
  expect win_over([entry_at(time, 1, "a"), entry_at(20_000, 3, "a")], distances)?.verdict == verdict
}

test "a rival that isn't entered, or counts at a later attempt, makes a win disputable" {
  (first, second) = (entry_at(800, 1, "a"), entry_at(900, 3, "a"))
  retry = entry_at(850, 3, "a", attempt: 2)
  expect win_over([first]) is some(Win { verdict: :disputable, rivals: [1, 3], .. })
  expect win_over([first, retry])?.verdict == :disputable
  expect win_over([first, retry, second])?.verdict == :disputable
  expect win_over([first, second, Entry { ..retry, time: 950 }])?.verdict == :clear
}

test "every subject is listed once, in ASCII order, whether or not it's awarded" {
  subjects: List<Subject?> = ["b", "a1", none, "9", "a", "10", "a-", "-", "b"]
  filings = subjects.map(subject => Filing { sent_at: 0, subject })
  uncertainty = Uncertainty { margin: 41, distances: Distances {}, is_lossy: false }
  listed = awards(Queue.of([entry_at(5, 4, "9")]), filings, uncertainty)
  expect listed.map(award => award.subject) == ["-", "10", "9", "a", "a-", "a1", "b"]
  expect listed.filter_map(award => award.win)
    == [Win { winner: entry_at(5, 4, "9"), verdict: :unopposed, rivals: [] }]
}
