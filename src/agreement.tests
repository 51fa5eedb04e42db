import ./fixtures {
  certificate, filer_key, four, mail_for, page_with, proposal_with, report_of, server_key,
}

// Server 1 leads round 1 of window 0.
fn first_server() -> Agreement { Agreement(server_key(1), four, 0) }

fn Agreement.hear_reports(edit self, servers: [Int], round: Int, edit outbox: Outbox) {
  for server in servers {
    @on_report(server_key(server).sign(report_of(round, [])), edit outbox)
  }
}

test "one server can't close a window or skip rounds, but two are followed" {
  var agreement = first_server(), outbox = Outbox {}
  agreement.hear_reports([2], Int.max_value(), edit outbox)
  agreement.on_report(filer_key(1).sign(report_of(9, [])), edit outbox)
  expect agreement.clerk.is_open()
  agreement.hear_reports([3], 3, edit outbox)
  expect agreement.clerk.round == 3
}

test "the leader proposes once, when it has a quorum of reports" {
  var agreement = first_server(), outbox = Outbox {}
  agreement.hear_reports([2, 3], 1, edit outbox)
  expect mail_for(:server(2), edit outbox) is [:report(_)]
  agreement.hear_reports([4, 1], 1, edit outbox)
  expect mail_for(:server(2), edit outbox) == [:proposal(server_key(1).sign(proposal_with(1, [])))]
}

test "only the round's leader gets a vote for its proposal" {
  var agreement = first_server(), outbox = Outbox {}
  agreement.on_proposal(server_key(3).sign(proposal_with(2, [1])), edit outbox)
  expect mail_for(:server(2), edit outbox) is [:report(_)]
  agreement.on_proposal(server_key(2).sign(proposal_with(2, [1])), edit outbox)
  expect mail_for(:server(2), edit outbox) is [:vote(_)]
}

test "a quorum's votes to commit decide the window, and a filer's vote doesn't spoil them" {
  var agreement = first_server(), outbox = Outbox {}
  decision = certificate(:commit, 1, page_with([1]))
  for key in [filer_key(1), server_key(3), server_key(4), server_key(4)] {
    expect agreement.on_vote(key.sign(decision.statement), edit outbox) is none
  }

  expect agreement.on_vote(server_key(2).sign(decision.statement), edit outbox) == decision
}

test "a lone server repeats its report, and gives up on a round only after a quorum joins it" {
  var agreement = first_server(), outbox = Outbox {}
  agreement.close(edit outbox)
  for _ in 0..20 { agreement.on_heartbeat(edit outbox) }
  expect mail_for(:server(2), edit outbox).size == 21

  agreement.hear_reports([1, 2, 3], 1, edit outbox)
  for _ in 0..3 { agreement.on_heartbeat(edit outbox) }
  expect agreement.clerk.round == 1
  agreement.on_heartbeat(edit outbox)
  expect agreement.clerk.round == 2
}

test "each round lasts a heartbeat longer than the last, and repeats only its own messages" {
  var agreement = first_server(), outbox = Outbox {}
  for (round, beats) in [(1, 4), (2, 5), (3, 6)] {
    agreement.hear_reports([2, 3, 4], round, edit outbox)
    sent = mail_for(:server(2), edit outbox)
    for _ in 1..beats {
      agreement.on_heartbeat(edit outbox)
      expect mail_for(:server(2), edit outbox) == sent
    }

    agreement.on_heartbeat(edit outbox)
    expect agreement.clerk.round == round + 1
  }
}

test "of seven servers, two can't close a window, but three are followed" {
  var agreement = Agreement(server_key(1), Charter { ..four, servers: 7 }, 0), outbox = Outbox {}
  agreement.hear_reports([2, 3], 9, edit outbox)
  expect agreement.clerk.is_open()
  agreement.hear_reports([4], 1, edit outbox)
  expect agreement.clerk.round == 1
}

test "a liar can't undo a server's report by passing on an older one" {
  var agreement = first_server(), outbox = Outbox {}
  agreement.hear_reports([2], 3, edit outbox)
  agreement.hear_reports([2], 1, edit outbox)
  agreement.hear_reports([3], 3, edit outbox)
  expect agreement.clerk.round == 3
}

test "a liar can't close a window with the reports of another" {
  var agreement = Agreement(server_key(1), four, 1), outbox = Outbox {}
  proposal = Proposal { ..proposal_with(1, []), window: 1 }
  agreement.on_proposal(server_key(2).sign(proposal), edit outbox)
  expect agreement.clerk.is_open() and outbox.envelopes.is_empty()
}

test "a liar can't fill a server's memory with votes for other pages and rounds" {
  var agreement = first_server(), outbox = Outbox {}
  vote = certificate(each(:prepare, :commit), 1, page_with([])).statement
  _ = agreement.on_vote(server_key(2).sign(vote), edit outbox)
  kept = agreement.votes
  for n in 2..100 {
    for junk in [
      Vote { ..vote, page: page_with([n]) },
      Vote { ..vote, round: n },
      Vote { ..vote, round: 2 - n },
      Vote { ..vote, window: n },
    ] {
      _ = agreement.on_vote(server_key(2).sign(junk), edit outbox)
    }
  }

  expect agreement.votes == kept
}

test "votes that overtake their round's reports count when one of them comes again" {
  var agreement = first_server(), outbox = Outbox {}
  vote = certificate(:prepare, 1, page_with([1])).statement
  for server in 2..=4 {
    _ = agreement.on_vote(server_key(server).sign(vote), edit outbox)
  }

  agreement.close(edit outbox)
  _ = agreement.on_vote(server_key(2).sign(vote), edit outbox)
  expect mail_for(:server(2), edit outbox).last()
    == :vote(server_key(1).sign(Vote { ..vote, phase: :commit }))
}
