// What each cheat does in a whole run, and that none gains more than the rules allow.
import server/scenarios { CommandResult, run_command }
import ../charter { Charter }
import ../filing { Filing }
import ../fixtures { far, four }
import ../liar { Lie }
import ../main { clean_audit, with_tool }
import ../owner { final_places }
import ../position { Position }
import ../queue { Queue }
import ../scenario { Scenario }
import ../simulation { run, stamp_again }
import ./runs { contested, expect_clean_finish, pages_in, rough, scattered, steady }

test "the cheats are listed by filing number" with scenarios {
  with_tool(() => {
    expect run_command("30:b:swap 20:a 10:a:double 5:c:shop --lie honest").stdout
      .contains("\nLiar     none\nCheats   F1 swap, F3 double, F4 shop\n\nWindow 0")
  })
}

test "among cheats, every filing has one number, its own subject and the places that it was told" (
  seed: Int,
  lie: Lie,
) {
  scenario = contested(seed, lie)
  simulation = run(scenario)
  expect_clean_finish(simulation)
  for index, owner in simulation.owners {
    expect final_places(owner).size == if scenario.filings[index].cheat == :double { 2 } else { 1 }
  }

  told = Set.of(simulation.owners.flat_map(owner => final_places(owner)))
  for register in simulation.honest_registers() {
    entries = register.entries()
    queue = Queue.of(entries)
    expect entries.size == told.size and Set.of(entries.map(entry => entry.place())) == told
    expect entries.filter_map(entry => queue.number_of(entry)) == List.filled_by(12, i => i + 1)
    for entry in entries {
      filing = scenario.filings[entry.request.filing - 1]
      expect entry.request.subject == filing.subject
      expect filing.cheat != :swap or entry.request.attempt > 1
    }
  }
}

test "a shop gets the middle of the earliest clocks, where another filer gets the first to answer" {
  filings = [Filing { sent_at: 10 }, Filing { sent_at: 10, subject: "a", cheat: :shop }]
  simulation = run(Scenario { ..steady([]), filings, clock_offsets: [40, 30, 20, 10] })
  expect pages_in(simulation.honest_registers()[0]) == [[(31, 2), (41, 1)]]
}

test "a later rival that shops can win with the liar's favor, but only disputably" with scenarios {
  command = "100:lot7 105:lot7:shop --delay 1 --lie favor"
  expected = """
    Servers  4, of which 3 make a quorum
    Clocks   S1 +28, S2 +21, S3 +23, S4 +16 ms
    Windows  500 ms long, closed 43 ms after they end
    Network  up to 1 ms of delay, 0% loss, seed 1
    Liar     S1 stamps cheats a minute early and others a minute late (2 messages changed or withheld)
    Cheats   F2 shop

    Window 0, 0 to 499 ms: agreed by S2 S3 S4 in round 1, led by S1
      #  filing  sent  attempt  time  stamps [median]            acknowledged by
      1  F2       105        1   122  S1=-59866 [S4=122] S2=127  S1 S2 S3
      2  F1       100        1   124  S2=122 [S3=124] S1=60129   S1 S2 S3

    Awards
      lot7: F2 at 122, disputable, against F1

    {clean_audit(has_subjects: true)}
    """
  with_tool(() => {
    expect run_command(command) == CommandResult { stdout: expected }
  })
}

test "a shop that the liar favors can't use up more than the skew" with scenarios {
  command = "100:a 321:a:shop 100:b 322:b:shop 100:c 723:c:shop"
    + " --servers 7 --skew 400 --delay 1 --liar 3 --lie favor --awards"
  expected = """
    Awards
      a: F2 at 379, disputable, against F1
      b: F3 at 380, disputable, against F4
      c: F5 at 380, clear, against F6

    """
  with_tool(() => {
    expect run_command(command) == CommandResult { stdout: expected }
  })
}

// The grace is too little for many first attempts.
test "with no loss, a far shop passes over no honest server's earlier stamp, at any attempt" (
  seed: Int,
  lie: Lie,
) {
  base = scattered(rough(seed, lie), 40)
  filings = base.filings.map(filing => Filing { ..filing, subject: "a", cheat: :shop })
  var simulation = run(Scenario { ..base, filings, loss: 0, patience: 1500 })
  for decision in simulation.honest_registers()[0].decisions {
    for signed in decision.statement.page.positions {
      Position { request, stamps, .. } = signed.statement
      if base.distances.of_filer(request.filing) == 0 { continue }
      for server in 1..=base.charter.servers {
        if not simulation.is_honest(:server(server)) { continue }
        expect stamps.any(stamp => stamp.signer == :server(server))
          or stamp_again(edit simulation, server, request) >= stamps[stamps.size - 1].statement.time
      }
    }
  }
}

test "a double's later place has no number, and each place has its row" with scenarios {
  command = "473:lot7:double 475:lot7 600 --delay 1 --lie honest"
  expected = """
    Servers  4, of which 3 make a quorum
    Clocks   S1 +28, S2 +21, S3 +23, S4 +16 ms
    Windows  500 ms long, closed 43 ms after they end
    Network  up to 1 ms of delay, 0% loss, seed 1
    Liar     none
    Cheats   F1 double

    Window 0, 0 to 499 ms: agreed by S1 S3 S4 in round 1, led by S1
      #  filing  sent  attempt  time  stamps [median]         acknowledged by
      1  F1       473        1   497  S2=495 [S3=497] S1=502  S1 S2 S3
      2  F2       475        1   499  S2=497 [S3=499] S1=504  S1 S2 S3

    Window 1, 500 to 999 ms: agreed by S1 S3 S4 in round 1, led by S2
      #  filing  sent  attempt  time  stamps [median]         acknowledged by
      -  F1       473        2   501  S2=499 [S3=501] S1=506  S1 S2 S3
      3  F3       600        1   624  S2=622 [S3=624] S1=629  S1 S2 S3

    Awards
      lot7: F1 at 497, disputable, against F2

    {clean_audit(has_subjects: true)}
    """
  with_tool(() => {
    expect run_command(command) == CommandResult { stdout: expected }
  })
}

// Its filings are 4 ms apart, and the liar's tricks choose among clocks that are 4 and 8 ms apart.
test "a double's second filing can come before its first, or at the same time" {
  filings = [Filing { sent_at: 10, subject: "a", cheat: :double }]
  var orders = Set<Int>()
  for seed in 0..100 {
    scenario = Scenario { ..steady([]), filings, clock_offsets: [0, 20, 12, 16], lie: :mixed, seed }
    simulation = run(scenario)
    expect_clean_finish(simulation)
    [first, second] = final_places(simulation.owners[0]) else panic("it didn't file twice")
    orders.add((second.time - first.time).sign())

    entries = simulation.honest_registers()[0].entries()
    expect entries.size == if first == second { 1 } else { 2 }
    expect Queue.of(entries).entries.map(entry => entry.time) == [min(first.time, second.time)]
  }

  expect orders == Set.of([-1, 0, 1])
}

test "a swap loses its subject to a later rival, even with the liar's favor" with scenarios {
  command = "100:lot7:swap 300:lot7 100:lot8:double --delay 1 --lie favor --awards"
  expected = """
    Awards
      lot7: F2 at 324, disputable, against F1
      lot8: F3 at 122, unopposed

    """
  with_tool(() => {
    expect run_command(command) == CommandResult { stdout: expected }
  })
}

// The window closes at its end plus 50 ms of grace. Agreeing on it takes four trips, and then a
// lock, the decision and a new request take one each.
test "a swap starts again as soon as its window is decided, and takes no work to wait" {
  window_length = each(1000, 10_000, 1_000_000_000_000)
  filings = List.filled(3, Filing { sent_at: 10, subject: "a", cheat: :swap })
  charter = Charter { ..four, window_length }
  simulation = run(Scenario { ..steady([]), charter, filings, patience: 3 * window_length })
  expect_clean_finish(simulation)
  time = window_length + 57
  expect pages_in(simulation.honest_registers()[0]) == [[], [(time, 1), (time, 2), (time, 3)]]
}

// A whole number of heartbeats away, so one of its repeats arrives just when a near swap's would.
test "a far swap's repeats are already on their way when its window is decided" {
  (window_length, distance) = (each(100_000, 1_000_000_000_000), each(30, 9999))
  simulation = run(Scenario {
    ..steady([]),
    charter: Charter { ..four, window_length },
    filings: [Filing { sent_at: 10, subject: "a", cheat: :swap }],
    distances: far([(1, distance)]),
    patience: 3 * window_length,
  })

  expect_clean_finish(simulation)
  expect pages_in(simulation.honest_registers()[0])
    == [[], [(window_length + 57 + 2 * distance, 1)]]
}
