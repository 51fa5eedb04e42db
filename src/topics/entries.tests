// Where filings go in the register, and how it's printed.
import server/scenarios { CommandResult, run_command }
import ../filing { Filing }
import ../liar { Lie }
import ../main { clean_audit, with_tool }
import ../options { scenario_of }
import ../printout
import ../scenario { Scenario }
import ../simulation { run }
import ./runs { expect_clean_finish, pages_in, places_in, rough, steady }

// Every message takes 1 ms and the clocks agree, so each honest stamp is 1 ms after the sending.
test "the register is printed with the evidence for each position" with scenarios {
  expected = """
    Servers  4, of which 3 make a quorum
    Clocks   S1 +0, S2 +0, S3 +0, S4 +0 ms
    Windows  100 ms long, closed 3 ms after they end
    Network  up to 1 ms of delay, 0% loss, seed 1
    Liar     S1 stamps filings a minute early (3 messages changed or withheld)

    Window 0, 0 to 99 ms: agreed by S2 S3 S4 in round 1, led by S1
      #  filing  sent  attempt  time  stamps [median]          acknowledged by
      1  F2        10        1    11  S1=-59989 [S2=11] S3=11  S1 S2 S3
      2  F3        10        1    11  S1=-59989 [S2=11] S3=11  S1 S2 S3

    Window 1, 100 to 199 ms: agreed by S2 S3 S4 in round 1, led by S2
      no filings

    Window 2, 200 to 299 ms: agreed by S1 S2 S4 in round 1, led by S3
      #  filing  sent  attempt  time  stamps [median]            acknowledged by
      3  F1       199        1   200  S1=-59800 [S2=200] S3=200  S1 S2 S3

    {clean_audit(has_subjects: false)}
    """
  with_tool(() => {
    expect run_command("199 10 10 --lie backdate --skew 0 --delay 1 --window 100")
      == CommandResult { stdout: expected }
  })
}

test "no filings make an empty register" with scenarios {
  command = "--filings 0"
  expected = """
    Servers  4, of which 3 make a quorum
    Clocks   S1 +28, S2 +21, S3 +23, S4 +16 ms
    Windows  500 ms long, closed 130 ms after they end
    Network  up to 30 ms of delay, 0% loss, seed 1
    Liar     S1 picks one of its tricks for each message (0 messages changed or withheld)

    {clean_audit(has_subjects: false)}
    """
  with_tool(() => {
    expect run_command(command) == CommandResult { stdout: expected }
  })
}

test "a run that's cut short shows the honest register that has got furthest" {
  var uneven_runs = 0
  for patience in 0..120 {
    simulation = run(scenario_of("5 --window 50 --grace 0 --delay 10 --patience {patience}"))
    sizes = simulation.honest_registers().map(register => register.decisions.size)
    expect printout.describe(simulation, []).count("\nWindow ") == sizes.max()
    if sizes.min() != sizes.max() { uneven_runs += 1 }
  }

  expect uneven_runs > 0
}

test "filings go in the window of their time, and ties go by filing number" {
  for register in run(steady([99, 10, 98, 10, 350])).honest_registers() {
    expect pages_in(register) == [[(11, 2), (11, 4), (99, 3)], [(100, 1)], [], [(351, 5)]]
  }
}

test "with skewed clocks, a filing gets the middle time" {
  for register in run(Scenario { ..steady([10]), clock_offsets: [40, 0, 7, 7] })
      .honest_registers() {
    expect pages_in(register) == [[(18, 1)]]
  }
}

test "of an even number of stamps, the earlier of the middle two is the median" with scenarios {
  command = "100 --servers 5 --delay 1 --lie honest"
  expected = """
    Servers  5, of which 4 make a quorum
    Clocks   S1 +28, S2 +21, S3 +23, S4 +16, S5 +28 ms
    Windows  500 ms long, closed 43 ms after they end
    Network  up to 1 ms of delay, 0% loss, seed 1
    Liar     none

    Window 0, 0 to 499 ms: agreed by S1 S2 S4 S5 in round 1, led by S1
      #  filing  sent  attempt  time  stamps [median]                acknowledged by
      1  F1       100        1   122  S4=117 [S2=122] S3=124 S1=129  S1 S2 S3 S4

    {clean_audit(has_subjects: false)}
    """
  with_tool(() => {
    expect run_command(command) == CommandResult { stdout: expected }
  })
}

test "a filing is stamped and entered for its own subject" {
  filings = [Filing { sent_at: 10, subject: "lot7" }, Filing { sent_at: 20 }]
  for register in run(Scenario { ..steady([]), filings }).honest_registers() {
    positions = register.decisions[0].statement.page.positions
    expect positions.map(signed => signed.statement.request.subject)
      == filings.map(filing => filing.subject)
  }
}

test "lost messages are sent again" {
  simulation = run(Scenario { ..steady([10, 20, 150]), loss: 40, seed: each(1..=10) })
  expect_clean_finish(simulation)
}

test "on a rough network, every filing is entered once, where its filer was told" (
  seed: Int,
  lie: Lie,
) {
  simulation = run(rough(seed, lie))
  expect_clean_finish(simulation)

  told = simulation.owners.filter_map(owner => owner.filer.final_place())
  expect told.size == 12
  for register in simulation.honest_registers() {
    expect places_in(register).flat_map(page => page)
      == told.sorted_by(place => (place.time, place.filing))
  }
}

test "rough networks reach second attempts, entries with no receipt and third rounds" {
  runs = List.filled_by(30, seed => run(rough(seed, :mixed)))
  votes = runs.flat_map(
    simulation => simulation.honest_registers()[0].decisions.map(decision => decision.statement)
  )
  expect votes.any(vote => vote.page.positions.any(signed => signed.statement.request.attempt > 1))
  expect runs.any(simulation => simulation.owners.any(owner => owner.filer.stage is :entered(_)))
  expect votes.any(vote => vote.round >= 3)
}
