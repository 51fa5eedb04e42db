// What the lying server can and can't do to a filing's place.
import server/scenarios { CommandResult, run_command }
import ../liar { Lie }
import ../main { clean_audit, with_tool }
import ../scenario { Scenario }
import ../simulation { run }
import ./runs { pages_in, places_in, steady }

test "no lie moves a filing, when the honest clocks agree" {
  lie = each(Lie.all)
  simulation = run(Scenario { ..steady([20, 10, 10]), lie, liar: each(1..=4) })
  expect (simulation.liar.lies_told > 0) == (lie is not :honest)
  for register in simulation.honest_registers() {
    expect places_in(register)[0].map(place => (place.time, place.filing))
      == [(11, 2), (11, 3), (21, 1)]
  }
}

test "a false stamp can move a filing as far as an honest clock, and no further" {
  (lie, time) = each((Lie.backdate, 11), (Lie.postdate, 51))
  simulation = run(Scenario { ..steady([10]), clock_offsets: [20, 0, 40, 20], lie })
  expect pages_in(simulation.honest_registers()[0]) == [[(time, 1)]]
}

test "a late stamp moves no filing across a window's end" with scenarios {
  command = "99 98 98 310 --lie postdate --skew 0 --delay 1 --window 100"
  expected = """
    Servers  4, of which 3 make a quorum
    Clocks   S1 +0, S2 +0, S3 +0, S4 +0 ms
    Windows  100 ms long, closed 3 ms after they end
    Network  up to 1 ms of delay, 0% loss, seed 1
    Liar     S1 stamps filings a minute late (4 messages changed or withheld)

    Window 0, 0 to 99 ms: agreed by S2 S3 S4 in round 1, led by S1
      #  filing  sent  attempt  time  stamps [median]         acknowledged by
      1  F2        98        1    99  S2=99 [S3=99] S1=60099  S1 S2 S3
      2  F3        98        1    99  S2=99 [S3=99] S1=60099  S1 S2 S3

    Window 1, 100 to 199 ms: agreed by S2 S3 S4 in round 1, led by S2
      #  filing  sent  attempt  time  stamps [median]           acknowledged by
      3  F1        99        1   100  S2=100 [S3=100] S1=60100  S1 S2 S3

    Window 2, 200 to 299 ms: agreed by S1 S2 S4 in round 1, led by S3
      no filings

    Window 3, 300 to 399 ms: agreed by S1 S2 S3 in round 1, led by S4
      #  filing  sent  attempt  time  stamps [median]           acknowledged by
      4  F4       310        1   311  S2=311 [S3=311] S1=60311  S1 S2 S3

    {clean_audit(has_subjects: false)}
    """
  with_tool(() => {
    expect run_command(command) == CommandResult { stdout: expected }
  })
}

test "a leader that tampers with the queue is replaced" {
  simulation = run(Scenario { ..steady([10, 20]), lie: each(:censor, :reorder, :silent) })
  for register in simulation.honest_registers() {
    expect register.decisions[0].statement.round == 2
  }
}

test "a leader that reverses the queue is shown to have lost its round" with scenarios {
  command = "20 10 --lie reorder --delay 1"
  expected = """
    Servers  4, of which 3 make a quorum
    Clocks   S1 +28, S2 +21, S3 +23, S4 +16 ms
    Windows  500 ms long, closed 43 ms after they end
    Network  up to 1 ms of delay, 0% loss, seed 1
    Liar     S1 turns each window's queue back to front (36 messages changed or withheld)

    Window 0, 0 to 499 ms: agreed by S2 S3 S4 in round 2, led by S2
      #  filing  sent  attempt  time  stamps [median]      acknowledged by
      1  F2        10        1    34  S2=32 [S3=34] S1=39  S1 S2 S3
      2  F1        20        1    44  S2=42 [S3=44] S1=49  S1 S2 S3

    {clean_audit(has_subjects: false)}
    """
  with_tool(() => {
    expect run_command(command) == CommandResult { stdout: expected }
  })
}

// People repeat a run by its seed, so this fails if the list that `mixed` picks from is changed.
test "a seed fixes which tricks the mixed liar picks" {
  expect run(Scenario { ..steady([10, 20, 150, 400]), lie: :mixed }).liar.lies_told == 25
}
