// What distance does to a filing's place. See `lateness` for the grace that it needs.
import server/scenarios { CommandResult, run_command }
import ../filing { Filing }
import ../fixtures { far }
import ../liar { Lie }
import ../main { clean_audit, with_tool }
import ../owner { final_places }
import ../scenario { Scenario }
import ../simulation { run }
import ./runs { contested, pages_in, places_in, scattered, steady }

test "a far filer's stamps are later by its distance, whether or not it cheats" {
  filings = [
    Filing { sent_at: 10, subject: "a", cheat: each(none, :shop, :double) },
    Filing { sent_at: 20 },
  ]
  simulation = run(Scenario { ..steady([]), filings, distances: far([(1, 30)]) })
  expect pages_in(simulation.honest_registers()[0])[0] == [(21, 2), (41, 1)]
}

test "a far filer loses its place to a nearer one that was sent later" with scenarios {
  command = "100 120 --far 1:50 --delay 1 --lie honest"
  expected = """
    Servers  4, of which 3 make a quorum
    Clocks   S1 +28, S2 +21, S3 +23, S4 +16 ms
    Windows  500 ms long, closed 43 ms after they end
    Network  up to 1 ms of delay, 0% loss, seed 1
    Far      F1 +50 ms
    Liar     none

    Window 0, 0 to 499 ms: agreed by S1 S3 S4 in round 1, led by S1
      #  filing  sent  attempt  time  stamps [median]         acknowledged by
      1  F2       120        1   144  S2=142 [S3=144] S1=149  S1 S2 S3
      2  F1       100        1   174  S2=172 [S3=174] S1=179  S1 S2 S3

    {clean_audit(has_subjects: false)}
    """
  with_tool(() => {
    expect run_command(command) == CommandResult { stdout: expected }
  })
}

test "far filers are listed by filing number, and a cheat can be one" with scenarios {
  command = "100 130 110:a:shop --far 3:22,1:30,2:0 --delay 1 --lie honest"
  expected = """
    Servers  4, of which 3 make a quorum
    Clocks   S1 +28, S2 +21, S3 +23, S4 +16 ms
    Windows  500 ms long, closed 43 ms after they end
    Network  up to 1 ms of delay, 0% loss, seed 1
    Far      F1 +30, F2 +0, F3 +22 ms
    Liar     none
    Cheats   F3 shop

    Window 0, 0 to 499 ms: agreed by S1 S3 S4 in round 1, led by S1
      #  filing  sent  attempt  time  stamps [median]         acknowledged by
      1  F1       100        1   154  S2=152 [S3=154] S1=159  S1 S2 S3
      2  F2       130        1   154  S2=152 [S3=154] S1=159  S1 S2 S3
      3  F3       110        1   154  S4=149 [S2=154] S3=156  S1 S2 S3

    Awards
      a: F3 at 154, unopposed

    {clean_audit(has_subjects: true)}
    """
  with_tool(() => {
    expect run_command(command) == CommandResult { stdout: expected }
  })
}

test "far filers on a rough network have fair times and keep their places, if they get in" (
  seed: Int,
  lie: Lie,
) {
  simulation = run(Scenario { ..scattered(contested(seed, lie), 80), patience: 1500 })
  expect simulation.broken_rules().is_empty()
  for register in simulation.honest_registers() {
    pages = places_in(register)
    for place in simulation.owners.flat_map(owner => final_places(owner)) {
      page = pages.get(simulation.scenario.charter.window_of(place.time)) else continue
      expect page.has(place)
    }
  }
}
