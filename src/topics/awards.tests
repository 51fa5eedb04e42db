// Who gets each subject, and when a win is called clear, presumed or disputable.
import server/scenarios { CommandResult, run_command }
import ../award { Award, Verdict, Win }
import ../charter { Charter }
import ../distance { Distance }
import ../filing { Cheat, Filing }
import ../liar { Lie }
import ../main { with_tool }
import ../network { Percent }
import ../position { Entry, Stamp, Subject }
import ../queue { Queue }
import ../scenario { Scenario }
import ../simulation { run, run_with_wild_liar }
import ./runs { contested, expect_clean_finish, rng_for, scattered }

test "--awards prints only who gets each subject" with scenarios {
  filings = "100:b 141:b 240:a 200:a 900:a 300:mark-2 310 400:9 400:9"
  expected = """
    Awards
      9: F8 at 424, disputable, against F9
      a: F4 at 224, disputable, against F3 F5
      b: F1 at 124, clear, against F2
      mark-2: F6 at 324, unopposed

    """
  with_tool(() => {
    command = "{filings} --delay 1 --lie honest"
    expect run_command("{command} --awards") == CommandResult { stdout: expected }
    expect run_command(command).stdout.contains("\n\n{expected}\nAudit\n")
    expect run_command("100 --awards") == CommandResult { stdout: "Awards\n" }
  })
}

// F1 was sent first, but some of its requests are lost.
test "a later filing that wins on a lossy network is presumed, and not clear" with scenarios {
  with_tool(() => {
    expect run_command("100:a 110:a --loss 20 --seed 59 --awards")
      == CommandResult { stdout: "Awards\n  a: F2 at 136, presumed, against F1\n" }
  })
}

test "any loss makes a clear win presumed, and changes no other verdict" with scenarios {
  command = "100:a 300:a 100:b 110:b 200:c --loss 1 --delay 1 --lie honest"
  expected = """
    Awards
      a: F1 at 124, presumed, against F2
      b: F3 at 124, disputable, against F4
      c: F5 at 224, unopposed

    """
  with_tool(() => {
    expect run_command("{command} --awards") == CommandResult { stdout: expected }
    expect run_command(command).stdout.contains("\n\n{expected}\nAudit\n")
  })
}

test "a win that's owed to a rival's distance is disputable" with scenarios {
  command = "100:a 120:a 100:b 141:b --far 1:100,4:100 --delay 1 --lie honest --awards"
  expected = "Awards\n  a: F2 at 144, disputable, against F1\n  b: F3 at 124, clear, against F4\n"
  with_tool(() => {
    expect run_command(command) == CommandResult { stdout: expected }
  })
}

test "far cheats are judged with their distances, from every --far" with scenarios {
  command = "100:a:double 100:b:shop 161:a 148:b --far=1:20 --far 2:10 --delay 1 --lie honest"
  expected = "Awards\n  a: F1 at 144, clear, against F3\n  b: F2 at 132, disputable, against F4\n"
  with_tool(() => {
    expect run_command("{command} --awards") == CommandResult { stdout: expected }
  })
}

test "a run that gives up awards only the subjects that were entered" with scenarios {
  with_tool(() => {
    outcome = run_command("100:a 900:a 900:b --delay 1 --lie honest --patience 0 --awards")
    expect outcome.exit_code == 1 and outcome.stderr.contains("gave up")
    expect outcome.stdout == "Awards\n  a: F1 at 124, disputable, against F2\n  b: not awarded\n"
  })
}

// The spare grace covers the distance each way, and sending lost messages again.
table Race | max_distance: Distance | max_loss: Percent | spare_grace: Int {
  close    | 0                      | 0                 | 0
  far      | 15                     | 0                 | 30
  lossy    | 15                     | 40                | 130
}

// Six pairs of rivals, nearly half of whom cheat. Each pair is sent about as far apart as the
// clocks can hide, and the clocks are at the two ends of the skew, which is the worst case.
fn race(kind: Race, seed: Int, lie: Lie) -> Scenario {
  var rng = rng_for(:race, seed)
  (servers, skew, max_delay) = (rng.between(4, 7), rng.below(6), rng.between(1, 4))
  scenario = Scenario {
    charter: Charter { servers, window_length: rng.between(50, 150) },
    filings: List.filled_by(12, i => Filing {
      sent_at: 45 * (i / 2) + rng.below(2 * (skew + max_delay)),
      subject: Subject.of("{i / 2}"),
      cheat: Cheat.all.get(rng.below(7)),
    }),
    clock_offsets: List.filled_by(servers, _ => skew * rng.below(2)),
    skew,
    grace: rng.below(20) + kind.spare_grace,
    max_delay,
    loss: rng.between(0, kind.max_loss),
    patience: 120_000,
    liar: rng.between(1, servers),
    lie,
    seed,
  }

  scattered(scenario, kind.max_distance)
}

// The slower a test is, the fewer inputs it's given. So one that covers several kinds of run makes
// each input go further with this.
fn seed_for_each_lie(seed: Int) -> List<(Int, Lie)> {
  var rng = rng_for(:seeds, seed)
  Lie.all.map(lie => (rng.below(Int.max_value()), lie))
}

// Each win over a rival, and whether the winner was really sent before them all.
fn contests(scenario: Scenario, is_liar_wild: Bool = false) -> List<(Verdict, Bool)> {
  simulation = if is_liar_wild { run_with_wild_liar(scenario) } else { run(scenario) }
  expect_clean_finish(simulation)
  awards = scenario.awards(Queue.of(simulation.honest_registers()[0].entries()))
  awards.filter_map(award => award.win).map(win => {
    sent_at = scenario.filings[win.winner.request.filing - 1].sent_at
    (win.verdict, win.rivals.all(rival => sent_at < scenario.filings[rival - 1].sent_at))
  })
}

test "a clear winner was really sent before every rival" (seed: Int) {
  for (race_seed, lie) in seed_for_each_lie(seed) {
    wild_lie = if lie is :honest { Lie.favor } else { lie }
    for kind in Race.all {
      expect not contests(race(kind, race_seed, lie)).has((:clear, false))
      expect not contests(race(kind, race_seed, wild_lie), is_liar_wild: true).has((:clear, false))
    }
  }
}

// This is what `clear_winner_was_sent_first` assumes of the simulator.
test "honest stamps trail the distance, at first by at most skew and delay if nothing is lost" (
  seed: Int,
  lie: Lie,
) {
  scenario = race(each(:far, :lossy), seed, lie)
  simulation = run(scenario)
  for decision in simulation.honest_registers()[0].decisions {
    for stamp in decision.statement.page.positions.flat_map(signed => signed.statement.stamps) {
      if not simulation.is_honest(stamp.signer) { continue }
      Stamp { request, time } = stamp.statement
      sent_at = scenario.filings[request.filing - 1].sent_at
      lag = time - sent_at - scenario.distances.of_filer(request.filing)
      expect lag > 0
      if scenario.loss == 0 and request.attempt == 1 {
        expect lag <= scenario.skew + scenario.max_delay
      }
    }
  }
}

// The next two tests show that the races are close enough to catch a wrong verdict.
fn contests_with_favor(kind: Race) -> Set<(Verdict, Bool)> {
  Set.of(List.filled_by(40, seed => contests(race(kind, seed, :favor))).flat_map(each => each))
}

test "races with no loss have clear wins, and disputable ones by a filing that wasn't sent first" {
  expect contests_with_favor(each(:close, :far))
    == Set.of([(:clear, true), (:disputable, true), (:disputable, false)])
}

test "lossy races have presumed wins by a filing that wasn't sent first" {
  outcomes = contests_with_favor(:lossy)
  expect outcomes.has((:presumed, true)) and outcomes.has((:presumed, false))
}

// A slow model of the rule for awards that README.md gives.
fn model_win(scenario: Scenario, register: [Entry], subject: Subject) -> Win? {
  winner = try register.first_where(entry => entry.request.subject == subject)
  var rivals = List<Int>(), verdict = Verdict.clear
  for index, filing in scenario.filings {
    if filing.subject != subject or index + 1 == winner.request.filing { continue }
    rivals.push(index + 1)
    counting = register.first_where(entry => entry.request.filing == index + 1)
    lead = counting.map(entry => entry.time - winner.time) else 0
    head_start =
      scenario.distances.of_filer(index + 1) - scenario.distances.of_filer(winner.request.filing)
    if counting?.request.attempt != 1
        or min(lead, lead - head_start) < scenario.skew + scenario.max_delay {
      verdict = :disputable
    }
  }

  if verdict is :clear and scenario.loss > 0 { verdict = :presumed }
  Win { winner, verdict: if rivals.is_empty() { :unopposed } else { verdict }, rivals }
}

// This is for each honest server, both at the end and in a run that's cut short.
fn expect_final_awards_by_model(scenario: Scenario) {
  at_end = run(scenario).honest_registers()
  final = Queue.of(at_end[0].entries())
  patience = rng_for(:cut_short, scenario.seed).below(400)
  for register in at_end + run(Scenario { ..scenario, patience }).honest_registers() {
    for Award { subject, win } in scenario.awards(Queue.of(register.entries())) {
      expect win == model_win(scenario, register.entries(), subject)
      expect win is none or win?.winner == final.winners.get(subject)
    }
  }
}

test "awards follow the model, and never change" (seed: Int) {
  for (run_seed, lie) in seed_for_each_lie(seed) {
    expect_final_awards_by_model(contested(run_seed, lie))
    expect_final_awards_by_model(race(:far, run_seed, lie))
    expect_final_awards_by_model(race(:lossy, run_seed, lie))
  }
}
