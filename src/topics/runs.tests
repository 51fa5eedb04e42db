// What the tests of whole runs share: the scenarios that they play, and what they look for.
import random { Rng }
import ../charter { Charter }
import ../distance { Distance, Distances }
import ../filing { Cheat, Filing }
import ../fixtures { four }
import ../liar { Lie }
import ../position { Place, Subject }
import ../register { Register }
import ../scenario { Scenario }
import ../simulation { Simulation }

// Each thing that's drawn from a seed has a stream of its own, so that none follows from another.
// Stream 0 is for the scenario itself, and the simulator has streams 1 and 2.
pub type Draw =
  | wild_messages
  | long_waits
  | rivals
  | cut_short
  | race
  | distances
  | tight_grace
  | seeds

pub fn rng_for(draw: Draw, seed: Int) -> Rng { random.stream(seed, 3 + Int(draw)) }

// Every message takes exactly 1 ms, so a filing's time can be worked out by hand.
pub fn steady(sent_at: [Int]) -> Scenario {
  Scenario {
    charter: four,
    filings: sent_at.map(time => Filing { sent_at: time }),
    clock_offsets: [0, 0, 0, 0],
    skew: 40,
    grace: 50,
    max_delay: 1,
    loss: 0,
    patience: 60_000,
    liar: 1,
    lie: :honest,
    seed: 1,
  }
}

// Short windows, and too little grace for the delays and clocks, so that filings come late.
pub fn rough(seed: Int, lie: Lie) -> Scenario {
  var rng = random.new(seed)
  servers = rng.between(4, 7)
  scenario = Scenario {
    charter: Charter { servers, window_length: rng.between(50, 150) },
    filings: List.filled_by(12, _ => Filing { sent_at: rng.below(300) }),
    clock_offsets: List.filled_by(servers, _ => rng.below(60)),
    skew: 59,
    grace: rng.between(20, 60),
    max_delay: rng.between(1, 20),
    loss: rng.below(55),
    patience: 60_000,
    liar: rng.between(1, servers),
    lie,
    seed,
  }

  // With this much loss and a silent liar, an unlucky filing can be late for minutes on end.
  if scenario.loss >= 45 { Scenario { ..scenario, patience: 1_000_000 } } else { scenario }
}

// A rough network with rivals, half of whom cheat. Some cheats file twice, so it gets twice as
// long.
pub fn contested(seed: Int, lie: Lie) -> Scenario {
  base = rough(seed, lie)
  var rng = rng_for(:rivals, seed)
  subjects: List<Subject> = ["a", "b", "c", "d", "e"]
  filings = base.filings.map(filing => {
    subject = subjects.get(rng.below(6)) else return filing
    Filing { ..filing, subject, cheat: Cheat.all.get(rng.below(6)) }
  })

  Scenario { ..base, filings, patience: 2 * base.patience }
}

// Places about half of the filers up to this far away.
pub fn scattered(scenario: Scenario, furthest: Distance) -> Scenario {
  var rng = rng_for(:distances, scenario.seed), distances = Distances {}
  for filing in 1..=scenario.filings.size {
    if rng.below(2) == 0 { distances.by_filing[filing] = rng.between(0, furthest) }
  }

  Scenario { ..scenario, distances }
}

// The places in each window, without their evidence.
pub fn places_in(register: Register) -> List<List<Place>> {
  register.decisions.map(votes => {
    votes.statement.page.positions.map(signed => signed.statement.place())
  })
}

// Each window's (time, filing) pairs.
pub fn pages_in(register: Register) -> List<List<(Int, Int)>> {
  places_in(register).map(page => page.map(place => (place.time, place.filing)))
}

pub fn expect_clean_finish(simulation: Simulation) {
  expect simulation.is_finished() and simulation.broken_rules().is_empty()
}
