import ./fixtures { four }

// Every message takes exactly 1 ms, so a filing's time can be worked out by hand.
fn steady(sent_at: [Int]) -> Scenario {
  Scenario {
    charter: four,
    sent_at: copy sent_at,
    clock_offsets: [0, 0, 0, 0],
    grace: 50,
    max_delay: 1,
    loss: 0,
    patience: 60_000,
    seed: 1,
  }
}

// Each window's (time, filing) pairs.
fn Server.pages(self) -> List<List<(Int, Int)>> {
  @register.places().map(page => page.map(place => (place.time, place.filing)))
}

test "filings go in the window of their time, and ties go by filing number" {
  for server in run(steady([99, 10, 98, 10, 350])).servers {
    expect server.pages() == [[(11, 2), (11, 4), (99, 3)], [(100, 1)], [], [(351, 5)]]
  }
}

test "with skewed clocks, a filing gets the middle time" {
  for server in run(Scenario { ..steady([10]), clock_offsets: [40, 0, 7, 7] }).servers {
    expect server.pages() == [[(18, 1)]]
  }
}

test "lost messages are sent again" {
  simulation = run(Scenario { ..steady([10, 20, 150]), loss: 40, seed: each(1..=10) })
  expect simulation.is_finished()
  expect simulation.broken_rules().is_empty()
}

test "a network that loses everything runs out the patience" {
  simulation = run(Scenario { ..steady([10]), loss: 100, patience: 500 })
  expect not simulation.is_finished() and simulation.network.now == 510
}
