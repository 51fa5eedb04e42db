// The simulator's own workings. What a run should come to is tested in topics/.
import random { Rng }
import ./ballot { Phase, Proposal, Report, Vote }
import ./charter { Charter }
import ./filing { Filing }
import ./fixtures { far, filer_key, four, server_key, votes_by }
import ./liar { Lie }
import ./message { Message }
import ./page { Page }
import ./position { Place, Position, Request, Stamp }
import ./signing { SigningKey }
import ./topics/runs { expect_clean_finish, rng_for, rough, steady }

test "a network that loses everything runs out the patience" {
  simulation = run(Scenario { ..steady([10]), loss: 100, patience: 500 })
  expect not simulation.is_finished() and simulation.network.now == 510
}

test "a far filer asks again as often as any other" {
  var simulation = Simulation(Scenario { ..steady([10]), distances: far([(1, 1000)]) })
  var beats = List<Int>()
  while simulation.network.next_event(deadline: 20) is some(event) {
    if event is :filing_begins(filing) | :filer_heartbeat(filing) {
      beats.push(simulation.network.now)
      simulation.beat_filer(filing)
    }
  }

  expect beats == [10, 13, 16, 19]
}

// A run that plays out its waits would take hours.
test "waiting takes no work, however long the windows and the grace are" (seed: Int, lie: Lie) {
  base = rough(seed, lie)
  var rng = rng_for(:long_waits, seed)
  window_length = rng.between(1, 1_000_000_000_000)
  simulation = run(Scenario {
    ..base,
    charter: Charter { ..base.charter, window_length },
    filings: base.filings.map(_ => Filing { sent_at: rng.below(3 * window_length) }),
    grace: rng.between(1000, 1000 + 3 * window_length),
    patience: base.patience + 10 * window_length,
  })

  expect_clean_finish(simulation)
}

// A slow model of `play`, which skips nothing.
fn Simulation.play_every_heartbeat(edit self) {
  while not @is_finished() and @network.next_event(deadline: 1_000_000) is some(event) {
    match event {
      :delivery(envelope) => @deliver(envelope)
      :server_heartbeat => {
        @beat_servers()
        @network.schedule_heartbeat(event)
      }
      :filing_begins(filing) => @begin_filing(filing)
      :filer_heartbeat(filing) => @beat_filer(filing)
      :filer_alarm(filing) => @ring_alarm(filing)
    }
  }
}

test "skipping idle heartbeats changes nothing in a run" (seed: Int, lie: Lie) {
  base = rough(seed, lie)
  scenario = Scenario {
    ..base,
    charter: Charter { ..base.charter, window_length: 10 * base.charter.window_length },
    filings: base.filings[..4].map(filing => Filing { sent_at: 10 * filing.sent_at }),
    clock_offsets: base.clock_offsets.map(offset => 5 * offset),
    skew: 5 * base.skew,
    grace: 5 * base.grace,
  }

  simulation = run(scenario)
  var model = Simulation(scenario)
  model.play_every_heartbeat()
  expect simulation.is_finished() and simulation.network.now == model.network.now
  expect simulation.honest_registers().map(register => register.decisions)
    == model.honest_registers().map(register => register.decisions)
}

// Swaps in a server whose first page has filing 1 at these times. It takes a quorum's keys to do
// that.
fn Simulation.forge_page(edit self, server: Int, times: [Int]) {
  request = Request { filing: 1, attempt: 1 }
  page =
    Page.of(times.map(time => filer_key(1).sign(Position { request, time, stamps: Frozen.of([]) })))
  votes = votes_by([2, 3, 4], Vote { phase: :commit, window: 0, round: 1, page })
  @servers[server - 1] = Server(server_key(server), four, @scenario.grace)
  @deliver(Envelope { to: :server(server), message: :decision(votes) })
}

test "the audit reads each honest server's register, and not the liar's" {
  (server, liar, lie) = (each(1..=4), each(1..=4), each(Lie.honest, Lie.silent))
  var simulation = run(Scenario { ..steady([10]), liar, lie })
  simulation.forge_page(server, [])
  if server == liar and lie is :silent {
    expect simulation.broken_rules().is_empty()
  } else {
    expect simulation.broken_rules() == [:not_left_out, :same_pages]
  }
}

test "the liar's stamp doesn't make a time fair" {
  (lie, time) = each((Lie.backdate, 10), (Lie.postdate, 12))
  var simulation = run(Scenario { ..steady([10]), liar: each(1..=4), lie })
  for server in 1..=4 { simulation.forge_page(server, [time]) }
  expect simulation.broken_rules() == [:fair_time, :not_moved, :not_left_out]
}

test "the audit counts the acknowledgments that are sent, and not those that the liar withholds" {
  var simulation = run(Scenario { ..steady([10]), lie: :silent })
  place = Place { time: 20, filing: 2 }
  for server in 1..=4 {
    expect simulation.broken_rules().is_empty()
    var outbox = Outbox {}
    outbox.send(:filer(1), :acknowledgment(server_key(server).sign(place)))
    simulation.post(:server(server), outbox)
  }

  expect simulation.broken_rules() == [:not_left_out]
}

// The rest is for the tests in topics/, which can't reach inside a simulation.

// Small numbers collide with the run's own windows, rounds and times.
fn wild_number(edit rng: Rng, limit: Int) -> Int {
  [Int.min_value(), -1, Int.max_value()].get(rng.below(12)) else rng.below(limit)
}

// Anything that a server can sign without having heard from another.
fn wild_message(key: SigningKey, filings: [Filing], edit rng: Rng) -> Message {
  (window, round) = (wild_number(edit rng, 6), wild_number(edit rng, 5))
  filing = rng.between(1, 12)
  request = Request { filing, attempt: rng.between(1, 2), subject: filings[filing - 1].subject }
  time = wild_number(edit rng, 400)
  stamp = key.sign(Stamp { request, time })
  report = key.sign(Report { window, round, locked: Page.of([]), prepared: none })
  phase = [:prepare, Phase.commit][rng.below(2)]
  vote = Vote { phase, window, round, page: Page.of([]) }
  messages: List<Message> = [
    :request(key.sign(request)),
    :stamp(stamp),
    :lock(key.sign(Position.of(request, [stamp, stamp, stamp]))),
    :acknowledgment(key.sign(Place { time, filing: request.filing })),
    :report(report),
    :proposal(key.sign(Proposal { window, round, reports: [report, report, report] })),
    :vote(key.sign(vote)),
    :decision(votes_by([key.owner.number()], vote)),
  ]
  messages[rng.below(messages.size)]
}

// The liar also sends 600 random messages. The scenario has to have 12 filings.
pub fn run_with_wild_liar(scenario: Scenario) -> Simulation {
  var simulation = Simulation(scenario), rng = rng_for(:wild_messages, scenario.seed)
  for _ in 0..600 {
    parties = [Party.server(rng.between(1, scenario.charter.servers)), :filer(rng.between(1, 12))]
    to = parties[rng.below(2)]
    message = wild_message(server_key(scenario.liar), scenario.filings, edit rng)
    simulation.network.schedule(rng.below(600), :delivery(Envelope { to, message }))
  }

  simulation.play()
  simulation
}

// A server that's asked again gives the same time.
pub fn stamp_again(edit simulation: Simulation, server: Int, request: Request) -> Int {
  var outbox = Outbox {}
  asking = Message.request(filer_key(request.filing).sign(request))
  simulation.servers[server - 1].on_message(asking, simulation.clock(server), edit outbox)
  :stamp(stamp) = outbox.envelopes[0].message else panic("it sent no stamp")
  stamp.statement.time
}
