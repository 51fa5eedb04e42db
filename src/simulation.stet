// Runs the servers and filers on the simulated network, until every filing is settled.
import random
import ./audit { Auditor, Rule }
import ./cheats/shop { Alarm }
import ./liar { Liar }
import ./message { Envelope, Outbox }
import ./network { Network }
import ./owner { Owner }
import ./register { Register }
import ./scenario { Scenario }
import ./server { Server }
import ./signing { Party, issue_key }

const swap_repeats_played = 1000

// Which of the seed's random streams each draws from. The options use stream 0.
const network_stream = 1
const liar_stream = 2

pub type Simulation {
  pub readonly scenario: Scenario,
  pub readonly network: Network,
  servers: List<Server>,
  pub readonly liar: Liar,
  pub readonly owners: List<Owner>,
  auditor: Auditor,
  last_unsettled: Int,  // the highest number of a filing that isn't settled, or 0 if they all are
}

pub fn run(scenario: Scenario) -> Simulation {
  var simulation = Simulation(scenario)
  simulation.play()
  simulation
}

fn Simulation.play(edit self) {
  deadline = (@scenario.filings.map(filing => filing.sent_at).max() else 0) + @scenario.patience
  while not @is_finished() and @network.next_event(deadline) is some(event) {
    match event {
      :delivery(envelope) => @deliver(envelope)
      :server_heartbeat => {
        @beat_servers()
        @network.schedule_heartbeat(event, @servers_idle_until())
      }
      :filing_begins(filing) => @begin_filing(filing)
      :filer_heartbeat(filing) => @beat_filer(filing)
      :filer_alarm(filing) => @ring_alarm(filing)
    }
  }
}

fn Simulation.new(scenario: Scenario) -> Simulation {
  charter = scenario.charter
  network_rng = random.stream(scenario.seed, network_stream)
  var network = Network(scenario.max_delay, scenario.loss, scenario.distances, network_rng)
  var servers = List<Server>(), owners = List<Owner>()
  for number in 1..=charter.servers {
    servers.push(Server(issue_key(:server(number)), charter, scenario.grace))
  }

  network.schedule(0, :server_heartbeat)
  for index, filing in scenario.filings {
    distance = scenario.distances.of_filer(index + 1)
    owners.push(Owner(issue_key(:filer(index + 1)), charter, filing, scenario.max_delay, distance))
    network.schedule(filing.sent_at, :filing_begins(index + 1))
  }

  cheats = scenario.cheats()
  favored = Set.of(cheats.keys())
  liar_rng = random.stream(scenario.seed, liar_stream)
  liar = Liar(issue_key(:server(scenario.liar)), scenario.lie, favored, liar_rng)
  doubles = Set.of(cheats.keys().filter(filing => cheats[filing] is :double))
  Simulation {
    scenario,
    network,
    servers,
    liar,
    owners,
    auditor: Auditor(charter, doubles),
    last_unsettled: scenario.filings.size,
  }
}

pub fn Simulation.is_finished(self) -> Bool { @last_unsettled == 0 }

pub fn Simulation.unsettled_filings(self) -> List<Int> {
  List.filled_by(@last_unsettled, index => index + 1).filter(filing => not @is_settled(filing))
}

// Its filer knows its place, and every honest register has it. A receipt alone isn't enough.
fn Simulation.is_settled(self, filing: Int) -> Bool {
  owner = @owners[filing - 1]
  owner.is_done() and @honest_servers_have(owner.windows_needed())
}

// A filing that's settled stays so, and needn't be looked at again.
fn Simulation.pass_settled_filings(edit self) {
  while @last_unsettled > 0 and @is_settled(@last_unsettled) { @last_unsettled -= 1 }
}

fn Simulation.honest_servers_have(self, windows: Int) -> Bool {
  every i in 0..@servers.size {
    not @is_honest(:server(i + 1)) or @servers[i].register.decisions.size >= windows
  }
}

pub fn Simulation.is_honest(self, party: Party) -> Bool {
  party != :server(@scenario.liar) or @scenario.lie is :honest
}

pub fn Simulation.honest_registers(self) -> List<Register> {
  var registers = List<Register>()
  for i, server in @servers {
    if @is_honest(:server(i + 1)) { registers.push(server.register) }
  }

  registers
}

pub fn Simulation.broken_rules(self) -> List<Rule> { @auditor.broken_rules(@honest_registers()) }

fn Simulation.clock(self, server: Int) -> Int { @network.now + @scenario.clock_offsets[server - 1] }

fn Simulation.deliver(edit self, envelope: Envelope) {
  var outbox = Outbox {}
  match envelope.to {
    :server(number) =>
      @servers[number - 1].on_message(envelope.message, @clock(number), edit outbox)
    :filer(filing) => {
      edit owner = @owners[filing - 1]
      if owner.is_done() { return }
      alarm = owner.on_message(envelope.message, edit outbox)
      @set_alarm(filing, alarm)
    }
  }

  @post(envelope.to, outbox)
  @pass_settled_filings()  // Only a message can make a place final, or add to a register.
}

// A silent liar gets no heartbeats. It can't ask for a decision that it missed, so it would work on
// that window for the rest of the run, with nobody to hear.
fn Simulation.is_silent(self, server: Int) -> Bool {
  server == @scenario.liar and @scenario.lie is :silent
}

fn Simulation.beat_servers(edit self) {
  for number in 1..=@servers.size {
    if @is_silent(number) { continue }
    var outbox = Outbox {}
    @servers[number - 1].on_heartbeat(@clock(number), edit outbox)
    @post(:server(number), outbox)
  }
}

// This is in true time. It's never past the next event, which might end the idleness.
fn Simulation.servers_idle_until(self) -> Int {
  var earliest = @network.next_event_time() else Int.max_value()
  for i, server in @servers {
    if @is_silent(i + 1) { continue }
    earliest = min(earliest, server.idle_until(@clock(i + 1)) - @scenario.clock_offsets[i])
  }

  earliest
}

fn Simulation.begin_filing(edit self, filing: Int) {
  alarm = @owners[filing - 1].begin()
  @set_alarm(filing, alarm)
  @beat_filer(filing)
}

fn Simulation.beat_filer(edit self, filing: Int) {
  if @owners[filing - 1].is_done() { return }
  var outbox = Outbox {}
  @owners[filing - 1].on_heartbeat(edit outbox)
  @post(:filer(filing), outbox)
  @network.schedule_heartbeat(:filer_heartbeat(filing), @filer_idle_until(filing))
}

fn Simulation.set_alarm(edit self, filing: Int, alarm: Alarm?) {
  if alarm is some(wanted) {
    @network.schedule(@network.now + wanted.after, :filer_alarm(filing))
  }
}

fn Simulation.ring_alarm(edit self, filing: Int) {
  var outbox = Outbox {}
  @owners[filing - 1].on_alarm(edit outbox)
  @post(:filer(filing), outbox)
}

// A swapped position gets no answer until its window has closed, which may be years away. So only
// the last of its repeats to arrive before then are played, which is all of them in an ordinary
// run.
fn Simulation.filer_idle_until(self, filing: Int) -> Int {
  position = @owners[filing - 1].swapped_position() else return @network.now
  charter = @scenario.charter
  end = (charter.window_of(position.time) + 1) * charter.window_length
  first_close = end + @scenario.grace - (@scenario.clock_offsets.max() else 0)
  first_played_arrival = first_close - swap_repeats_played * @network.heartbeat_period()
  first_played_arrival - @scenario.distances.of_filer(filing)
}

fn Simulation.post(edit self, from: Party, take outbox: Outbox) {
  // The audit takes everyone's word as honest, except the liar's.
  claim before Auditor.overhear(_, _, is_trusted) {
    is_trusted == (from != :server(old @scenario.liar) or old @scenario.lie is :honest)
  }

  is_honest = @is_honest(from)
  if not is_honest { @liar.tamper(edit outbox) }
  for envelope in take outbox.envelopes {
    @auditor.overhear(envelope.message, is_honest)
    @network.send(from, envelope)
  }
}
