// Describes a finished run: the register, the evidence for each position, the awards and the audit.
import unicode
import ./audit { Rule }
import ./award { Award, Win }
import ./ballot { Vote }
import ./position { Entry, Position, Request, median_index }
import ./queue { Queue }
import ./register { Register }
import ./signing { Cosigned, Party, Signed }
import ./simulation { Simulation }

pub fn describe(run: Simulation, broken_rules: [Rule]) -> Text {
  register = longest_register(run)
  queue = Queue.of(register.entries())
  awards = run.scenario.awards(queue)
  awarded = if awards.is_empty() { "" } else { "{award_list(awards)}\n" }
  "{setup(run)}\n{windows(run, register, queue)}{awarded}{audit_report(run, broken_rules)}"
}

pub fn describe_awards(run: Simulation) -> Text {
  award_list(run.scenario.awards(Queue.of(longest_register(run).entries())))
}

// The honest register that has got furthest is the one shown. The audit compares the others with
// it.
fn longest_register(run: Simulation) -> Register {
  run.honest_registers().max_by(each => each.decisions.size) else panic("no server is honest")
}

fn setup(run: Simulation) -> Text {
  scenario = run.scenario
  charter = scenario.charter
  clocks = List.filled_by(charter.servers, i => "S{i + 1} +{scenario.clock_offsets[i]}")
  lies = run.liar.lies_told.with_noun("message", "messages")
  liar = if scenario.lie is :honest {
    "none"
  } else {
    "S{scenario.liar} {scenario.lie.text} ({lies} changed or withheld)"
  }

  distances = scenario.distances.by_filing
  far = distances.keys().sorted().map(filing => "{name(:filer(filing))} +{distances[filing]}")
  cheats = scenario.cheats().map((filing, cheat) => "{name(:filer(filing))} {cheat.name}")
  "Servers  {charter.servers}, of which {charter.quorum()} make a quorum\n"
    + "Clocks   {clocks.join(", ")} ms\n"
    + "Windows  {charter.window_length} ms long, closed {scenario.grace} ms after they end\n"
    + "Network  up to {scenario.max_delay} ms of delay, {scenario.loss}% loss, seed {scenario.seed}\n"
    + (if far.is_empty() { "" } else { "Far      {far.join(", ")} ms\n" })
    + "Liar     {liar}\n"
    + if cheats.is_empty() { "" } else { "Cheats   {cheats.join(", ")}\n" }
}

fn windows(run: Simulation, register: Register, queue: Queue) -> Text {
  var text = ""
  for decision in register.decisions {
    text.add(window_heading(run, decision))
    positions = decision.statement.page.positions
    text.add(if positions.is_empty() { "  no filings\n" } else { entries(run, positions, queue) })
    text.add("\n")
  }

  text
}

fn window_heading(run: Simulation, decision: Cosigned<Vote>) -> Text {
  charter = run.scenario.charter
  Vote { window, round, .. } = decision.statement
  start = window * charter.window_length
  "Window {window}, {start} to {start + charter.window_length - 1} ms: agreed by "
    + "{names(decision.signers)} in round {round}, led by {name(charter.leader(window, round))}\n"
}

fn entries(run: Simulation, positions: [Signed<Position>], queue: Queue) -> Text {
  var rows: List<List<Text>> = [
    ["#", "filing", "sent", "attempt", "time", "stamps [median]", "acknowledged by"],
  ]
  for signed in positions {
    entry = Entry.of(signed.statement)
    Request { filing, attempt, .. } = entry.request
    rows.push([
      if queue.number_of(entry) is some(number) { "{number}" } else { "-" },
      name(:filer(filing)),
      "{run.scenario.filings[filing - 1].sent_at}",
      "{attempt}",
      "{signed.statement.time}",
      stamps(signed.statement),
      if run.owners[filing - 1].receipt_for(entry) is some(receipt) {
        names(receipt.signers)
      } else {
        "no receipt"
      },
    ])
  }

  table = unicode.format_table(rows, [:right, :left, :right, :right, :right])
  table.lines().map(line => "  {line}\n").join("")
}

fn stamps(position: Position) -> Text {
  var cells = position.stamps.map(stamp => "{name(stamp.signer)}={stamp.statement.time}")
  middle = median_index(cells.size)
  cells[middle] = "[{cells[middle]}]"
  cells.join(" ")
}

fn award_list(awards: [Award]) -> Text {
  var text = "Awards\n"
  for Award { subject, win } in awards {
    text.add("  {subject}: {win.map(each => win_summary(each)) else "not awarded"}\n")
  }

  text
}

fn win_summary(win: Win) -> Text {
  summary = "{name(:filer(win.winner.request.filing))} at {win.winner.time}, {win.verdict.name}"
  if win.rivals.is_empty() { return summary }
  "{summary}, against {names(win.rivals.map(filing => Party.filer(filing)))}"
}

fn audit_report(run: Simulation, broken_rules: [Rule]) -> Text {
  var text = "Audit\n"
  has_subjects = run.scenario.filings.any(filing => filing.subject is not none)
  for rule in Rule.all {
    if rule is :first_wins and not has_subjects { continue }
    text.add(audit_line(rule.text, not broken_rules.has(rule)))
  }

  text + audit_line("Every filing was settled before the run ended", run.is_finished())
}

fn audit_line(rule: Str, holds: Bool) -> Text { "  {if holds { "yes" } else { "NO " }}  {rule}\n" }

fn names(parties: [Party]) -> Text {
  parties.sorted_by(party => party.number()).map(party => name(party)).join(" ")
}

fn name(party: Party) -> Text {
  match party {
    :server(number) => "S{number}"
    :filer(filing) => "F{filing}"
  }
}
