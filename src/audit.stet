// Judges a run by what was really said on the network. It uses none of the servers' own checks, so
// that a mistake in one of those can't hide itself here.
import ./charter { Charter }
import ./message { Message }
import ./position { Entry, Place, Request, Subject }
import ./queue { Queue }
import ./register { Register }
import ./signing { Party }

pub table Rule | text: Str {
  fair_time    | "Every time lies between times that honest servers gave"
  not_moved    | "Every filing is where its filer asked"
  not_left_out | "Every filing that a quorum acknowledged is in its window"
  same_pages   | "Every honest server has the same page for each closed window"
  in_order     | "The register goes by time, and then by filing number"
  entered_once | "No filing is entered twice"
  first_wins   | "Every subject goes to its first filing"
}

// One server's register, as the entries in each window.
type Pages = List<List<Entry>>

pub type Auditor {
  charter: Charter,
  doubles: Set<Int>,  // the filings whose filers file twice
  honest_times: Map<Request, Set<Int>> = Map(),
  asked_for: Set<Entry> = Set(),
  acknowledged_by: Map<Place, Set<Party>> = Map(),
}

pub fn Auditor.new(charter: Charter, take doubles: Set<Int> = Set()) -> Auditor {
  Auditor { charter, doubles }
}

// Call this for every message that's sent, even one that's then lost.
pub fn Auditor.overhear(edit self, message: Message, is_honest: Bool) {
  match message {
    :stamp(stamp) if is_honest =>
      @honest_times.get_or_insert(stamp.statement.request, Set()).add(stamp.statement.time)
    :lock(position) if is_honest => @asked_for.add(Entry.of(position.statement))
    :acknowledgment(signed) =>
      @acknowledged_by.get_or_insert(signed.statement, Set()).add(signed.signer)
    else => {}
  }
}

pub fn Auditor.broken_rules(self, honest_registers: [Register]) -> List<Rule> {
  @broken_in(honest_registers.map(register => pages_of(register)))
}

fn pages_of(register: Register) -> Pages {
  register.decisions.map(votes => {
    votes.statement.page.positions.map(signed => Entry.of(signed.statement))
  })
}

fn Auditor.broken_in(self, registers: [Pages]) -> List<Rule> {
  longest = registers.max_by(pages => pages.size) else panic("no server is honest")
  Rule.all.filter(rule => registers.any(pages => not @holds(rule, pages, longest)))
}

fn Auditor.holds(self, rule: Rule, pages: Pages, longest: Pages) -> Bool {
  entries = pages.flat_map(page => page)
  match rule {
    :fair_time => entries.all(entry => @is_fair(entry))
    :not_moved => entries.all(entry => @asked_for.has(entry))
    :not_left_out => @has_all_acknowledged(pages)
    :same_pages => pages == longest[..pages.size]
    :in_order => entries.map(entry => (entry.time, entry.request.filing)).is_sorted()
    :entered_once => @is_entered_once(entries, Queue.of(entries))
    :first_wins => goes_to_first_filings(entries, Queue.of(entries))
  }
}

// A filing has one row with a number. Only a `double` may have one more, later and without.
fn Auditor.is_entered_once(self, entries: [Entry], queue: Queue) -> Bool {
  var rows = Map<Int, Int>()
  for entry in entries {
    filing = entry.request.filing
    rows.increment(filing)
    if rows[filing] > (if @doubles.has(filing) { 2 } else { 1 }) { return false }
    if (queue.number_of(entry) is not none) != (rows[filing] == 1) { return false }
  }

  true
}

// The queue is what the awards are printed from.
fn goes_to_first_filings(entries: [Entry], queue: Queue) -> Bool {
  var firsts = Map<Subject, Entry>()
  for entry in reverse entries {
    if entry.request.subject is some(subject) { firsts[subject] = entry }
  }

  queue.winners == firsts
}

// Only this attempt's stamps count, or a late filing could keep an earlier attempt's priority.
fn Auditor.is_fair(self, entry: Entry) -> Bool {
  times = @honest_times.get(entry.request) else return false
  times.any(time => time <= entry.time) and times.any(time => time >= entry.time)
}

// A window that isn't decided yet has left nothing out.
fn Auditor.has_all_acknowledged(self, pages: Pages) -> Bool {
  windows = pages.map(page => Set.of(page.map(entry => entry.place())))
  @acknowledged_by.all((place, servers) => {
    entered = windows.get(place.time.floor_div(@charter.window_length)) else return true
    servers.size < @charter.quorum() or entered.has(place)
  })
}
