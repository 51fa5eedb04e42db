// Judges a run by what was really said on the network. It uses none of the servers' own checks, so
// that a mistake in one of those can't hide itself here.
import ./charter { Charter }
import ./message { Message }
import ./position { Place }
import ./signing { Party }

pub table Rule | text: Str {
  fair_time    | "Every time lies between times that honest servers gave"
  not_moved    | "Every filing is where its filer asked"
  not_left_out | "Every filing that a quorum acknowledged is in its window"
  same_pages   | "Every honest server has the same page for each closed window"
  in_order     | "The register goes by time, and then by filing number"
  entered_once | "No filing is entered twice"
}

// One server's register, as the places in each window.
pub type Pages = List<List<Place>>

pub type Auditor {
  charter: Charter,
  honest_times: Map<Int, Set<Int>> = Map(),  // by filing
  asked_for: Set<Place> = Set(),
  acknowledged_by: Map<Place, Set<Party>> = Map(),
}

pub fn Auditor.new(charter: Charter) -> Auditor { Auditor { charter } }

// Call this for every message that's sent, even one that's then lost.
pub fn Auditor.overhear(edit self, message: Message, is_honest: Bool) {
  match message {
    :stamp(stamp) if is_honest =>
      @honest_times.get_or_insert(stamp.statement.request.filing, Set()).add(stamp.statement.time)
    :lock(position) if is_honest => @asked_for.add(position.statement.place())
    :acknowledgment(signed) =>
      @acknowledged_by.get_or_insert(signed.statement, Set()).add(signed.signer)
    else => {}
  }
}

pub fn Auditor.broken_rules(self, honest_registers: [Pages]) -> List<Rule> {
  longest = honest_registers.max_by(pages => pages.size) else return []
  Rule.all.filter(rule => honest_registers.any(pages => not @holds(rule, pages, longest)))
}

fn Auditor.holds(self, rule: Rule, pages: Pages, longest: Pages) -> Bool {
  places = pages.flat_map(page => page)
  match rule {
    :fair_time => places.all(place => @is_fair(place))
    :not_moved => places.all(place => @asked_for.has(place))
    :not_left_out => @has_all_acknowledged(pages)
    :same_pages => pages == longest[..pages.size]
    :in_order => places.map(place => (place.time, place.filing)).is_sorted()
    :entered_once => Set.of(places.map(place => place.filing)).size == places.size
  }
}

fn Auditor.is_fair(self, place: Place) -> Bool {
  times = @honest_times.get(place.filing) else return false
  times.any(time => time <= place.time) and times.any(time => time >= place.time)
}

// A window that isn't decided yet has left nothing out.
fn Auditor.has_all_acknowledged(self, pages: Pages) -> Bool {
  windows = pages.map(page => Set.of(page))
  @acknowledged_by.all((place, servers) => {
    entered = windows.get(place.time.floor_div(@charter.window_length)) else return true
    servers.size < @charter.quorum() or entered.has(place)
  })
}
