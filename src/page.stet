// The positions in one window, in the register's order.
import ./charter { Charter }
import ./position { Place, Position, is_authentic }
import ./signing { Signed }

// Every vote carries its page where a real network would carry a hash, so copies share the list.
pub type Page { pub readonly positions: Frozen<List<Signed<Position>>> }
  // Earlier times come first, equal times go by filing number, and no place is there twice.
  claim every i in 1..@positions.size {
    comes_before(@positions[i - 1].statement.place(), @positions[i].statement.place())
  }

pub spec fn comes_before(a: Place, b: Place) -> Bool {
  a.time < b.time or (a.time == b.time and a.filing < b.filing)
}

pub fn Page.of(positions: [Signed<Position>]) -> Page {
  // No place is left out, and nothing is added.
  claim every position in positions { result.has(position.statement.place()) }
  claim every position in result.positions { positions.has(position) }

  var in_order = positions.sorted_by(position => sort_key(position.statement))
  in_order.dedup_by(position => sort_key(position.statement))
  Page { positions: Frozen.of(in_order) }
}

fn sort_key(position: Position) -> (Int, Int) { (position.time, position.request.filing) }

pub fn Page.has(self, place: Place) -> Bool {
  @positions.any(position => position.statement.place() == place)
}

// Whether every position is authentic, and belongs in this window.
pub fn Page.is_valid(self, charter: Charter, window: Int) -> Bool {
  @positions.all(position => belongs_in(position, charter, window))
}

pub fn belongs_in(position: Signed<Position>, charter: Charter, window: Int) -> Bool {
  is_authentic(position, charter) and charter.window_of(position.statement.time) == window
}
