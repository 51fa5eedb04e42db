// What a register amounts to: a number for each filing, and a winner for each subject. A filer that
// cheats can be in the register twice, and then only its earlier entry counts.
import ./position { Entry, Subject }

pub type Queue {
  pub readonly entries: List<Entry> = [],  // those that count, in the register's order
  index_of: Map<Int, Int> = Map(),         // by filing
  pub readonly winners: Map<Subject, Entry> = Map(),
}

pub fn Queue.of(register: [Entry]) -> Queue {
  var queue = Queue {}
  for entry in register { queue.add(entry) }
  queue
}

fn Queue.add(edit self, entry: Entry) {
  if @index_of.has(entry.request.filing) { return }
  @index_of[entry.request.filing] = @entries.size
  @entries.push(entry)
  if entry.request.subject is some(subject) and not @winners.has(subject) {
    @winners[subject] = entry
  }
}

// The entry that counts for a filing.
pub fn Queue.entry_of(self, filing: Int) -> Entry? { @entries[try @index_of.get(filing)] }

// Numbers start at 1. An entry that doesn't count has none.
pub fn Queue.number_of(self, entry: Entry) -> Int? {
  index = try @index_of.get(entry.request.filing)
  if @entries[index] == entry { index + 1 } else { none }
}
