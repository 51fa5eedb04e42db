// What a register amounts to: a number for each filing, and a winner for each subject. A filer that
// cheats can be in the register twice, and then only its earlier entry counts.
import ./position { Entry, Subject }

pub type Queue {
  pub readonly entries: List<Entry> = [],  // those that count, in the register's order
  index_of: Map<Int, Int> = Map(),         // by filing
  pub readonly winners: Map<Subject, Entry> = Map(),
}
  // No filing has two numbers.
  claim every j in 0..@entries.size {
    every i in 0..j { @entries[i].request.filing != @entries[j].request.filing }
  }
  // A subject goes to the first entry for it that counts.
  claim every subject: Subject {
    @winners.get(subject) == @entries.first_where(entry => entry.request.subject == subject)
  }
  claim every filing, index in @index_of {
    0 <= index < @entries.size and @entries[index].request.filing == filing
  }
  claim every index, entry in @entries { @index_of.get(entry.request.filing) == index }

// Each filing's first entry in the register.
pub spec fn counting(register: [Entry]) -> [Entry] {
  claim every entry in result { register.has(entry) }
  claim every entry in register {
    result.any(other => other.request.filing == entry.request.filing)
  }

  last = register.last() else return []
  earlier = register[..register.size - 1]
  is_repeat = earlier.any(entry => entry.request.filing == last.request.filing)
  if is_repeat { counting(earlier) } else { counting(earlier) + [last] }
}

// As a register grows, no filing's number changes, and no subject changes hands.
pub proof fn queue_only_grows(earlier: [Entry], later: [Entry]) {
  require earlier.is_prefix_of(later)
  claim counting(earlier).is_prefix_of(counting(later))
  decreases later.size

  if earlier.size < later.size { queue_only_grows(earlier, later[..later.size - 1]) }
}

pub fn Queue.of(register: [Entry]) -> Queue {
  claim result.entries == counting(register)

  var queue = Queue {}
  for at, entry in register {
    invariant queue.entries == counting(register[..at])

    queue.add(entry)
  }

  queue
}

fn Queue.add(edit self, entry: Entry) {
  if @index_of.has(entry.request.filing) { return }
  @index_of[entry.request.filing] = @entries.size
  @entries.push(entry)
  if entry.request.subject is some(subject) and not @winners.has(subject) {
    @winners[subject] = entry
  }
}

// The entry that counts for a filing.
pub fn Queue.entry_of(self, filing: Int) -> Entry? {
  claim result == @entries.first_where(entry => entry.request.filing == filing)

  @entries[try @index_of.get(filing)]
}

// Numbers start at 1. An entry that doesn't count has none.
pub fn Queue.number_of(self, entry: Entry) -> Int? {
  claim (result is not none) == @entries.has(entry)
  claim if result is some(number) { @entries.get(number - 1) == entry }

  index = try @index_of.get(entry.request.filing)
  if @entries[index] == entry { index + 1 } else { none }
}
