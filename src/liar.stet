// The lying server. It runs the honest rules, and then tampers with what they would send. It can
// sign anything with its own key, and pass on what others signed.
import random { Rng }
import ./ballot { Proposal, Report, Vote }
import ./message { Envelope, Message, Outbox }
import ./page { Page }
import ./position { Position, Stamp }
import ./signing { Cosigned, Party, SigningKey, Tally }

pub table Lie | text: Str {
  mixed       | "picks one of its tricks for each message"
  backdate    | "stamps filings a minute early"
  postdate    | "stamps filings a minute late"
  favor       | "stamps cheats a minute early and others a minute late"
  censor      | "acknowledges filings and then leaves them out"
  reorder     | "turns each window's queue back to front"
  equivocate  | "tells half of the servers a different story"
  rewrite     | "announces that windows were decided empty"
  silent      | "sends nothing"
  honest      | "tells the truth"
}

// What `mixed` picks from. Any change to this list changes the run that each seed gives.
const tricks: List<Lie> = Lie.all.filter(lie => lie is not :favor)

const stamp_error = 60_000

pub type Liar {
  key: SigningKey,
  lie: Lie,
  cheats: Set<Int>,  // their filing numbers
  rng: Rng,
  pub readonly lies_told: Int = 0,  // messages changed or withheld
}

pub fn Liar.new(key: SigningKey, lie: Lie, take cheats: Set<Int>, rng: Rng) -> Liar {
  Liar { key, lie, cheats, rng }
}

// It never lies to itself, so it keeps up with the others and takes its turns as leader.
pub fn Liar.tamper(edit self, edit outbox: Outbox) {
  for Envelope { to, message } in replace(edit outbox.envelopes, []) {
    told = if to == @key.owner { some(message) } else { @distort(@lie, message, to) }
    if told != message { @lies_told += 1 }
    if told is some(sent) { outbox.send(to, sent) }
  }
}

fn Liar.distort(edit self, lie: Lie, take message: Message, to: Party) -> Message? {
  match lie {
    :mixed => @distort(tricks[@rng.below(tricks.size)], message, to)
    :backdate => @misdate(message, -stamp_error)
    :postdate => @misdate(message, stamp_error)
    :favor => {
      is_cheat = to is :filer(filing) and @cheats.has(filing)
      @misdate(message, if is_cheat { -stamp_error } else { stamp_error })
    }
    :censor => @censor(message)
    :reorder => @with_own_report(message, report => @reversed(report))
    :equivocate => if to is :server(number) and number % 2 == 0 {
      @other_story(message)
    } else {
      message
    }
    :rewrite => @rewrite(message)
    :silent => none
    :honest => message
  }
}

fn Liar.misdate(self, message: Message, error: Int) -> Message {
  :stamp(stamp) = message else return message
  :stamp(@key.sign(Stamp { ..stamp.statement, time: stamp.statement.time + error }))
}

// As leader it blanks the others' reports too, though it can only sign those in its own name.
fn Liar.censor(self, message: Message) -> Message {
  :proposal(proposal) = message else return @with_own_report(message, blanked)
  reports = proposal.statement.reports.map(report => {
    blank = blanked(report.statement)
    if blank == report.statement { report } else { @key.sign(blank) }
  })

  :proposal(@key.sign(Proposal { ..proposal.statement, reports }))
}

// This proposal is valid, and has another page if only the liar's report had some filing.
fn Liar.other_story(self, message: Message) -> Message {
  :vote(vote) = message else return @with_own_report(message, blanked)
  :vote(@key.sign(Vote { ..vote.statement, page: Page.of([]) }))
}

fn Liar.rewrite(self, message: Message) -> Message {
  match message {
    :vote(vote) => :decision(@empty_decision(vote.statement))
    :decision(votes) => :decision(@empty_decision(votes.statement))
    else => message
  }
}

fn Liar.empty_decision(self, vote: Vote) -> Cosigned<Vote> {
  var tally = Tally<Vote>()
  tally.add(@key.sign(Vote { ..vote, phase: :commit, page: Page.of([]) }))
}

// Changes the liar's report, whether it's sent alone or inside a proposal.
fn Liar.with_own_report(self, message: Message, change: fn(Report) -> Report) -> Message {
  match message {
    :report(report) => :report(@key.sign(change(report.statement)))
    :proposal(proposal) => {
      reports = proposal.statement.reports.map(report => {
        if report.signer == @key.owner { @key.sign(change(report.statement)) } else { report }
      })

      :proposal(@key.sign(Proposal { ..proposal.statement, reports }))
    }
    else => message
  }
}

fn blanked(report: Report) -> Report { Report { ..report, locked: Page.of([]), prepared: none } }

// Gives the first filing the last one's time, and so on.
fn Liar.reversed(self, report: Report) -> Report {
  positions = report.locked.positions
  moved = List.filled_by(positions.size, i => {
    time = positions[positions.size - 1 - i].statement.time
    @key.sign(Position { ..positions[i].statement, time })
  })

  Report { ..report, locked: Page.of(moved) }
}
