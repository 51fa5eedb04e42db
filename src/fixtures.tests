// What several modules' tests share. A test holds every key, so it can play any party.
import ./ballot { Phase, Proposal, Report, Vote }
import ./charter { Charter }
import ./distance { Distance, Distances }
import ./message { Message, Outbox }
import ./page { Page }
import ./position { Entry, Position, Request, Stamp, Subject }
import ./signing { Cosigned, Party, Signed, SigningKey, Tally, issue_key }

pub const four = Charter { servers: 4, window_length: 100 }

pub fn server_key(number: Int) -> SigningKey { issue_key(:server(number)) }

pub fn filer_key(filing: Int) -> SigningKey { issue_key(:filer(filing)) }

pub fn stamp_by(server: Int, request: Request, time: Int) -> Signed<Stamp> {
  server_key(server).sign(Stamp { request, time })
}

// An authentic position, stamped by servers 1 to 3.
pub fn position_at(time: Int, filing: Int) -> Signed<Position> {
  request = Request { filing, attempt: 1 }
  stamps = [1, 2, 3].map(server => stamp_by(server, request, time + server - 2))
  filer_key(filing).sign(Position.of(request, stamps))
}

pub fn entry_at(time: Int, filing: Int, subject: Subject? = none, attempt: Int = 1) -> Entry {
  Entry { request: Request { filing, attempt, subject }, time }
}

// A page of window 0, on which each filing's time is its number.
pub fn page_with(filings: [Int]) -> Page {
  Page.of(filings.map(filing => position_at(filing, filing)))
}

pub fn votes_by(servers: [Int], vote: Vote) -> Cosigned<Vote> {
  var tally = Tally<Vote>()
  for server in servers[1..] { _ = tally.add(server_key(server).sign(vote)) }
  tally.add(server_key(servers[0]).sign(vote))
}

pub fn certificate(phase: Phase, round: Int, page: Page) -> Cosigned<Vote> {
  votes_by([2, 3, 4], Vote { phase, window: 0, round, page })
}

pub fn report_of(round: Int, filings: [Int], prepared: Cosigned<Vote>? = none) -> Report {
  Report { window: 0, round, locked: page_with(filings), prepared }
}

// The reports are signed by servers 2, 3 and so on.
pub fn proposal_of(round: Int, reports: [Report]) -> Proposal {
  signed = List.filled_by(reports.size, i => server_key(i + 2).sign(reports[i]))
  Proposal { window: 0, round, reports: signed }
}

// A valid proposal whose page is `page_with(filings)`.
pub fn proposal_with(round: Int, filings: [Int]) -> Proposal {
  proposal_of(round, List.filled(3, report_of(round, filings)))
}

// Empties the outbox, and returns what it had for one party.
pub fn mail_for(party: Party, edit outbox: Outbox) -> List<Message> {
  envelopes = replace(edit outbox.envelopes, [])
  envelopes.filter(envelope => envelope.to == party).map(envelope => envelope.message)
}

pub fn decision_of(window: Int, filings: [Int]) -> Cosigned<Vote> {
  votes_by([2, 3, 4], Vote { phase: :commit, window, round: 1, page: page_with(filings) })
}

// Each pair is a filing and its filer's distance.
pub fn far(pairs: [(Int, Distance)]) -> Distances { Distances { by_filing: Map.of_pairs(pairs) } }
