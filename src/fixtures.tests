// What several modules' tests share. A test holds every key, so it can play any party.
import ./charter { Charter }
import ./position { Position, Request, Stamp }
import ./signing { Signed, SigningKey, issue_key }

pub const four = Charter { servers: 4, window_length: 100 }

pub fn server_key(number: Int) -> SigningKey { issue_key(:server(number)) }

pub fn filer_key(filing: Int) -> SigningKey { issue_key(:filer(filing)) }

pub fn stamp_by(server: Int, request: Request, time: Int) -> Signed<Stamp> {
  server_key(server).sign(Stamp { request, time })
}

// An authentic position, stamped by servers 1 to 3.
pub fn position_at(time: Int, filing: Int) -> Signed<Position> {
  request = Request { filing, attempt: 1 }
  stamps = [1, 2, 3].map(server => stamp_by(server, request, time + server - 2))
  filer_key(filing).sign(Position.of(request, stamps))
}
