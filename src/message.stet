// What travels between parties. Every message is signed, so nobody has to trust who delivered it.
import ./ballot { Proposal, Report, Vote }
import ./charter { Charter }
import ./position { Place, Position, Request, Stamp }
import ./signing { Cosigned, Party, Signed }

pub type Message =
  | request(Signed<Request>)
  | stamp(Signed<Stamp>)
  | lock(Signed<Position>)
  | acknowledgment(Signed<Place>)
  | report(Signed<Report>)
  | proposal(Signed<Proposal>)
  | vote(Signed<Vote>)
  | decision(Cosigned<Vote>)

pub data Envelope { to: Party, message: Message }

// What a party wants sent, as a result of one event.
pub data Outbox { envelopes: List<Envelope> = [] }

// Whether it has all that it had before, and each message that's been added passes the test.
pub spec fn Outbox.adds_only(self, earlier: Outbox, is_allowed: fn(Message) -> Bool) -> Bool {
  earlier.envelopes.is_prefix_of(@envelopes)
    and every i in earlier.envelopes.size..@envelopes.size { is_allowed(@envelopes[i].message) }
}

pub fn Outbox.send(edit self, to: Party, take message: Message) {
  @envelopes.push(Envelope { to, message })
}

// A server sends these to itself too, so its own reports and votes need no special case.
pub fn Outbox.send_to_servers(edit self, charter: Charter, message: Message) {
  claim @adds_only(old self, sent => identical(sent, message))

  for number in 1..=charter.servers { @send(:server(number), message) }
}
