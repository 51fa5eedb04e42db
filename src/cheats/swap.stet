// A `swap` has its filer get stamps for no subject, and signs a position that puts them to its own.
// No honest server accepts that, so it starts again honestly once that window is decided.
import ../filer { Filer }
import ../message { Message, Outbox }
import ../position { Position, Request, Subject }
import ../signing { SigningKey }

pub type Swap { key: SigningKey, subject: Subject?, has_given_up: Bool = false }

pub fn Swap.new(key: SigningKey, subject: Subject?) -> Swap { Swap { key, subject } }

// What its filer asks for at first.
pub fn without_subject(request: Request) -> Request { Request { ..request, subject: none } }

// What it's sending in place of its filer's position.
pub fn Swap.swapped_position(self, filer: Filer) -> Position? {
  if @has_given_up { return none }
  :locking(signed, _) = filer.stage else return none
  Position { ..signed.statement, request: @with_subject(filer.request) }
}

pub fn Swap.ask(self, filer: Filer, edit outbox: Outbox) {
  position = @swapped_position(filer) else return filer.ask(edit outbox)
  outbox.send_to_servers(filer.charter, :lock(@key.sign(position)))
}

pub fn Swap.on_message(edit self, edit filer: Filer, message: Message, edit outbox: Outbox) {
  if @has_given_up { return filer.on_message(message, edit outbox) }
  var withheld = Outbox {}
  filer.on_message(message, edit withheld)
  if filer.request.attempt > 1 {
    @has_given_up = true
    filer = Filer(@key, filer.charter, @with_subject(filer.request))
  }

  if not withheld.envelopes.is_empty() { @ask(filer, edit outbox) }
}

fn Swap.with_subject(self, request: Request) -> Request { Request { ..request, subject: @subject } }
