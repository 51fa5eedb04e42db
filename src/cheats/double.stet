// A `double` files honestly, and once more as soon as its place is final.
import ../filer { Filer }
import ../message { Message, Outbox }
import ../position { Request }
import ../signing { SigningKey }

pub type Double {
  key: SigningKey,
  pub readonly first_filer: Filer? = none,  // kept here once its place is final
}

pub fn Double.new(key: SigningKey) -> Double { Double { key } }

pub fn Double.on_message(edit self, edit filer: Filer, message: Message, edit outbox: Outbox) {
  filer.on_message(message, edit outbox)
  if @first_filer is not none or filer.final_place() is none { return }
  @first_filer = filer
  request = Request { ..filer.request, attempt: filer.request.attempt + 1 }
  filer = Filer(@key, filer.charter, request)
  filer.ask(edit outbox)
}
