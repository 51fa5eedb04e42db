// Unforgeable statements. There's no cryptography: only this module can build a signed value, and
// it asks for the signer's key. Anyone may copy such a value and pass it on.

// Servers and filings are numbered from 1. Each filing has a filer of its own.
pub type Party = server(Int) | filer(Int)

pub fn Party.number(self) -> Int {
  match self {
    :server(number) | :filer(number) => number
  }
}

pub type SigningKey { pub readonly owner: Party }

// package.stet lets only the simulation call this, so no party can get another's key.
pub fn issue_key(owner: Party) -> SigningKey { SigningKey { owner } }

pub type Signed<T> { pub readonly signer: Party, pub readonly statement: T }

pub fn SigningKey.sign<T>(self, take statement: T) -> Signed<T> {
  Signed { signer: @owner, statement }
}

// One statement with the signatures of all who are known to have made it.
pub type Cosigned<T> { pub readonly signers: List<Party>, pub readonly statement: T }

// Gathers signatures, keeping those on different statements apart.
pub type Tally<T> { groups: List<Cosigned<T>> }

pub fn Tally.new<T>() -> Tally<T> { Tally { groups: [] } }

// Returns all the signatures so far on the same statement.
pub fn Tally.add<T: Equal + Copy + Owned>(edit self, signed: Signed<T>) -> Cosigned<T> {
  if @groups.find_where(group => group.statement == signed.statement) is some(at) {
    @groups[at].signers.push_unique(signed.signer)
    return @groups[at]
  }

  group = Cosigned { signers: [signed.signer], statement: signed.statement }
  @groups.push(group)
  group
}
