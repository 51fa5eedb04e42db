// Unforgeable statements. There's no cryptography: only this module can build a signed value, and
// it asks for the signer's key. Anyone may copy such a value and pass it on.

// Servers and filings are numbered from 1. Each filing has a filer of its own.
pub type Party = server(Int) | filer(Int)

pub fn Party.number(self) -> Int {
  match self {
    :server(number) | :filer(number) => number
  }
}

pub type SigningKey { pub readonly owner: Party }

// package.stet lets only the simulation call this, so no party can get another's key.
pub fn issue_key(owner: Party) -> SigningKey { SigningKey { owner } }

pub type Signed<T> { pub readonly signer: Party, pub readonly statement: T }

pub fn SigningKey.sign<T>(self, take statement: T) -> Signed<T> {
  claim result.signer == @owner and identical(result.statement, statement)

  Signed { signer: @owner, statement }
}

// One statement with the signatures of all who are known to have made it.
pub type Cosigned<T> { pub readonly signers: List<Party>, pub readonly statement: T }

// Gathers signatures, keeping those on different statements apart.
pub type Tally<T> { groups: List<Cosigned<T>> }

pub fn Tally.new<T>() -> Tally<T> {
  claim result.groups.is_empty()

  Tally { groups: [] }
}

pub spec fn Tally.has<T: Equal + Copy + Owned>(self, signer: Party, statement: T) -> Bool {
  any group in @groups { group.statement == statement and group.signers.has(signer) }
}

// Returns all the signatures so far on the same statement.
pub fn Tally.add<T: Equal + Copy + Owned>(edit self, signed: Signed<T>) -> Cosigned<T> {
  // It adds this signature and no other, so nobody is ever listed under what they didn't sign.
  claim result.statement == signed.statement and result.signers.has(signed.signer)
  claim every signer in result.signers { @has(signer, signed.statement) }
  claim every signer: Party {
    every statement: T {
      @has(signer, statement)
        == ((old self).has(signer, statement)
          or (signer == signed.signer and statement == signed.statement))
    }
  }

  if @groups.find_where(group => group.statement == signed.statement) is some(at) {
    @groups[at].signers.push_unique(signed.signer)
    return @groups[at]
  }

  group = Cosigned { signers: [signed.signer], statement: signed.statement }
  @groups.push(group)
  group
}
