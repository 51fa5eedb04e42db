// A liar with no script. Server 1 is played by twins: two honest servers that share its key, and
// are each cut off with different neighbors. Between them they sign conflicting reports, proposals
// and votes, all of which look right. This tries the theorems' conclusions on real runs.
import random { Rng }
import ./fixtures { four, position_at, server_key }
import ./message { Message, Outbox }
import ./server { Server }
import ./signing { Tally }

// The server that each node signs as. The first two are the twins.
const identities = [1, 1, 2, 3, 4]

type Parcel { from: Int, to: Int, message: Message }

type Cluster {
  rng: Rng,
  nodes: List<Server>,
  in_flight: List<Parcel> = [],

  // These count all that was signed, whether or not anyone received it.
  votes: Tally<Vote> = Tally(),
  acknowledgments: Tally<Place> = Tally(),
  decided: List<Vote> = [],
  receipts: List<Place> = [],
}

fn Cluster.deliver(edit self, node: Int, message: Message) {
  var outbox = Outbox {}
  @nodes[node].on_message(message, 0, edit outbox)
  @post(node, outbox)
}

fn Cluster.post(edit self, from: Int, outbox: Outbox) {
  for envelope in outbox.envelopes {
    @count(envelope.message)

    // Most news of a decision is lost, so the servers have to reach it again in a later round.
    if spreads_decision(envelope.message) and @rng.below(4) > 0 { continue }
    for to, number in identities {
      if envelope.to == :server(number) {
        @in_flight.push(Parcel { from, to, message: envelope.message })
      }
    }
  }
}

fn spreads_decision(message: Message) -> Bool {
  message is :decision(_) or (message is :vote(vote) and vote.statement.phase is :commit)
}

fn Cluster.count(edit self, message: Message) {
  if message is :vote(vote) and vote.statement.phase is :commit {
    if @votes.add(vote).signers.size >= 3 { @decided.push_unique(vote.statement) }
  } else if message is :acknowledgment(signed) {
    if @acknowledgments.add(signed).signers.size >= 3 { @receipts.push_unique(signed.statement) }
  }
}

// Splits the nodes in two at random, and runs them for a while with nothing crossing the split.
fn Cluster.run_split(edit self) {
  sides = identities.map(_ => @rng.below(2))
  for _ in 0..@rng.between(10, 300) {
    if @in_flight.is_empty() {
      node = @rng.below(identities.size)
      var outbox = Outbox {}
      @nodes[node].on_heartbeat(four.window_length, edit outbox)
      @post(node, outbox)
      @offer_lock()
    } else {
      parcel = @in_flight.swap_remove(@rng.below(@in_flight.size))
      if sides[parcel.from] == sides[parcel.to] { @deliver(parcel.to, parcel.message) }
    }
  }
}

fn Cluster.offer_lock(edit self) {
  filing = @rng.between(1, 10)
  @deliver(@rng.below(identities.size), :lock(position_at(filing, filing)))
}

fn run_with_twins(seed: Int) -> Cluster {
  nodes = identities.map(number => Server(server_key(number), four, grace: 0))
  var cluster = Cluster { rng: random.new(seed), nodes }
  for _ in 0..20 { cluster.offer_lock() }
  for _ in 0..40 { cluster.run_split() }
  cluster
}

test "twins can't get two pages decided, or an acknowledged filing left out" {
  var decided_again = 0, receipts = 0, registered = 0
  for seed in 0..300 {
    cluster = run_with_twins(seed)
    for vote in cluster.decided {
      expect vote.page == cluster.decided[0].page
      expect cluster.receipts.all(place => vote.page.has(place))
    }

    for node in cluster.nodes {
      for votes in node.register.decisions { expect cluster.decided.has(votes.statement) }
      registered += node.register.decisions.size
    }

    if cluster.decided.size > 1 { decided_again += 1 }
    receipts += cluster.receipts.size
  }

  // The checks above mean little unless these happen often.
  expect decided_again >= 10 and receipts >= 300 and registered >= 300
}
