import ./fixtures { far, filer_key }
import ./position { Request }

// When each of 1,000 messages arrived. They're all sent at time 0.
fn arrivals(
  from: Party,
  loss: Percent,
  to: Party = :server(1),
  distances: Distances = Distances {},
) -> List<Int> {
  var network = Network(5, loss, distances, random.new(1)), times = List<Int>()
  request = filer_key(1).sign(Request { filing: 1, attempt: 1 })
  for _ in 0..1000 {
    network.send(from, Envelope { to, message: :request(request) })
  }

  while network.next_event(deadline: 20_000) is not none { times.push(network.now) }
  times
}

test "messages take from 1 ms up to the longest delay, and time never goes back" {
  times = arrivals(:filer(1), loss: 0)
  expect times.size == 1000 and times.is_sorted()
  expect Set.of(times) == Set.of([1, 2, 3, 4, 5])
}

test "messages are lost at the given rate, except those that a party sends itself" {
  expect 650 <= arrivals(:filer(1), loss: 30).size <= 750
  expect arrivals(:filer(1), loss: 100).is_empty()
  expect arrivals(:server(1), loss: 100) == List.filled(1000, 0)
}

test "a far filer's messages take exactly its distance longer each way, and the same ones are lost" {
  (filing, distance) = each((1, 0), (2, 150), (3, 10_000))
  (from, to) = each((Party.filer(filing), Party.server(2)), (Party.server(3), Party.filer(filing)))
  loss = each(0, 30)
  expect arrivals(from, loss, to, far([(1, 0), (2, 150), (3, 10_000)]))
    == arrivals(from, loss, to).map(time => time + distance)
}

test "distance slows no other filer, and no server that has the far filing's number" {
  from = each(Party.filer(3), Party.server(1), Party.server(2))
  to = each(Party.filer(3), Party.server(1), Party.server(2))
  expect arrivals(from, 30, to, far([(1, 40), (2, 150)])) == arrivals(from, 30, to)
}
