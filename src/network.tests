import ./fixtures { filer_key }
import ./position { Request }

// When each of 1,000 messages to server 1 arrived. They're all sent at time 0.
fn arrivals(from: Party, loss: Percent) -> List<Int> {
  var network = Network(5, loss, random.new(1)), times = List<Int>()
  request = filer_key(1).sign(Request { filing: 1, attempt: 1 })
  for _ in 0..1000 {
    network.send(from, Envelope { to: :server(1), message: :request(request) })
  }

  while network.next_event(deadline: 100) is not none { times.push(network.now) }
  times
}

test "messages take from 1 ms up to the longest delay, and time never goes back" {
  times = arrivals(:filer(1), loss: 0)
  expect times.size == 1000 and times.is_sorted()
  expect Set.of(times) == Set.of([1, 2, 3, 4, 5])
}

test "messages are lost at the given rate, except those that a party sends itself" {
  expect 650 <= arrivals(:filer(1), loss: 30).size <= 750
  expect arrivals(:filer(1), loss: 100).is_empty()
  expect arrivals(:server(1), loss: 100) == List.filled(1000, 0)
}
