// Simulated time, and a network that delays, reorders and loses messages.
import random { Rng }
import ./distance { Distance, Distances }
import ./message { Envelope }
import ./signing { Party }

pub type Delay = Int where it >= 1
pub type Percent = Int where 0 <= it <= 100

// All the servers' heartbeats come together.
pub type Event =
  | delivery(Envelope)
  | server_heartbeat
  | filing_begins(filing: Int)
  | filer_heartbeat(filing: Int)
  | filer_alarm(filing: Int)

// The serial number settles ties, so that a seed always gives the same run.
type Scheduled { time: Int, serial: Int, event: Event }

pub type Network {
  max_delay: Delay,
  loss: Percent,
  distances: Distances,
  rng: Rng,
  pub readonly now: Int = 0,  // the true time, which no party can read
  queue: Heap<Scheduled> = Heap(),
  next_serial: Int = 0,
}

pub fn Network.new(max_delay: Delay, loss: Percent, distances: Distances, rng: Rng) -> Network {
  Network { max_delay, loss, distances, rng }
}

pub fn Network.send(edit self, from: Party, take envelope: Envelope) {
  // A message between a filer and a server is slowed by that filer's distance, and no other's.
  claim before Network.schedule(_, time, _) {
    if (from, (old envelope).to) is (:filer(filing), :server(_)) | (:server(_), :filer(filing)) {
      1 <= time - old @now - (old @distances).of_filer(filing) <= old @max_delay
    }
  }

  // No distance slows a message between servers.
  claim before Network.schedule(_, time, _) {
    if from is :server(_) and (old envelope).to is :server(_) { time <= old @now + old @max_delay }
  }

  if envelope.to == from {
    @schedule(@now, :delivery(envelope))
  } else if @rng.below(100) >= @loss {
    delay = @rng.between(1, @max_delay) + @distance_of(from) + @distance_of(envelope.to)
    @schedule(@now + delay, :delivery(envelope))
  }
}

fn Network.distance_of(self, party: Party) -> Distance {
  match party {
    :server(_) => 0
    :filer(filing) => @distances.of_filer(filing)
  }
}

// Heartbeats are just over a round trip apart, not counting distance. This schedules the next one,
// or skips to the last before `idle_until`.
pub fn Network.schedule_heartbeat(edit self, take heartbeat: Event, idle_until: Int = 0) {
  period = @heartbeat_period()
  @schedule(@now + period * max((idle_until - @now - 1) / period, 1), heartbeat)
}

pub fn Network.heartbeat_period(self) -> Int { 2 * @max_delay + 1 }

pub fn Network.schedule(edit self, time: Int, take event: Event) {
  @queue.push(Scheduled { time, serial: @next_serial, event }, is_sooner)
  @next_serial += 1
}

pub fn Network.next_event_time(self) -> Int? { @queue.peek()?.time }

// Moves time on to the next event, unless that's after the deadline.
pub fn Network.next_event(edit self, deadline: Int) -> Event? {
  if (try @queue.peek()).time > deadline { return none }
  next = try @queue.pop(is_sooner)
  @now = next.time
  next.event
}

fn is_sooner(a: Scheduled, b: Scheduled) -> Bool { (a.time, a.serial) < (b.time, b.serial) }
