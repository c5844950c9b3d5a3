// Clocks that are poor enough to pass the limit on drift, up to the worst that are allowed. The
// World checks the rules in NOTES.md meanwhile.

import doze { Change, Device, Event, Network, Schedule }
import random

import ./fixtures { network }
import ./worlds { World }

table Quality | ppm: Int {
  crystal     | 20
  poor        | 2600
  bad         | 20_000
  awful       | 300_000
  worst       | 500_000
}

// The first just covers the tick of a simulated clock. The last is longer than most horizons.
table Jitter | length: Duration {
  tiny       | 35us
  large      | 150ms
  huge       | 20s
}

// Twenty reply waits are the longer span for the first period, and ten periods for the others.
const periods: List<Duration> = [25ms, 70ms, 400ms, 3s]

fn any_schedule(edit rng: random.Rng) -> Schedule {
  period = periods[rng.below(periods.size)]
  Schedule { period, width: 20ms, lease: period * [3, 9, 11, 25, 100_000][rng.below(5)] }
}

fn attached(seed: Int, parent: Quality, child: Quality, jitter: Jitter, first: Schedule) -> World {
  device = Device { id: 0, ppm: child.ppm, jitter: jitter.length, longest_retry: 1s }
  var world = World.of(seed, Network { ..network, parent_ppm: parent.ppm }, device, [first])
  world.run(1s)
  world
}

test "a child in range stays attached and gets its mail, on any clock" (
  seed: u16,
  parent: Quality,
  child: Quality,
  jitter: Jitter,
) {
  set_time_limit(120s)
  var rng = random.new(seed)
  first = any_schedule(edit rng)
  var world = attached(seed, parent, child, jitter, first)
  var events: List<Event> = [:attached(first)], changes: List<Change> = [:attached(0, first)]
  for _ in 0..30 {
    schedule = any_schedule(edit rng)
    if schedule != world.nodes[0].wanted {
      events.push(:rescheduled(schedule))
      changes.push(:rescheduled(0, schedule))
    }

    world.reschedule(0, schedule)
    world.run(200ms)

    // The parent's clock may run at half speed.
    expires_in = schedule.period + 60ms
    _ = world.send(0, expires_in)
    world.run(2 * expires_in + rng.below(schedule.period.micros()) * 1us)
    world.change_temperature()
  }

  expect world.ledger.letters.all(letter => letter.outcome?.ending == :acknowledged)
  expect world.nodes[0].log.events.filter(event => event is not :mail(_, _)) == events
  expect world.nodes[0].log.changes == changes
}

test "a child that hears nothing is lost once on each side, and then sleeps, on any clock" (
  seed: u16,
  parent: Quality,
  child: Quality,
  is_heard: Bool,
) {
  set_time_limit(120s)
  var rng = random.new(seed)
  schedule = Schedule { ..any_schedule(edit rng), lease: 24h }
  var world = attached(seed, parent, child, :tiny, schedule)
  world.set_loss(0, up: if is_heard { 0.0 } else { 1.0 }, down: 1.0)

  // The best of these clocks has a horizon of 625 periods.
  world.run(schedule.period * 700)
  before = world.nodes[0]
  expect before.log.events == [:attached(schedule), :lost]
  expect before.log.changes == [:attached(0, schedule), :lost(0)]

  // It waits for three reply waits at most, after a pause of half a second at least.
  world.run(1m)
  expect world.nodes[0].log.time_on - before.log.time_on < 1m / 5

  world.expect_recovery(expires_in: 4s, wait: 8s)
}
