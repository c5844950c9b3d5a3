// A child among neighbors whose beacons it can't help hearing. The World checks the rules in
// NOTES.md meanwhile.

import doze { Device, Network, Schedule }

import ./fixtures { network, sensor }
import ./worlds { World }

const eager_sensor = Device { ..sensor, longest_retry: 1m }

// A beacon goes out for this neighbor during every reply wait and every window of any other child.
const restless = Schedule { period: 20ms, width: 6ms, lease: 1m }

// The child that's being watched is number 0.
fn beside_neighbor(seed: Int, schedule: Schedule, device: Device = eager_sensor) -> World {
  var world = World.of(seed, network, device, [schedule, restless])
  world.run(1s)
  expect world.nodes[0].log.events == [:attached(schedule)]
  world
}

test "a child that only overhears beacons stays attached, and polls only to renew" {
  schedule = Schedule { period: 1s, width: 20ms, lease: 1m, offset: 7ms }
  var world = beside_neighbor(1, schedule)
  world.run(100s)
  node = world.nodes[0]
  expect node.log.overheard.beacons >= 100
  expect node.log.events == [:attached(schedule)] and node.log.changes == [:attached(0, schedule)]
  expect node.log.last_poll?.serial == 4  // Two polls attach it, and it renews every 30 seconds.
}

test "a child that isn't heard is lost though it hears beacons, and then it sleeps" {
  set_time_limit(120s)
  schedule = Schedule { period: 1s, width: 20ms, lease: 10s }
  var world = beside_neighbor(1, schedule)
  world.set_loss(0, up: 1.0, down: 0.0)
  world.run(10s)
  expect world.nodes[0].log.events == [:attached(schedule), :lost]

  // By now its last unanswered promise has run out too, and its pauses are 30 seconds at least.
  world.run(1m)
  before = world.nodes[0]
  world.run(5m)
  expect world.nodes[0].log.overheard.beacons > before.log.overheard.beacons
  expect world.nodes[0].log.time_on - before.log.time_on < 11 * 32ms

  world.expect_recovery(expires_in: 61s)
}

// Drift reaches the limit in 12 to 80 periods, so that most promises are cut short.
type PoorPpm = Int where 300 <= it <= 2000
type Loss = Int where 0 <= it <= 2  // In halves.

// A stretch of time, which may begin with a request for another period.
data Spell { up: Loss, down: Loss, is_brisk: Bool?, tenths: u8 }

test "overheard beacons break no rule in any outage" (
  seed: u16,
  ppm: PoorPpm,
  spells: List<Spell>,
) {
  set_time_limit(120s)
  steady = Schedule { period: 1s, width: 20ms, lease: 20s }
  brisk = Schedule { period: 400ms, width: 20ms, lease: 1h }
  var world = beside_neighbor(seed, steady, Device { ..sensor, ppm, longest_retry: 3s })
  for spell in spells {
    world.set_loss(0, up: F64(spell.up) / 2.0, down: F64(spell.down) / 2.0)
    if spell.is_brisk is some(is_brisk) {
      world.reschedule(0, if is_brisk { brisk } else { steady })
    }

    _ = world.send(0, expires_in: 2s)
    world.run(100ms * spell.tenths)
  }

  world.expect_recovery(expires_in: 5s)
}
