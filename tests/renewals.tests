// A child whose frames get through stays attached, on any schedule that's accepted.

import doze { Child, Device, Event, Network, Parent, Schedule }

import ./fixtures { sensor }
import ./worlds { World }

fn expect_no_lapse(world: World) {
  node = world.nodes[0]
  expect node.log.events == [:attached(node.wanted)]
    and node.log.changes == [:attached(0, node.wanted)]
}

test "a child stays attached on the shortest lease" {
  network = Network { transit: 5ms, reply_wait: 21ms, parent_ppm: 20 }
  var world = World.of(1, network, sensor, [Schedule { period: 1s, width: 20ms, lease: 43ms }])
  world.run(10s)
  expect_no_lapse(world)
}

table Quality | ppm: Int {
  exact       | 0
  crystal     | 100
  poor        | 20_000
  worst       | 500_000
}

type Spare = Int where 1 <= it <= 300  // How far a length is above its least, in percent.

test "a child stays attached however little its lease leaves for a renewal" (
  seed: u16,
  parent: Quality,
  child: Quality,
  wait: Spare,
  lease: Spare,
) {
  reply_wait = 20ms * (100 + wait) / 100
  network = Network { transit: 5ms, reply_wait, parent_ppm: parent.ppm }
  schedule = Schedule { period: 1s, width: 20ms, lease: 2 * reply_wait * (100 + lease) / 100 }
  var world = World.of(seed, network, Device { id: 0, ppm: child.ppm, jitter: 35us }, [schedule])
  world.run(50 * schedule.lease)
  expect_no_lapse(world)
}

// What a child reports in its first 100 steps, if frames take no time and the clocks agree.
fn events_in_ideal_air(network: Network, device: Device, schedule: Schedule) -> List<Event> {
  var parent = Parent(network, boot: 1), child = Child(network, device, schedule)
  var now = 0s, events = List<Event>()
  for _ in 0..100 {
    step = child.step(now)
    events.extend(step.events)
    if step.frame is some(frame) {
      parent.receive(now, frame)
      while parent.step(now).transmission is some(sent) { child.receive(now, sent.frame) }
    } else {
      (:on_until(due) | :off_until(due)) = step.radio
      now = due
    }
  }

  events
}

test "a child stays attached on the shortest period" {
  network = Network { transit: 0s, reply_wait: 1us, parent_ppm: 20 }
  schedule = Schedule { period: 1us, width: 1us, lease: 1s }
  expect events_in_ideal_air(network, Device { ..sensor, jitter: 0s }, schedule)
    == [:attached(schedule)]
}

type Micros = Int where 1 <= it <= 100

test "rounding costs no child its promise" (
  clock: Quality,
  period: Micros,
  wait: Micros,
  spare: Micros,
) {
  network = Network { transit: 0s, reply_wait: wait * 1us, parent_ppm: clock.ppm }
  schedule = Schedule { period: period * 1us, width: 1us, lease: (2 * wait + spare) * 1us }
  device = Device { id: 0, ppm: clock.ppm, jitter: 0s }
  expect events_in_ideal_air(network, device, schedule) == [:attached(schedule)]
}
