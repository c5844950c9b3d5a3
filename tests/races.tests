// Things that happen within a transit or two of each other. The World checks the rules in NOTES.md
// meanwhile.

import doze { Device, Network, Schedule }

import ./worlds { World }

// The parent's clock is exact, so that a window opens at each whole second of true time.
const network = Network { transit: 5ms, reply_wait: 30ms, parent_ppm: 0 }
const sensor = Device { id: 0, ppm: 100 }
const every_second = Schedule { period: 1s, width: 20ms, lease: 1m }

type Lead = Int where 1 <= it <= 8  // In milliseconds.

test "mail comes in its next window, whenever the child's own calls fall" (
  seed: u16,
  call_to_mail: Lead,
  mail_to_window: Lead,
) {
  var world = World.of(seed, network, sensor, [every_second])
  world.run(1s - (call_to_mail + mail_to_window) * 1ms)
  for round in 1..=50 {
    world.reschedule(0, Schedule { ..every_second, lease: 1m + round * 1s })
    world.run(call_to_mail * 1ms)
    id = world.send(0, patience: 100ms)
    world.run(1s - call_to_mail * 1ms)
    expect world.letters[id].outcome?.ending == :acknowledged
  }
}
