// Things that happen within a transit or two of each other. The World checks the rules in NOTES.md
// meanwhile.

import doze { Child, Device, Frame, Network, Parent, Schedule, Time }
import random

import ./fixtures { network, sensor }
import ./worlds { World }

// The parent's clock is exact, so that a window opens at each whole second of true time.
const exact_network = Network { ..network, parent_ppm: 0 }
const every_second = Schedule { period: 1s, width: 20ms, lease: 1m }

type Lead = Int where 1 <= it <= 8  // In milliseconds.

test "mail comes in its next window, whenever the child's own calls fall" (
  seed: u16,
  call_to_mail: Lead,
  mail_to_window: Lead,
) {
  var world = World.of(seed, exact_network, sensor, [every_second])
  world.run(1s - (call_to_mail + mail_to_window) * 1ms)
  for round in 1..=50 {
    world.reschedule(0, Schedule { ..every_second, lease: 1m + round * 1s })
    world.run(call_to_mail * 1ms)
    id = world.send(0, expires_in: 100ms)
    world.run(1s - call_to_mail * 1ms)
    expect world.ledger.letters[id].outcome?.ending == :acknowledged
  }
}

fn poll_from(edit child: Child, now: Time) -> Frame { child.step(now).frame else panic("no poll") }

fn frame_from(edit parent: Parent, now: Time) -> Frame? { parent.step(now).transmission?.frame }

test "a reply to a poll from before a child's restart confirms nothing after it" {
  var parent = Parent(exact_network, boot: 1), child = Child(exact_network, sensor, every_second)
  parent.receive(100ms, poll_from(edit child, 100ms))
  child.receive(100ms, frame_from(edit parent, 100ms) else panic("no reply"))
  parent.receive(100ms, poll_from(edit child, 100ms))

  // The child restarts on another schedule, and the parent is slow to answer that second poll.
  moved = Schedule { ..every_second, offset: 500ms }
  child = Child(exact_network, sensor, moved)
  stale = frame_from(edit parent, each(109ms, 110ms)) else panic("no reply")
  parent.receive(110ms, poll_from(edit child, 110ms))
  if frame_from(edit parent, 110ms) is some(reply) { child.receive(110ms, reply) }

  _ = child.step(110ms)  // If it sends a promise now, that's lost.
  child.receive(112ms, stale)
  expect child.step(112ms).events == [] and child.schedule() is none
}

// In milliseconds, from just over a transit to just over a reply wait.
type Restart = Int where 6 <= it <= 31

test "the rules hold however soon and however often a child restarts" (seed: u16, length: Restart) {
  var world = World.of(seed, exact_network, sensor, [every_second]), rng = random.new(seed)
  world.is_parent_sluggish = each(true, false)
  world.set_loss(0, up: each(0.0, 0.3), down: 0.0)
  for _ in 0..500 {
    world.restart_child(0, length * 1ms)
    world.run(length * 1ms + rng.below(40_000) * 1us)
  }

  world.is_parent_sluggish = false
  world.set_loss(0, up: 0.0, down: 0.0)
  world.run(200ms)
  world.expect_recovery(expires_in: 1.1s)
}
