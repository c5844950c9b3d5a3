// The rules in NOTES.md, for a parent and several children at once. The World checks them.

import doze { Schedule }
import random

import ./nodes { Overheard }
import ./worlds { World, longest_retry }

// Two share their windows, one never sleeps, and one has a lease that's shorter than its period.
const schedules: List<Schedule> = [
  Schedule { period: 2s, width: 20ms, lease: 20s },
  Schedule { period: 4s, width: 6ms, lease: 30s },
  Schedule { period: 1s, width: 1s, lease: 10s, offset: 300ms },
  Schedule { period: 10s, width: 50ms, lease: 3s, offset: 7s },
]

type Four = u16 where it < 4
type Loss = none_lost | some_lost | all_lost
type Pause = instant | short | long

type Action =
  | send(Four, Pause, Bool)
  | propose(Four, Four)
  | reschedule(Four, Four)
  | leave(Four)
  | weather(Four, Loss, Loss)
  | change_temperature
  | sluggish(Bool)
  | restart_child(Four)
  | restart_parent
  | restore_latest
  | restore_older(Four)

table share(loss: Loss) -> F64 {
  :none_lost => 0.0
  :some_lost => 0.4
  :all_lost  => 1.0
}

table length(pause: Pause) -> Duration {
  :instant => 7ms
  :short   => 2s
  :long    => 25s
}

fn act(edit world: World, action: Action) {
  match action {
    :send(child, expires_in, has_topic) => {
      _ = world.send(child, length(expires_in), if has_topic { "heat" } else { none })
    }
    :propose(child, choice) => _ = world.propose(child, 20s, schedules[choice])
    :reschedule(child, choice) => world.reschedule(child, schedules[choice])
    :leave(child) => world.leave(child)
    :weather(child, up, down) => { world.set_loss(child, up: share(up), down: share(down)) }
    :change_temperature => world.change_temperature()
    :sluggish(is_sluggish) => world.is_parent_sluggish = is_sluggish
    :restart_child(child) => world.restart_child(child)
    :restart_parent => world.restart_parent()
    :restore_latest => world.restore_parent()
    :restore_older(skipped) => world.restore_parent(lost: skipped + 1)
  }
}

// Rule 10. Once frames get through, every child is attached on the schedule that it wants, every
// message has ended, and a new one is acknowledged by the child's next window. By rule 12, one
// that was told to leave has done so, and it's brought back first.
fn expect_all_to_recover(edit world: World) {
  world.is_parent_sluggish = false
  for child in 0..4 {
    act(edit world, :weather(u16(child), :none_lost, :none_lost))
  }

  world.run(longest_retry + 20s)
  expect world.ledger.letters.all(letter => letter.outcome is not none)

  for child in 0..4 {
    if world.nodes[child].is_staying() { continue }
    expect world.nodes[child].leaving.presence is :gone
      and world.schedule_at_parent(u16(child)) is none
    world.reschedule(u16(child), world.nodes[child].wanted)
    world.run(1s)
  }

  for child, node in world.nodes {
    expect node.child.schedule() == node.wanted
      and world.schedule_at_parent(u16(child)) == node.wanted
  }

  sent =
    [0, 1, 2, 3].map(child => world.send(u16(child), world.nodes[child].wanted.period * 11 / 10))
  world.run(12s)
  for id in sent {
    expect world.ledger.letters[id].outcome?.ending == :acknowledged
  }
}

test "the rules hold whatever happens" (seed: u16, patience: Four?, script: List<(Action, Pause)>) {
  set_time_limit(120s)
  var world = World(seed, ppm: [0, 100, 20_000][seed % 3], schedules, patience.map(n => Int(n) + 2))
  world.is_parent_saved = true
  for (action, pause) in script {
    act(edit world, action)
    world.run(length(pause))
  }

  expect_all_to_recover(edit world)
}

test "the rules hold for a busy hour in bad weather" {
  set_time_limit(120s)
  var world = World(1, ppm: each(100, 20_000), schedules)
  for child in 0..4 {
    act(edit world, :weather(u16(child), :some_lost, :some_lost))
  }

  for round in 0..1200 {
    child = u16(round % 4)
    for _ in 0..=round % 3 { act(edit world, :send(child, :long, round % 5 == 0)) }
    if round % 7 == 0 { act(edit world, :reschedule(child, u16(round / 7 % 4))) }
    if round % 11 == 0 { act(edit world, :propose(child, u16(round / 11 % 4))) }
    if round % 50 == 0 { world.change_temperature() }
    world.run(3s)
  }

  expect_all_to_recover(edit world)
  for ending in doze.Ending.all {
    expect world.ledger.letters.any(letter => letter.outcome?.ending == ending)
  }

  for node in world.nodes {
    Overheard { beacons, polls, replies } = node.log.overheard
    expect beacons > 0 and polls > 0 and replies > 0
  }
}

test "the rules hold when the parent keeps restarting in the middle of its mail" (seed: u16) {
  set_time_limit(120s)
  var world = World(seed, ppm: 100, schedules, patience: 2), rng = random.new(seed)
  world.is_parent_saved = true
  for child in 0..4 {
    act(edit world, :weather(u16(child), :some_lost, :some_lost))
  }

  falls_back = each(false, true)
  for _ in 0..200 {
    // A new schedule has the child call at once, so that the restart cuts into an exchange.
    child = u16(rng.below(4))
    act(edit world, :send(child, :long, rng.chance(0.2)))
    act(edit world, :reschedule(child, u16(rng.below(4))))
    world.run(if rng.chance(0.1) { 5s } else { rng.below(20_000) * 1us })
    world.restore_parent(lost: if falls_back and rng.chance(0.2) { 1 } else { 0 })
  }

  expect falls_back
    or world.ledger.letters.count(letter => letter.outcome?.ending == :acknowledged) > 50
  expect_all_to_recover(edit world)
}

test "the rules hold when children keep leaving and coming back in the middle of their calls" (
  seed: u16,
) {
  set_time_limit(120s)
  var world = World(seed, ppm: [0, 100, 20_000][seed % 3], schedules, patience: 2)
  var rng = random.new(seed)
  world.is_parent_saved = true
  for _ in 0..100 {
    child = u16(rng.below(4))
    act(edit world, :weather(child, Loss.all[rng.below(3)], Loss.all[rng.below(3)]))
    for _ in 0..4 {
      act(edit world, match rng.below(10) {
        0..=3 => :leave(child)
        4..=6 => :reschedule(child, u16(rng.below(4)))
        7..=8 => :send(child, :long, false)
        else => :restore_latest
      })

      world.run(if rng.chance(0.1) { 5s } else { rng.below(12_000) * 1us })
    }
  }

  expect world.nodes.any(node => node.log.events.has(:left))
  expect_all_to_recover(edit world)
}

test "a child leaves within a lease, whatever is lost" (
  seed: u16,
  up: Loss,
  down: Loss,
  tenths: u8,
) {
  var world = World(seed, ppm: 100, schedules)
  world.run(1s)
  for child in 0..4 { act(edit world, :weather(u16(child), up, down)) }
  world.run(100ms * tenths)
  child = u16(each(0..4))
  act(edit world, :send(child, :long, false))
  world.leave(child)
  world.run(schedules[child].lease + 100ms)  // Drift and the last wait for a reply add a little.
  expect world.nodes[child].leaving.presence is :gone and world.schedule_at_parent(child) is none
}

test "a sensor's radio is on for under a thousandth of the day, and mail still reaches it" {
  var world = World(1, ppm: 100, [Schedule { period: 1m, width: 20ms, lease: 1h }])
  for _ in 0..24 {
    _ = world.send(0, expires_in: 61s)
    world.run(1h)
  }

  expect world.ledger.letters.all(letter => letter.outcome?.ending == :acknowledged)
  expect world.nodes[0].log.time_on < 24h / 1000
}

test "a child that misses every beacon is lost only at the limit on drift, and gets mail after" {
  var world = World(each(1..9), ppm: 100, [Schedule { period: 1m, width: 20ms, lease: 48h }])
  world.run(1s)
  world.set_loss(0, up: 0.0, down: 1.0)
  silence = each(2h + 45m, 23h)  // Drift reaches the limit in 10,000 seconds.
  world.run(silence)
  expect world.nodes[0].log.events.has(:lost) == (silence > 10_000s)
  world.expect_recovery(expires_in: 61s)
}
