// Children that notice when their beacons stop.

import doze { ChildId, Device, Network, Schedule }

import ./crowds { Crowd }
import ./fixtures { network, sensor }
import ./worlds { World }

const impatient = Device { ..sensor, patience: 3 }

// Each child was sent a message with ten minutes to go, and the parent was then down for 30 s.
fn restored_crowd(device: Device, size: Size, spacing: Duration) -> Crowd {
  schedule = Schedule { period: 1m, width: 20ms, lease: 24h }
  var crowd = Crowd(network, 3ms, device, schedule, size, spacing, apart: 100ms)
  crowd.run_until(10m + 500ms)
  crowd.send(stride: 1, expires_in: 10m)
  crowd.restart_parent(30s)
  crowd
}

test "50 children get their mail within four minutes of a restore" {
  var crowd = restored_crowd(impatient, size: 50, spacing: 1m / 50)
  crowd.run_until(crowd.now + 4m)
  expect crowd.acknowledged() == 50
}

test "with no patience, their mail expires unsent" {
  var crowd = restored_crowd(sensor, size: 50, spacing: 1m / 50)
  crowd.run_until(20m + 500ms - 1us)
  expect crowd.outcomes == []
  crowd.run_until(20m + 500ms + 1us)
  expect crowd.outcomes.count(outcome => outcome.ending is :expired and not outcome.was_sent) == 50
}

test "1,000 children that share an offset don't swamp a restored parent" {
  set_time_limit(120s)
  var crowd = restored_crowd(impatient, size: 1000, spacing: 0s)
  crowd.run_until(crowd.now + 4m)
  expect crowd.acknowledged() == 1000

  var called = Set<ChildId>(), by_second = Map<Int, Int>()
  for (time, child) in crowd.polls {
    if time > 10m and called.add(child) { by_second.increment(time.seconds()) }
  }

  // Any one second is within two whole ones.
  expect called.size == 1000
  for second, calls in by_second { expect calls + (by_second.get(second + 1) else 0) <= 100 }
}

test "200 children whose windows fill the period get their mail after a restore, and settle down" {
  set_time_limit(120s)
  slow = Network { transit: 60ms, reply_wait: 360ms, parent_ppm: 20 }
  device = Device { ..sensor, patience: 2 }
  schedule = Schedule { period: 10s, width: 240ms, lease: 1h }
  var crowd = Crowd(slow, 50ms, device, schedule, size: 200, spacing: 50ms, apart: 1s)
  crowd.run_until(10m)
  crowd.send(stride: 1, expires_in: 5m)
  crowd.restart_parent(5s)
  crowd.run_until(25m)
  expect crowd.acknowledged() == 200 and crowd.polls.all(((time, _)) => time < 20m)
}

const on_the_half = Schedule { period: 1m, width: 20ms, lease: 1h, offset: 30s }

// One child attached in the first second, and then heard nothing until `end`.
fn deaf_until(end: Duration, uplink_loss: F64 = 0.0) -> World {
  var world = World.of(1, network, impatient, [on_the_half])
  world.run(1s)
  world.set_loss(0, up: uplink_loss, down: 1.0)
  world.run(end - 1s)
  world.set_loss(0, up: uplink_loss, down: 0.0)
  world
}

// It takes two to attach.
fn polls(world: World) -> Int {
  (world.nodes[0].log.last_poll?.serial else panic("no poll")) + 1
}

test "two lost beacons cost no call" {
  var world = deaf_until(91s)
  world.run(29m - 91s)
  expect polls(world) == 2
}

test "a third costs one, and neither side reports anything" {
  var world = deaf_until(150.01s)
  expect polls(world) == 2
  world.run(181s - 150.01s)
  expect polls(world) == 3
  world.run(25m)
  expect polls(world) == 3 and world.nodes[0].log.events == [:attached(on_the_half)]
  expect world.nodes[0].log.changes == [:attached(0, on_the_half)]
}

test "a child with a patience is lost no sooner, and sleeps through two days of silence" {
  length = each(1h - 1s, 1h + 1s, 48h + 1s)
  world = deaf_until(length, uplink_loss: 1.0)
  expect world.nodes[0].log.events.has(:lost) == (length > 1h)
  expect polls(world) < 300 and world.nodes[0].log.time_on < 130s
}

// The World also checks that no step asks for a save.
fn expect_same_polls(seed: Int, device: Device, schedules: [Schedule], periods: Int) {
  var world = World.of(seed, network, device, schedules)
  var without = World.of(seed, network, Device { ..device, patience: none }, schedules)
  for _ in 0..periods {
    world.run(schedules[0].period)
    without.run(schedules[0].period)
    expect world.nodes.map(node => node.log.last_poll)
      == without.nodes.map(node => node.log.last_poll)
  }
}

test "in two days with nothing lost, a child sends just the polls that it would with no patience" {
  expect_same_polls(1, impatient, [on_the_half], periods: 48 * 60)
}

// Each child overhears beacons that left just before its own, and may arrive after it.
test "a child whose beacons all arrive sends no more polls, whatever its clock" (seed: u16) {
  set_time_limit(120s)
  device = Device { ..sensor, ppm: each(0, 100, 20_000, 500_000), jitter: 35us, patience: 2 }
  (period, width) = each((1s, 20ms), (1s, 1s), (6ms, 6ms))
  schedules = [0ms, 1ms, 4ms].map(offset => Schedule { period, width, lease: 30 * period, offset })
  expect_same_polls(seed, device, schedules, periods: 50)
}
