// A parent whose saves take too long to write for a frame to wait for them.

import doze { Device, MessageId, Network, Outcome, Schedule }
import random

import ./crowds { Crowd }
import ./fixtures { network, sensor }

const every_minute = Schedule { period: 1m, width: 20ms, lease: 24h }

fn one_child(write: Duration, device: Device = sensor) -> Crowd {
  var crowd = Crowd(network, 1ms, device, every_minute, size: 1, spacing: 0s, apart: 0s)
  crowd.set_write(write)
  crowd.is_deaf_in_writes = each(false, true)
  crowd
}

fn acknowledged_ids(crowd: Crowd) -> List<MessageId> {
  crowd.outcomes.filter(outcome => outcome.ending is :acknowledged).map(outcome => outcome.id)
}

test "mail that's sent just as each window opens gets through" {
  var crowd = one_child(write: each(10ms, 100ms))
  for minute in 1..=60 {
    crowd.run_up_to(minute * 1m)
    crowd.send_to(0, 10m)
  }

  crowd.run_until(71m)
  expect crowd.acknowledged() == 60
}

test "one lost beacon costs one message" {
  var crowd = one_child(write: each(10ms, 100ms))
  for minute in 1..=60 {
    crowd.run_until(minute * 1m + 30s)
    crowd.send_to(0, 90s)
    if minute == 1 { crowd.run_outage(2m - 1s, 2m + 1s) }
  }

  crowd.run_until(63m)
  expect crowd.outcomes[0] == Outcome { id: 0, child: 0, ending: :expired, was_sent: false }
  expect acknowledged_ids(crowd) == List.filled_by(59, at => at + 1)
}

test "updates on a topic get through after an outage" {
  var crowd = one_child(write: each(10ms, 100ms), Device { ..sensor, patience: 3 })
  crowd.run_outage(5m + 30s, 15m + 30s)
  for _ in 0..120 {
    crowd.send_to(0, 10m, topic: "heat")
    crowd.run_until(crowd.now + 1m)
  }

  expect acknowledged_ids(crowd).filter(id => id >= 3) == List.filled_by(117, at => at + 3)
  handed = crowd.events.filter(((_, event)) => event is :mail(_, _))
  expect handed == acknowledged_ids(crowd).map(id => (u16(0), doze.Event.mail(id, "hello".bytes)))
}

const brisk = Schedule { period: 10s, width: 20ms, lease: 200s }

// Sends each child a message `phase` after the first window opens, and runs to half a period after.
fn play_round(edit crowd: Crowd, round: Int, phase: Duration, topic: Str?) {
  opens = 600s + round * brisk.period
  crowd.run_up_to(opens + phase)
  for id in 0..crowd.children.size { crowd.send_to(u16(id), 1h, topic) }
  crowd.run_until(opens + brisk.period / 2)
}

// Each period's mail is sent at the same point in it, which is within a write or two of the
// windows. It may follow an outage that has left the children lost, and pausing for many periods.
test "slow saves cost no window its beacon, and shut no mail out" (seed: u16) {
  set_time_limit(120s)
  var rng = random.new(seed)
  (size, spacing) = (1 + rng.below(6), [0s, 30ms, 300ms][rng.below(3)])
  var crowd =
    Crowd(network, 1ms, Device { ..sensor, longest_retry: 1m }, brisk, size, spacing, 15ms)
  write = [4ms, 10ms, 100ms, 200ms][rng.below(4)]
  crowd.set_write(write)
  crowd.is_deaf_in_writes = each(false, true)
  phase = write * rng.between(-4, 4) / 2
  topic: Str? = if rng.chance(0.5) { "heat" } else { none }
  crowd.run_outage(5s, if rng.chance(0.5) { 5s } else { 595s })

  // A lost child whose poll comes during a write has to try again, so they're given several tries.
  var round = 0
  while round == 0 or crowd.children.any(child => child.schedule() is none) {
    expect round < 60
    play_round(edit crowd, round, phase, topic)
    round += 1
  }

  (settled, rounds) = (crowd.transmissions.size, round + 20)
  for later in round..rounds { play_round(edit crowd, later, phase, topic) }
  beacons = crowd.transmissions[settled..].filter(sent => sent.frame is :beacon(_))
  for id in 0..size { expect beacons.count(sent => sent.to.has(u16(id))) == 20 }

  // An update that comes while its child is fetching the last one takes that one's place.
  crowd.run_until(crowd.now + 2 * brisk.period)
  for id in 0..size {
    got = crowd.outcomes.count(outcome => outcome.child == id and outcome.ending is :acknowledged)
    handed = crowd.events.count(((child, event)) => child == id and event is :mail(_, _))
    expect if topic is none { got == rounds } else { handed >= 10 }

    // An update whose acknowledgment was lost in a write ends as replaced.
    expect got >= 10 or crowd.is_deaf_in_writes
  }
}

test "where windows leave no time for a write, no child's mail is shut out" {
  set_time_limit(120s)
  var crowd = Crowd(network, 1ms, sensor, brisk, size: 200, spacing: 50ms, apart: 15ms)
  crowd.set_write(100ms)
  for round in 1..=20 {
    crowd.run_up_to(round * brisk.period)
    for id in 0..4 { crowd.send_to(u16(id), 1m) }
  }

  crowd.run_until(crowd.now + 1m)
  expect crowd.acknowledged() == 80 and not crowd.has_lost_anyone()
}

test "mail that comes faster than it can be saved shuts no other mail out" {
  set_time_limit(120s)
  var crowd = Crowd(network, 1ms, sensor, brisk, size: 1, spacing: 0s, apart: 0s)
  crowd.set_write(100ms)
  crowd.run_until(5s)
  crowd.send_to(0, 1m)

  // Each of these replaces the last, whether it's for this child or for one that isn't there.
  child = u16(each(0, 1))
  while crowd.now < 20s {
    crowd.send_to(child, 1m, topic: "heat")
    crowd.run_until(crowd.now + 1ms)
  }

  expect acknowledged_ids(crowd) == [0]
}

// The parent restarts during the children's calls, when it often owes a save.
test "with slow saves, restarts repeat no message, and each ends once and truly" (seed: u16) {
  set_time_limit(120s)
  var rng = random.new(seed)
  schedule = Schedule { ..brisk, period: 1s }
  var crowd = Crowd(network, 1ms, Device { ..sensor, patience: 2 }, schedule, 3, 30ms, apart: 15ms)
  crowd.set_write([10ms, 100ms][rng.below(2)])
  crowd.is_deaf_in_writes = each(false, true)
  crowd.send_to(0, 1m)
  for round in 1..=20 {
    crowd.run_until(round * 10s - rng.below(200) * 1ms)
    for _ in 0..rng.below(6) {
      topic: Str? = if rng.chance(0.5) { "heat" } else { none }
      crowd.send_to(u16(rng.below(3)), [300ms, 1m][rng.below(2)], topic)
    }

    crowd.run_until(crowd.now + rng.below(1000) * 1ms)
    crowd.restart_parent(10ms)
  }

  crowd.run_until(crowd.now + 2m)
  ids = crowd.outcomes.map(outcome => outcome.id).sorted()
  expect ids == List.filled_by(ids.size, id => id) and crowd.acknowledged() > 0
  expect crowd.parent.save().size == doze.Parent(network, boot: 1).save().size
  for outcome in crowd.outcomes {
    handed = crowd.events.count(((_, event)) => event is :mail(id, _) and id == outcome.id)
    expect if outcome.ending is :acknowledged { handed == 1 } else { handed <= 1 }
    expect outcome.was_sent or handed == 0
  }
}
