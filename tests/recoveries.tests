// Children that hear their parent again after an outage, and those that it can't hear.

import doze { Device, Network, Patience, Schedule }
import random

import ./crowds { Crowd }
import ./fixtures { network, sensor }

const hourly = Schedule { period: 1m, width: 20ms, lease: 1h }

test "200 children renew and get their mail within a few periods of an outage" {
  set_time_limit(120s)
  var crowd = Crowd.in_one_window(200, hourly)
  crowd.run_outage(29m + 30s, 39m + 30s)
  has_mail = each(true, false)
  if has_mail { crowd.send(stride: 1, expires_in: 10m) }
  crowd.run_until(43m)
  expect crowd.acknowledged() == if has_mail { 200 } else { 0 }

  // A child that hadn't renewed by now would be lost at an hour.
  crowd.run_outage(43m, 61m)
  expect not crowd.has_lost_anyone()
}

test "no child of a crowd is lost after an outage, with a patience or without" {
  set_time_limit(120s)
  (size, patience, start, has_mail) = each<(Size, Patience?, Duration, Bool)>(
    (200, none, 29m + 30s, true),
    (200, none, 29m + 30s, false),
    (400, 3, 5m + 30s, false),
    (400, none, 5m + 30s, false),
  )

  var crowd = Crowd.in_one_window(size, hourly, Device { ..sensor, patience })
  crowd.run_outage(start, start + 10m)
  if has_mail { crowd.send(stride: 1, expires_in: 10m) }
  crowd.run_until(2h)
  expect not crowd.has_lost_anyone()
}

// An outage may go one way only, and may outlast the leases. Child 0 has a longer one, so that the
// others, lost or not, have its beacons to hear.
test "once children hear their parent, no outage that's over keeps them from it" (seed: u16) {
  set_time_limit(120s)
  var rng = random.new(seed)
  period = [1s, 10s, 1m][rng.below(3)]
  schedule = Schedule { period, width: 20ms, lease: 20 * period }
  device = Device { ..sensor, patience: if rng.chance(0.5) { 3 } else { none } }
  var crowd = Crowd.in_one_window(1 + rng.below(60), schedule, device)
  crowd.children[0].reschedule(Schedule { ..schedule, lease: 24h })
  crowd.run_until(5 * period + period / 2)

  lost_ways = 1 + rng.below(3)
  if lost_ways != 1 { crowd.deaf = crowd.ids() }
  if lost_ways != 2 { crowd.unheard = crowd.ids() }
  crowd.run_until(crowd.now + period * rng.below(2000) / 100)
  crowd.deaf.clear()
  crowd.unheard.clear()

  with_mail = crowd.ids().keys().filter(_ => rng.chance(0.5))
  for id in with_mail { crowd.send_to(id, 1h) }
  crowd.run_until(crowd.now + 3 * period)
  expect crowd.acknowledged() == with_mail.size
  expect crowd.children.all(child => child.schedule() is not none)

  // None is so late with its renewal that it could be lost in the next few periods.
  reported = crowd.events.size
  crowd.run_outage(crowd.now, crowd.now + 6 * period)
  expect crowd.events.size == reported
}

// Its neighbor has a beacon in each of its waits for a reply.
test "a child that isn't heard spends little on calls, however many beacons it hears" {
  set_time_limit(120s)
  period = each(200ms, 1s, 10s, 1m)
  var crowd = Crowd.in_one_window(2, Schedule { ..hourly, period })
  crowd.children[1].reschedule(Schedule { ..hourly, period: 20ms, width: 6ms })
  crowd.run_until(1s)
  crowd.send_to(0, 1h)
  crowd.unheard.add(0)
  length = max(2m, 10 * period)
  crowd.run_until(1s + length)

  // That's three waits in each period, and a hundredth of the time.
  calls = crowd.polls.count(((_, id)) => id == 0)
  expect calls <= 3 * (length / period) + length / 100 / network.reply_wait
}

// From 5 min 30 s, mail waits for the one child, and all of its polls are lost.
fn unheard_child(schedule: Schedule) -> Crowd {
  var crowd = Crowd(network, 1ms, Device { ..sensor, patience: 3 }, schedule, 1, 0s, apart: 0s)
  crowd.run_until(5m + 30s)
  crowd.send_to(0, 100h)
  crowd.unheard.add(0)
  crowd
}

test "a child that every beacon names sleeps nearly always, though it isn't heard" {
  var crowd = unheard_child(Schedule { ..hourly, lease: 24h })
  before = crowd.time_on
  crowd.run_until(crowd.now + 3h)
  expect crowd.time_on - before < 100s
}

test "a child that hears nothing either sends at most 300 polls in two days" {
  var crowd = unheard_child(Schedule { ..hourly, lease: 24h })
  crowd.deaf.add(0)
  before = crowd.polls.size
  crowd.run_until(crowd.now + 48h)
  expect crowd.polls.size - before <= 300
}
