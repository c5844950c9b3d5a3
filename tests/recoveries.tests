// Children that hear their parent again after an outage, and those that it can't hear.

import doze { Device, Network, Patience, Schedule }

import ./airtimes { Crowd }

const network = Network { transit: 5ms, reply_wait: 30ms, parent_ppm: 20 }
const sensor = Device { id: 0, ppm: 100 }
const hourly = Schedule { period: 1m, width: 20ms, lease: 1h }

// They share one window.
fn crowd_of(size: Size, device: Device = sensor, schedule: Schedule = hourly) -> Crowd {
  Crowd(network, 3ms, device, schedule, size, spacing: 0s, apart: 15ms)
}

test "200 children renew and get their mail within a few periods of an outage" {
  set_time_limit(120s)
  var crowd = crowd_of(200)
  crowd.run_outage(29m + 30s, 39m + 30s)
  has_mail = each(true, false)
  if has_mail { crowd.send(stride: 1, length: 10m) }
  crowd.run_until(43m)
  expect crowd.acknowledged() == if has_mail { 200 } else { 0 }

  // A child that hadn't renewed by now would be lost at an hour.
  crowd.run_outage(43m, 61m)
  expect not crowd.has_lost_anyone()
}

test "no child of a crowd is lost after an outage, with a patience or without" {
  set_time_limit(120s)
  (size, patience, start, has_mail) = each<(Size, Patience?, Duration, Bool)>(
    (200, none, 29m + 30s, true),
    (200, none, 29m + 30s, false),
    (400, 3, 5m + 30s, false),
    (400, none, 5m + 30s, false),
  )

  var crowd = crowd_of(size, Device { ..sensor, patience })
  crowd.run_outage(start, start + 10m)
  if has_mail { crowd.send(stride: 1, length: 10m) }
  crowd.run_until(2h)
  expect not crowd.has_lost_anyone()
}

// From 5 min 30 s, mail waits for the one child, and all of its polls are lost.
fn unheard_child(schedule: Schedule) -> Crowd {
  var crowd = Crowd(network, 1ms, Device { ..sensor, patience: 3 }, schedule, 1, 0s, apart: 0s)
  crowd.run_until(5m + 30s)
  crowd.send_to(0, 100h)
  crowd.unheard.add(0)
  crowd
}

test "a child that every beacon names sleeps nearly always, though it isn't heard" {
  var crowd = unheard_child(Schedule { ..hourly, lease: 24h })
  before = crowd.time_on
  crowd.run_until(crowd.now + 3h)
  expect crowd.time_on - before < 100s
}

test "a child that hears nothing either sends at most 300 polls in two days" {
  var crowd = unheard_child(Schedule { ..hourly, lease: 24h })
  crowd.deaf.add(0)
  before = crowd.polls.size
  crowd.run_until(crowd.now + 48h)
  expect crowd.polls.size - before <= 300
}
