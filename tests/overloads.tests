// A parent whose radio is never idle.

import doze { Device, Network, Schedule }
import sim
import tasks

import ./crowds { Crowd }
import ./fixtures { sensor }

// A window opens each time that the radio is free, and the children start `apart` from each other.
fn full_crowd(network: Network, airtime: Duration, schedule: Schedule, apart: Duration) -> Crowd {
  Crowd(network, airtime, sensor, schedule, schedule.period / airtime, spacing: airtime, apart)
}

// Sends a message to one child in each `stride`, and returns how many were acknowledged.
fn deliver(edit crowd: Crowd, stride: Int, expires_in: Duration) -> Int {
  crowd.send(stride, expires_in)
  crowd.run_until(crowd.now + expires_in)
  crowd.acknowledged()
}

test "200 children on a slow radio all get their mail, though their windows fill the period" {
  set_time_limit(120s)
  network = Network { transit: 60ms, reply_wait: 360ms, parent_ppm: 20 }
  var crowd =
    full_crowd(network, 50ms, Schedule { period: 10s, width: 240ms, lease: 1h }, apart: 1s)
  crowd.run_until(10m)
  expect deliver(edit crowd, stride: 1, expires_in: 5m) == 200
}

test "mail gets through among 500 children whose windows fill each second" {
  set_time_limit(120s)
  var crowd =
    full_crowd(fixtures.network, 2ms, Schedule { period: 1s, width: 20ms, lease: 1h }, apart: 40ms)
  crowd.run_until(1m)
  expect deliver(edit crowd, stride: 10, expires_in: 30s) == 50
}

// Whether making a network with a transit of 60 ms and this reply wait panics.
fn is_refused(reply_wait: Duration) -> Bool {
  sim.allow_panics(1)
  _ = tasks.isolated(() => Network { transit: 60ms, reply_wait, parent_ppm: 20 }) catch _ {
    return true
  }

  false
}

test "a reply wait of four transits or less is refused" {
  reply_wait = each(120ms, 150ms, 181ms, 240ms, 240ms + 1us, 241ms)
  expect is_refused(reply_wait) == (reply_wait <= 240ms)
}

test "with a reply wait of just over four transits, 200 children attach and get their mail" {
  set_time_limit(120s)
  network = Network { transit: 60ms, reply_wait: 241ms, parent_ppm: 20 }
  schedule = Schedule { period: 10s, width: 240ms, lease: 1h }
  var crowd = Crowd(network, each(50ms, 60ms), sensor, schedule, 200, spacing: 50ms, apart: 1s)
  crowd.run_until(10m)
  expect deliver(edit crowd, stride: 1, expires_in: 5m) == 200
}
