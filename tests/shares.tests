// More children with mail than the beacons of their window can name.

import doze { Device, Network, Schedule }

import ./airtimes { Crowd }

const network = Network { transit: 5ms, reply_wait: 30ms, parent_ppm: 20 }

// They share one window, and have all attached.
fn crowd_of(size: Size, width: Duration) -> Crowd {
  schedule = Schedule { period: 1m, width, lease: 24h }
  var crowd = Crowd(network, 3ms, Device { id: 0, ppm: 100 }, schedule, size, 0s, apart: 15ms)
  crowd.run_until(5m + 30s)
  crowd
}

test "300 children in one window each get a message a minute" {
  set_time_limit(120s)
  var crowd = crowd_of(300, width: 20ms)
  for _ in 0..60 {
    crowd.send(stride: 1, length: 10m)
    crowd.run_until(crowd.now + 1m)
  }

  crowd.run_until(crowd.now + 10m)
  expect crowd.acknowledged() == 18_000 and not crowd.has_lost_anyone()
}

test "neighbors that are out of range with mail waiting don't shut a child out" {
  set_time_limit(120s)
  (size, width, stays) = each((300, 20ms, 0), (300, 20ms, 150), (300, 20ms, 299), (52, 8ms, 51))
  var crowd = crowd_of(size, width)
  crowd.deaf = crowd.ids()
  crowd.deaf.swap_remove(u16(stays))
  crowd.unheard = crowd.deaf
  crowd.send(stride: 1, length: 1h)
  crowd.run_until(8m + 30s)
  expect crowd.outcomes.map(outcome => (Int(outcome.child), outcome.ending))
    == [(stays, :acknowledged)]
}
