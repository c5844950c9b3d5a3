// A parent whose saves take too long to write for a frame to wait for them.

import doze { Device, MessageId, Network, Outcome, Schedule }

import ./airtimes { Crowd }

const network = Network { transit: 5ms, reply_wait: 30ms, parent_ppm: 20 }
const sensor = Device { id: 0, ppm: 100 }
const every_minute = Schedule { period: 1m, width: 20ms, lease: 24h }

fn one_child(write: Duration, device: Device = sensor) -> Crowd {
  var crowd = Crowd(network, 1ms, device, every_minute, size: 1, spacing: 0s, apart: 0s)
  crowd.write = write
  crowd
}

fn acknowledged_ids(crowd: Crowd) -> List<MessageId> {
  crowd.outcomes.filter(outcome => outcome.ending is :acknowledged).map(outcome => outcome.id)
}

test "mail that's sent just as each window opens gets through" {
  var crowd = one_child(write: each(10ms, 100ms))
  for minute in 1..=60 {
    crowd.run_up_to(minute * 1m)
    crowd.send_to(0, 10m)
  }

  crowd.run_until(71m)
  expect crowd.acknowledged() == 60
}

test "one lost beacon costs one message" {
  var crowd = one_child(write: each(10ms, 100ms))
  for minute in 1..=60 {
    crowd.run_until(minute * 1m + 30s)
    crowd.send_to(0, 90s)
    if minute == 1 { crowd.run_outage(2m - 1s, 2m + 1s) }
  }

  crowd.run_until(63m)
  expect crowd.outcomes[0] == Outcome { id: 0, child: 0, ending: :expired, was_sent: false }
  expect acknowledged_ids(crowd) == List.filled_by(59, at => at + 1)
}

test "updates on a topic get through after an outage" {
  var crowd = one_child(write: each(10ms, 100ms), Device { ..sensor, patience: 3 })
  crowd.run_outage(5m + 30s, 15m + 30s)
  for _ in 0..120 {
    crowd.send_to(0, 10m, topic: "heat")
    crowd.run_until(crowd.now + 1m)
  }

  expect acknowledged_ids(crowd).filter(id => id >= 3) == List.filled_by(117, at => at + 3)
  handed = crowd.events.filter(((_, event)) => event is :mail(_, _))
  expect handed == acknowledged_ids(crowd).map(id => (u16(0), doze.Event.mail(id, "hello".bytes)))
}
