import ./children { Device }

// The claims on a History would say nothing if no mail could ever get through one.
test "a message is handed over in one run of a history, and acknowledged in the next" {
  network = Network { transit: 5ms, reply_wait: 30ms, parent_ppm: 20 }
  schedule = Schedule { period: 1m, width: 20ms, lease: 1h }
  var history = History(network, boot: 1, Child(network, Device { id: 1, ppm: 100 }, schedule))
  history.send(0s, 1, "hello", deadline: 1h, topic: none)
  for boot in [2, 3] {
    history.step_child(0s)
    history.land_at_parent(0s, 0)
    history.step_parent(0s)
    history.land_at_child(0s, 0)
    history.restart(network, u32(boot), now: 0s, age: 1s)
  }

  expect history.handed == [0]
  expect history.outcomes == [Outcome { id: 0, child: 1, ending: :acknowledged, was_sent: true }]
}

test "with a saver, a message is handed over only once its sending has been stored" {
  network = Network { transit: 5ms, reply_wait: 30ms, parent_ppm: 20 }
  child =
    Child(network, Device { id: 1, ppm: 100 }, Schedule { period: 1m, width: 20ms, lease: 1h })
  var history = History(network, boot: 1, child, Saver(write: 100ms, wait: 1s))
  history.send(0s, 1, "hello", deadline: 1h, topic: none)
  is_stored = each(true, false)
  for index in 0..2 {
    now = 1s + index * 1ms
    history.step_child(now)
    history.land_at_parent(now, index)
    history.step_saver(now, is_stored)
    history.land_at_child(now, index)
    expect history.air.size > 0 and history.handed.size == if is_stored { index } else { 0 }
  }
}
