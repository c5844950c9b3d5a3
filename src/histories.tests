import ./children { Device }

// The claims on a History would say nothing if no mail could ever get through one.
test "a message is handed over in one run of a history, and acknowledged in the next" {
  network = Network { transit: 5ms, reply_wait: 30ms, parent_ppm: 20 }
  schedule = Schedule { period: 1m, width: 20ms, lease: 1h }
  var history = History(network, boot: 1, Child(network, Device { id: 1, ppm: 100 }, schedule))
  history.send(0s, 1, "hello", deadline: 1h, topic: none)
  for boot in [2, 3] {
    history.step_child(0s)
    history.land_at_parent(0s, 0)
    history.step_parent(0s)
    history.land_at_child(0s, 0)
    history.restart(network, u32(boot), now: 0s, age: 1s)
  }

  expect history.handed == [0]
  expect history.outcomes == [Outcome { id: 0, child: 1, ending: :acknowledged, was_sent: true }]
}
