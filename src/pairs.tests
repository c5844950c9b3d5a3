import ./children { Device }
import ./networks { Network }

// The claims on a Pair would say nothing if no frame could ever land in one.
test "a pair can attach, sleep, and meet again in a window" {
  network = Network { transit: 5ms, reply_wait: 30ms, parent_ppm: 20 }
  schedule = Schedule { period: 1m, width: 20ms, lease: 1h }
  child = Child(network, Device { id: 1, ppm: 100 }, schedule)
  var pair = Pair(Parent(network, boot: 7), child, Instant { parent: 1s, child: 0s })
  for serial in 0..2 {
    pair.step_child()
    pair.land_at_parent(serial)
    pair.step_parent()
    pair.land_at_child(serial)
  }

  pair.step_child()
  expect pair.parent.schedule_of(1) == schedule and pair.child.schedule() == schedule
  expect pair.radio is :off_until(wake) and 58s < wake < 59s

  pair.send(1, "hello", deadline: 1h, topic: none)
  pair.pass_time(Instant { parent: 1m, child: 59s + 5ms })
  pair.step_parent()
  pair.land_at_child(2)
  pair.step_child()
  expect pair.polls.has(2)
}
