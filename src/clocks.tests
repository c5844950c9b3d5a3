const crystals = Tolerance { parent_ppm: 20, child_ppm: 80, jitter: 1ms, transit: 5ms }
const sync = Sync { sent: 1000s, heard: 7s, tolerance: crystals }

test "right after a sync, only the transit and the jitter are in doubt" {
  expect sync.earliest(1000s + 5ms) == 7s - 1ms
  expect sync.latest(1000s) == 7s + 1ms
}

test "the doubt grows by both tolerances, each way" {
  // 100 ppm of 100 s is 10 ms.
  expect sync.earliest(1100s + 5ms) == 107s - 1ms - 10ms
  expect sync.latest(1100s) == 107s + 1ms + 10_001us
  expect sync.parent_at_least(107s + 1ms) == 1100s - 10ms
  expect sync.parent_at_most(107s - 1ms) == 1100s + 5ms + 10_001us
}

test "perfect clocks differ only by where they started" (time: Time) {
  perfect = Tolerance { parent_ppm: 0, child_ppm: 0, jitter: 0s, transit: 0s }
  exact = Sync { sent: 3s, heard: 5s, tolerance: perfect }
  expect exact.earliest(time) == time + 2s and exact.latest(time) == time + 2s
  expect exact.parent_at_least(time) == time - 2s and exact.parent_at_most(time) == time - 2s
}

test "the worst clocks don't overflow in a thousand years" {
  worst = Tolerance { parent_ppm: 500_000, child_ppm: 500_000, jitter: 0s, transit: 0s }
  start = Sync { sent: 0s, heard: 0s, tolerance: worst }
  expect start.earliest(end_of_time) == end_of_time / 3
  expect start.latest(end_of_time) == end_of_time * 3
}
