import ./clocks { Tolerance }
import ./schedules { Schedule }

// The child's clock is 1000 s ahead of its parent's, and the two drift by 100 ppm at most.
const tolerance = Tolerance { parent_ppm: 0, child_ppm: 100, jitter: 1ms, transit: 0s }
const sync = Sync { sent: 0s, heard: 1000s, tolerance }
const slow = Schedule { period: 100s, width: 20ms, lease: 1h }
const fast = Schedule { period: 30s, width: 20ms, lease: 1h }

fn promises_of(made: [Promise]) -> Promises {
  var promises = Promises()
  for promise in made { promises.add(promise) }
  promises
}

test "each window since the last sync is wider than the one before" {
  promises = promises_of([Promise { schedule: slow, until: 1h }])
  expect promises.next_wake(sync, 1001s) == Wake { start: 1100s - 11ms, end: 1100s + 31_002us }
  expect promises.next_wake(sync, 1101s) == Wake { start: 1200s - 21ms, end: 1200s + 41_002us }

  fresh = Sync { ..sync, sent: 100s, heard: 1100s }
  expect promises.next_wake(fresh, 1101s) == Wake { start: 1200s - 11ms, end: 1200s + 31_002us }
}

test "a wake lasts until its window has surely closed" {
  promises = promises_of([Promise { schedule: slow, until: 101s }])
  expect promises.next_wake(sync, 1100s + 31_001us)?.end == 1100s + 31_002us
  expect promises.next_wake(sync, 1100s + 31_002us) is none
}

test "a child with two promises wakes for the windows of both" {
  promises =
    promises_of([Promise { schedule: slow, until: 1h }, Promise { schedule: fast, until: 2m }])

  var now = 1001s, windows = List<Int>()
  while windows.size < 6 and promises.next_wake(sync, now) is some(wake) {
    windows.push((wake.end - 1000s).seconds())
    now = wake.end
  }

  expect windows == [30, 60, 90, 100, 200, 300]
}

test "a shorter promise doesn't cut short a longer one" {
  promises =
    promises_of([Promise { schedule: slow, until: 1h }, Promise { schedule: slow, until: 1s }])
  expect promises.all == [Promise { schedule: slow, until: 1h }]
}

test "a promise is forgotten once it has run out" {
  var promises = promises_of([Promise { schedule: slow, until: 1h }])
  promises.drop_ended(1h - 1us)
  expect promises.all.size == 1
  promises.drop_ended(1h)
  expect promises.all == []
}

test "at the horizon, drift has widened a window by a twentieth of its period" {
  reach = horizon(slow.period, tolerance, reply_wait: 30ms)
  expect reach == 25_000s - 10ms
  expect sync.latest(reach) - sync.earliest(reach) == 5s - 2us + 2 * tolerance.jitter
}

test "perfect clocks have no horizon" {
  expect horizon(each(1us, 1s), Tolerance { ..tolerance, child_ppm: 0 }, 30ms) == end_of_time
}

test "only a clock that passes the limit within ten periods or twenty reply waits is excepted" {
  expect horizon(1s, Tolerance { ..tolerance, child_ppm: 2500 }, 30ms) == 10s - 400us
  expect horizon(1s, Tolerance { ..tolerance, child_ppm: 2501 }, 30ms) == 10s
  expect horizon(1s, tolerance, reply_wait: 12.5s) == 250s - 10ms
  expect horizon(1s, tolerance, reply_wait: 12.5s + 1us) == 250s + 20us
}
