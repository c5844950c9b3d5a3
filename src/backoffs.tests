test "pauses double up to the longest, and start again after a reset" (seed: u16) {
  var backoff = Backoff(seed, longest: 5s)
  for _ in 0..2 {
    for limit in [1s, 2s, 4s, 5s, 5s] { expect limit / 2 <= backoff.next_pause(1s) <= limit }
    backoff.reset()
  }
}

test "two children don't pause alike" {
  var one = Backoff(1, longest: 5s), other = Backoff(2, longest: 5s)
  expect one.next_pause(1s) != other.next_pause(1s)
}

test "pauses start again once in a thousand first limits, and otherwise from half a period" {
  var backoff = Backoff(1, longest: 1h)
  for (now, limit) in [(1h, 2s), (1h + 1000s - 1us, 30s), (1h + 1000s, 2s)] {
    for _ in 0..10 { _ = backoff.next_pause(1s) }
    backoff.shorten(now, first: 1s, period: 1m)
    expect limit / 2 <= backoff.next_pause(1s) <= limit
  }
}

test "after a reset, pauses can start again at once" {
  var backoff = Backoff(1, longest: 1h)
  for _ in 0..2 {
    for _ in 0..10 { _ = backoff.next_pause(1s) }
    backoff.shorten(1h, first: 1s, period: 1m)
    expect backoff.next_pause(1s) <= 2s
    backoff.reset()
  }
}
