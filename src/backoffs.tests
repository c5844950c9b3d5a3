test "pauses double up to the longest, and start again after a reset" (seed: u16) {
  var backoff = Backoff(seed, longest: 5s)
  for _ in 0..2 {
    for limit in [1s, 2s, 4s, 5s, 5s] { expect limit / 2 <= backoff.next_pause(1s) <= limit }
    backoff.reset()
  }
}

test "two children don't pause alike" {
  var one = Backoff(1, longest: 5s), other = Backoff(2, longest: 5s)
  expect one.next_pause(1s) != other.next_pause(1s)
}
