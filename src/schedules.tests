const every_minute = Schedule { period: 1m, width: 20ms, lease: 10m, offset: 5s }
const promise = Promise { schedule: every_minute, until: 125s + 10ms }

test "a window includes its start and not its end" {
  first = Window { start: 5s, end: 5s + 20ms }
  expect promise.next_window(each(0s, 5s, 5s + 20ms - 1us)) == first
  expect promise.next_window(5s + 20ms) == Window { start: 65s, end: 65s + 20ms }
}

test "the last window ends with the promise" {
  expect promise.next_window(66s) == Window { start: 125s, end: 125s + 10ms }
  expect promise.next_window(125s + 10ms) is none
}

test "windows come before the offset too" {
  late = Promise { schedule: Schedule { ..every_minute, offset: 10m - 5ms }, until: 1h }
  expect late.next_window(0s) == Window { start: 0s, end: 15ms }
}

test "a frame that might outlast the window waits for the next" {
  expect promise.next_chance(5s + 14ms, 5ms)?.start == 5s + 14ms
  expect promise.next_chance(5s + 15ms, 5ms)?.start == 65s
  expect promise.next_chance(66s, 10ms) is none
}

test "in every small world, the next chance is the first that a search finds" {
  for period in 1..=5 {
    for width in 1..=period {
      for offset in 0..=6 {
        for transit in 0..width { search_small_world(period, width, offset, transit) }
      }
    }
  }
}

fn search_small_world(period: Int, width: Int, offset: Int, transit: Int) {
  until = 12
  var chances = List<Int>()
  for opens in (offset - 10 * period)..until by period {
    for time in max(opens, 0)..(min(opens + width, until) - transit) { chances.push(time) }
  }

  schedule = Schedule { period: period * 1us, width: width * 1us, lease: 1s, offset: offset * 1us }
  small = Promise { schedule, until: until * 1us }
  for from in 0..=until {
    found = small.next_chance(from * 1us, transit * 1us).map(chance => chance.start.micros())
    expect found == chances.filter(time => time >= from).first()
  }
}

test "the windows after a time are those that open later than it" {
  schedule = Schedule { period: 1m, width: 20ms, lease: 1h, offset: each(30s, 10m + 30s) }
  expect schedule.end_of_windows(each(0s, 30s - 1us), 3) == 150s + 20ms
  expect schedule.end_of_windows(each(30s, 30s + 10ms, 89s), 3) == 210s + 20ms
  expect schedule.end_of_windows(0s, Int.max_value()) is none
  expect schedule.end_of_windows(clocks.end_of_time, 2) is none
}

test "two windows can close before the end of time, though two periods can't" {
  schedule = Schedule { period: clocks.end_of_time * 2 / 3, width: 20ms, lease: 1h, offset: 1s }
  expect schedule.end_of_windows(0s, 2) == schedule.period + 1s + 20ms
}
