// When a child wakes, and what it promises about that. All times here are on the parent's clock.

import ./clocks { Length, Time }

// A window of `width` opens once in every `period`, and one of them opens at `offset`. The child
// promises to keep these windows for at most a `lease` at a time, and renews halfway through.
pub data Schedule { period: Length, width: Length, lease: Length, offset: Time = 0s }
  where width <= period

pub spec fn Schedule.is_open(self, time: Time) -> Bool {
  (time.micros() - @offset.micros()).floor_mod(@period.micros()) < @width.micros()
}

// When the last window to open by `time` closes, in microseconds.
pub spec fn Schedule.closing(self, time: Time) -> Int {
  time.micros() - (time.micros() - @offset.micros()).floor_mod(@period.micros()) + @width.micros()
}

// When `count` of the windows that open after `time` have closed. It's none past the end of time.
internal fn Schedule.end_of_windows(self, time: Time, count: Int) -> Time? {
  require count > 0
  claim every later: Time {
    (result is some(end) and end <= later)
      == (@closing(time) + count * @period.micros() <= later.micros())
  }

  last_opened = time - (time - @offset).micros().floor_mod(@period.micros()) * 1us
  Time.of(last_opened + count * @period + @width)
}

// A child's word that it will listen in each of a schedule's windows before `until`.
pub data Promise { schedule: Schedule, until: Time }

pub spec fn Promise.covers(self, time: Time) -> Bool { time < @until and @schedule.is_open(time) }

// Whether a frame that leaves at `time` is sure to arrive in that same promised window.
pub spec fn Promise.has_room(self, time: Time, transit: Time) -> Bool {
  time + transit < @until and (time + transit).micros() < @schedule.closing(time)
}

// From `start` up to, but not including, `end`.
pub data Window { start: Time, end: Time } where start < end

// The promised window that's open at `from`, or else the next one. It's cut short where the promise
// ends.
internal fn Promise.next_window(self, from: Time) -> Window? {
  claim if result is some(window) {
    from < window.end and every time: Time {
      if window.start <= time < window.end { @covers(time) }
    }
  }

  claim if result is some(window) {
    window.end <= @until and window.end - window.start <= @schedule.width
  }

  claim every time: Time {
    if time >= from and @covers(time) { result is some(window) and window.start <= time }
  }

  Schedule { period, width, offset, .. } = @schedule
  into_period = (from - offset).micros().floor_mod(period.micros()) * 1us
  opens = from - into_period + if into_period < width { 0s } else { period }
  if max(opens, from) >= @until { return none }
  Window { start: max(opens, 0s), end: min(opens + width, @until) }
}

// The next chance, at `from` or later, to send a frame that arrives in the window that it left in,
// even if it takes all of `transit`. Returns the time to send it and the end of that window.
internal fn Promise.next_chance(self, from: Time, transit: Time) -> Window? {
  claim if result is some(chance) {
    from <= chance.start and chance.start + transit < chance.end and every time: Time {
      if chance.start <= time < chance.end { @covers(time) }
    }
  }

  // It passes over no chance, and takes in no more than one window.
  claim every time: Time {
    if time >= from and @has_room(time, transit) { result is some(chance) and chance.start <= time }
  }

  claim if result is some(chance) {
    chance.end <= @until and chance.end.micros() <= @schedule.closing(chance.start)
  }

  window = try @next_window(try Time.of(from + transit))
  start = max(window.start, from)
  if start + transit < window.end { Window { start, end: window.end } } else { none }
}
