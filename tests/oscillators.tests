// A clock that drifts. True time is a count of microseconds, which no device ever sees.

const million = 1_000_000

pub type Oscillator {
  tick: Int,   // Readings are rounded down to this many microseconds.
  since: Int,  // The true time at which the rate last changed.
  count: Int,  // What it had counted by then, in millionths of a microsecond.
  error_ppm: Int = 0,
}

// It reads `start` at the true time `now`.
pub fn Oscillator.new(now: Int, start: Duration, tick: Duration) -> Oscillator {
  Oscillator { tick: tick.micros(), since: now, count: start.micros() * million }
}

fn Oscillator.count_at(self, now: Int) -> Int { @count + (now - @since) * (million + @error_ppm) }

pub fn Oscillator.set_error(edit self, now: Int, error_ppm: Int) {
  @count = @count_at(now)
  @since = now
  @error_ppm = error_ppm
}

pub fn Oscillator.read(self, now: Int) -> Duration {
  @count_at(now) / million / @tick * @tick * 1us
}

// The true time at which it first reads `time` or more, at its present rate.
pub fn Oscillator.reaches(self, time: Duration) -> Int {
  @since + (time.micros().round_up(@tick) * million - @count).ceil_div(million + @error_ppm)
}

test "an oscillator gains by its error, and a timer fires on the first tick that's late enough" {
  var clock = Oscillator(0, start: 5s, tick: 30us)
  clock.set_error(1_000_000, 100)
  expect clock.read(11_000_000) == 16s + 980us
  at = clock.reaches(20s)
  expect clock.read(at - 1) < 20s <= clock.read(at)
}
