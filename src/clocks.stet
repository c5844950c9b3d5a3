// What a child can know of its parent's clock, given that both clocks drift.

// The arithmetic needs some bound to stay exact. This one is a thousand years.
pub const end_of_time = 24h * 365_250

// A reading of one device's own clock, counted from any start that it likes, such as its boot.
pub type Time = Duration where 0s <= it <= end_of_time

// A length of time that's more than nothing.
pub type Length = Duration where 0s < it <= end_of_time

// How fast or slow a clock may run, in parts per million. The limit is half of the true rate.
pub type Ppm = Int where 0 <= it <= 500_000

const million = 1_000_000

// All that keeps a child from knowing its parent's time exactly.
pub data Tolerance { parent_ppm: Ppm, child_ppm: Ppm, jitter: Time, transit: Time }

// A frame that left when the parent's clock read `sent` arrived when the child's read `heard`.
pub data Sync { sent: Time, heard: Time, tolerance: Tolerance }

// Whether the parent's clock could read `parent` at an instant when the child's reads `local`. One
// bound has the parent slow, the child fast and the frame instant, and the other has the opposite.
pub spec fn Sync.could_read(self, local: Time, parent: Time) -> Bool {
  Tolerance { parent_ppm, child_ppm, jitter, .. } = @tolerance
  counted = local.micros() - @heard.micros()
  passed = parent.micros() - @sent.micros()
  passed * (million + child_ppm) >= (counted - jitter.micros()) * (million - parent_ppm)
    and @may_have_reached(local, parent)
}

// The second of those bounds.
pub spec fn Sync.may_have_reached(self, local: Duration, parent: Duration) -> Bool {
  Tolerance { parent_ppm, child_ppm, jitter, transit } = @tolerance
  counted = local.micros() - @heard.micros()
  passed = parent.micros() - @sent.micros()
  (passed - transit.micros()) * (million - child_ppm)
    <= (counted + jitter.micros()) * (million + parent_ppm)
}

// The least that the parent's clock can read from when the child's reads `now`.
pub fn Sync.parent_at_least(self, now: Time) -> Duration {
  claim every local: Time {
    every parent: Time {
      if local >= now and @could_read(local, parent) { result <= parent }
    }
  }

  Tolerance { parent_ppm, child_ppm, jitter, .. } = @tolerance
  @sent + scale_down(now - @heard - jitter, million - parent_ppm, million + child_ppm)
}

// The most that the parent's clock can read when the child's reads `now`.
pub fn Sync.parent_at_most(self, now: Time) -> Duration {
  claim every parent: Time {
    if @could_read(now, parent) { parent <= result }
  }

  // It's too high only by rounding.
  claim @may_have_reached(now, result - 1us)

  Tolerance { parent_ppm, child_ppm, jitter, transit } = @tolerance
  @sent + transit + scale_up(now - @heard + jitter, million + parent_ppm, million - child_ppm)
}

// The soonest, on the child's clock, that the parent's can reach `time`.
pub fn Sync.earliest(self, time: Time) -> Duration {
  claim every local: Time {
    every parent: Time {
      if parent >= time and @could_read(local, parent) { result <= local }
    }
  }

  // It's too soon only by rounding.
  claim @may_have_reached(result + 1us, time)

  Tolerance { parent_ppm, child_ppm, jitter, transit } = @tolerance
  @heard - jitter + scale_down(time - @sent - transit, million - child_ppm, million + parent_ppm)
}

// When, on the child's clock, the parent's has surely reached `time`.
pub fn Sync.latest(self, time: Time) -> Duration {
  claim every now: Time { (result <= now) == (@parent_at_least(now) >= time) }

  @heard + @tolerance.outlast(time - @sent)
}

// Whether the parent has surely counted `length` once the child has counted `counted`.
pub spec fn Tolerance.has_outlasted(self, counted: Duration, length: Duration) -> Bool {
  (counted.micros() - @jitter.micros()) * (million - @parent_ppm)
    >= length.micros() * (million + @child_ppm)
}

// How long the child has to count to be sure that the parent has counted `length`.
pub fn Tolerance.outlast(self, length: Difference) -> Duration {
  claim @has_outlasted(result, length) and not @has_outlasted(result - 1us, length)

  scale_up(length, million + @child_ppm, million - @parent_ppm) + @jitter
}

// The most that drift lets the parent count while the child counts `counted`.
pub fn Tolerance.stretch(self, counted: Difference) -> Duration {
  scale_up(counted, million + @parent_ppm, million - @child_ppm)
}

// Whether drift over `span` of the parent's time, both ways together, is at most a twentieth of
// `length`. The child counts (1 + c) / (1 - p) of it at most, and (1 - c) / (1 + p) at least.
pub spec fn Tolerance.drifts_within_a_twentieth(self, span: Int, length: Duration) -> Bool {
  20 * 2 * million * (@child_ppm + @parent_ppm) * span
    <= length.micros() * ((million - @parent_ppm) * (million + @parent_ppm))
}

// How long after a sync, on the parent's clock, drift has moved `earliest` and `latest` apart by a
// twentieth of `length`. It's the end of time if it never does.
pub fn Tolerance.time_to_drift_a_twentieth(self, length: Time) -> Time {
  claim every span: Time {
    (span <= result) == @drifts_within_a_twentieth(span.micros(), length)
  }

  slowest_by_fastest = (million - @parent_ppm) * (million + @parent_ppm)
  both_ways = 2 * million * (@child_ppm + @parent_ppm)
  micros =
    length.micros().mul_div(slowest_by_fastest, 20 * both_ways, :floor) else return end_of_time
  min(micros, end_of_time.micros()) * 1us
}

// A few Times, added and subtracted.
pub type Difference = Duration where -2 * end_of_time <= it <= 2 * end_of_time

type Rate = Int where million / 2 <= it <= million * 3 / 2

fn scale_down(length: Difference, numerator: Rate, denominator: Rate) -> Duration {
  claim result.micros() * denominator <= length.micros() * numerator
  claim length.micros() * numerator < (result.micros() + 1) * denominator
  claim -6 * end_of_time <= result <= 6 * end_of_time

  (length.micros().mul_div(numerator, denominator, :floor) else never) * 1us
}

fn scale_up(length: Difference, numerator: Rate, denominator: Rate) -> Duration {
  claim (result.micros() - 1) * denominator < length.micros() * numerator
  claim length.micros() * numerator <= result.micros() * denominator
  claim -6 * end_of_time <= result <= 6 * end_of_time

  (length.micros().mul_div(numerator, denominator, :ceiling) else never) * 1us
}

// Drift that's within a twentieth of `length` by the end of a window widens it by no more, apart
// from rounding each end.
pub proof fn widening_is_bounded(sync: Sync, start: Time, end: Time, length: Time) {
  spec tolerance = sync.tolerance
  spec allowed = end - start + tolerance.transit + 2 * tolerance.jitter + 2us

  require start <= end
  require tolerance.drifts_within_a_twentieth(max(end - sync.sent, 0s).micros(), length)

  claim 20 * (sync.latest(end) - sync.earliest(start) - allowed).micros() < length.micros()

  spec (slowest, fastest) = (million - tolerance.parent_ppm, million + tolerance.parent_ppm)
  spec ppm = tolerance.child_ppm + tolerance.parent_ppm
  spec to_end = (end - sync.sent).micros()
  spec to_start = (start - sync.sent - tolerance.transit).micros()

  // What drift adds at each end, less a microsecond of rounding.
  spec late = (sync.latest(end) - sync.heard - tolerance.jitter).micros() - to_end - 1
  spec early = to_start - (sync.earliest(start) - sync.heard + tolerance.jitter).micros() - 1

  // Each is a fraction of the time since the sync.
  prove late * slowest < ppm * to_end
  prove early * fastest < ppm * to_start
  fractions_add_up(late, early, slowest, fastest, ppm * max(to_end, 0), length.micros())
}

proof fn fractions_add_up(a: Int, b: Int, under_a: Int, under_b: Int, over: Int, length: Int) {
  require under_a > 0, under_b > 0, under_a + under_b == 2 * million
  require a * under_a < over, b * under_b < over
  require 20 * 2 * million * over <= length * (under_a * under_b)

  claim 20 * (a + b) < length

  // Both go over a common denominator.
  prove a * under_a * under_b < over * under_b and b * under_b * under_a < over * under_a
}

// Ties has_outlasted to could_read. When the child's wait is over, so is the parent's.
pub proof fn waits_are_covered(
  sync: Sync,
  local: Time,
  parent: Time,
  wait: Duration,
  length: Time,
) {
  require sync.tolerance.has_outlasted(wait, length), local - sync.heard >= wait

  claim if sync.could_read(local, parent) { parent - sync.sent >= length }
}

// Ties could_read to clocks in the world. Over `real` true microseconds since the frame arrived,
// each clock counts at a rate within its tolerance, and the child's reading is off by its jitter at
// most. The frame had taken `flight` on the parent's clock.
pub proof fn real_clocks_are_covered(
  sync: Sync,
  local: Time,
  parent: Time,
  real: Size,
  flight: Time,
) {
  spec tolerance = sync.tolerance
  spec by_parent = parent.micros() - sync.sent.micros() - flight.micros()
  spec by_child = local.micros() - sync.heard.micros()

  require flight <= tolerance.transit
  require by_parent * million >= real * (million - tolerance.parent_ppm)
  require by_parent * million <= real * (million + tolerance.parent_ppm)
  require (by_child + tolerance.jitter.micros()) * million >= real * (million - tolerance.child_ppm)
  require (by_child - tolerance.jitter.micros()) * million <= real * (million + tolerance.child_ppm)

  claim sync.could_read(local, parent)
}
