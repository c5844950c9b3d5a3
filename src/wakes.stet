// When a child has to listen, on its own clock, to keep promises that it made on its parent's.

import ./clocks { Length, Sync, Time, Tolerance, end_of_time }
import ./schedules { Promise, Schedule }

// A window as the child's clock sees it, widened at both ends by all that the clocks may have
// drifted since they were last compared.
pub data Wake { start: Duration, end: Duration }

// The longer of ten periods and twenty reply waits, in microseconds, or all the time that there is.
spec fn grace(period: Length, reply_wait: Length) -> Int {
  min(max(10 * period.micros(), 20 * reply_wait.micros()), end_of_time.micros())
}

// Whether a clock is so poor that drift passes the limit within that grace.
spec fn is_excepted(period: Length, tolerance: Tolerance, reply_wait: Length) -> Bool {
  not tolerance.drifts_within_a_twentieth(grace(period, reply_wait), period)
}

// Whether a wake is short enough for one of a schedule's windows. Times are whole microseconds, so
// the limit on drift can't be less than a few of those. A poor clock may pass it, but only for a
// promise that ends within its grace.
spec fn Wake.keeps_the_limit(self, promise: Promise, sync: Sync, reply_wait: Length) -> Bool {
  Schedule { period, width, .. } = promise.schedule
  drift = @end - @start - width - sync.tolerance.transit - 2 * sync.tolerance.jitter
  drift <= max(period / 20, 3us)
    or (is_excepted(period, sync.tolerance, reply_wait)
      and (promise.until - sync.sent).micros() <= grace(period, reply_wait))
}

// Whether a wake is for the window of `promise` that may be open at `now`, or else its next.
spec fn Wake.is_for(self, promise: Promise, sync: Sync, now: Time) -> Bool {
  Time.of(max(sync.parent_at_least(now), 0s)) is some(from)
    and promise.next_window(from) is some(window)
    and @start == sync.earliest(window.start)
    and @end == sync.latest(window.end)
}

// How far past its last sync a child may promise windows, so that drift widens none by more than a
// twentieth of `period`. A clock that's too poor for that would do little but renew, so it may
// promise ten periods or twenty reply waits, whichever is longer.
pub fn horizon(period: Length, tolerance: Tolerance, reply_wait: Length) -> Time {
  claim if is_excepted(period, tolerance, reply_wait) {
    result.micros() == grace(period, reply_wait)
  } else {
    result == tolerance.time_to_drift_a_twentieth(less_rounding(period))
  }

  least = min(max(10 * period, 20 * reply_wait), end_of_time)
  if tolerance.time_to_drift_a_twentieth(period) < least { return least }
  tolerance.time_to_drift_a_twentieth(less_rounding(period))
}

// Leaves two microseconds of the limit, where there's room, for rounding a wake's ends outward.
fn less_rounding(period: Length) -> Time { max(period - 20 * 2us, max(period / 2, 1us)) }

// Whether a promise ends within its horizon, counting from `sync`.
pub fn fits(promise: Promise, sync: Sync, reply_wait: Length) -> Bool {
  promise.until <= sync.sent + horizon(promise.schedule.period, sync.tolerance, reply_wait)
}

// A window that ends by the horizon is within the limit.
proof fn horizon_keeps_the_limit(
  wake: Wake,
  promise: Promise,
  sync: Sync,
  now: Time,
  reply_wait: Length,
) {
  claim if fits(promise, sync, reply_wait) and wake.is_for(promise, sync, now) {
    wake.keeps_the_limit(promise, sync, reply_wait)
  }

  period = promise.schedule.period
  from = Time.of(max(sync.parent_at_least(now), 0s)) else return
  window = promise.next_window(from) else return
  if fits(promise, sync, reply_wait) and not is_excepted(period, sync.tolerance, reply_wait) {
    clocks.widening_is_bounded(sync, window.start, window.end, less_rounding(period))
  }
}

// Every promise that the parent may be holding. It holds one, but a child that has had no reply
// can't tell which of its polls got through.
pub type Promises { all: List<Promise> = [] }

pub fn Promises.new() -> Promises { Promises {} }

pub spec fn Promises.cover(self, time: Time) -> Bool {
  any promise in @all { promise.covers(time) }
}

pub spec fn Promises.have_ended(self, parent_time: Duration) -> Bool {
  every promise in @all { promise.until <= parent_time }
}

pub spec fn Promises.include(self, promise: Promise) -> Bool {
  any held in @all {
    held.schedule == promise.schedule and held.until >= promise.until
  }
}

pub fn Promises.has_window_at(self, time: Time) -> Bool {
  claim result == @cover(time)

  @all.any(promise => promise.next_window(time) is some(window) and window.start <= time)
}

pub fn Promises.add(edit self, promise: Promise) {
  claim every time: Time {
    @cover(time) == ((old self).cover(time) or promise.covers(time))
  }

  if @all.find_where(held => held.schedule == promise.schedule) is some(at) {
    @all[at].until = max(@all[at].until, promise.until)
  } else {
    @all.push(promise)
  }
}

// Forgets the promises that have run out by `parent_time`.
pub fn Promises.drop_ended(edit self, parent_time: Duration) {
  claim every time: Time {
    if time >= parent_time { @cover(time) == (old self).cover(time) }
  }

  @all.retain(promise => promise.until > parent_time)
}

// When the last of them runs out, if there are any.
pub fn Promises.end(self) -> Time? {
  claim every time: Duration {
    @have_ended(time) == (result is none or (result is some(end) and end <= time))
  }

  @all.max_by(promise => promise.until)?.until
}

pub fn Promises.fit(self, sync: Sync, reply_wait: Length) -> Bool {
  @all.all(promise => fits(promise, sync, reply_wait))
}

// Whether `wake` is for the next window of one of these, and is within that schedule's limit.
pub spec fn Promises.justify(self, wake: Wake, sync: Sync, now: Time, reply_wait: Length) -> Bool {
  any promise in @all {
    wake.is_for(promise, sync, now) and wake.keeps_the_limit(promise, sync, reply_wait)
  }
}

// Promises that fit never call for a wake that's past the limit.
pub proof fn wakes_keep_the_limit(promises: Promises, sync: Sync, now: Time, reply_wait: Length) {
  claim if promises.fit(sync, reply_wait) and promises.next_wake(sync, now) is some(wake) {
    promises.justify(wake, sync, now, reply_wait)
  }

  next = promises.next_wake(sync, now) else return
  prove every promise in promises.all {
    if fits(promise, sync, reply_wait) and next.is_for(promise, sync, now) {
      next.keeps_the_limit(promise, sync, reply_wait)
    }
  } by {
    horizon_keeps_the_limit(next, promise, sync, now, reply_wait)
  }
}

// The wake that's under way at `now`, or else the next one.
pub fn Promises.next_wake(self, sync: Sync, now: Time) -> Wake? {
  claim if result is some(wake) { now < wake.end }
  claim if result is some(wake) {
    any promise in @all { wake.is_for(promise, sync, now) }
  }

  // Whatever the two clocks really read, no promised moment comes before it.
  claim every local: Time {
    every parent: Time {
      if local >= now and sync.could_read(local, parent) and @cover(parent) {
        result is some(wake) and wake.start <= local
      }
    }
  }

  from = try Time.of(max(sync.parent_at_least(now), 0s))
  window = try @all.filter_map(promise => promise.next_window(from)).min_by(next => next.start)
  Wake { start: sync.earliest(window.start), end: sync.latest(window.end) }
}
