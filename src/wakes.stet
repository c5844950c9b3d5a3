// When a child has to listen, on its own clock, to keep promises that it made on its parent's.

import ./clocks { Length, Sync, Time, Tolerance, end_of_time }
import ./schedules { Promise }

// A window as the child's clock sees it, widened at both ends by all that the clocks may have
// drifted since they were last compared.
pub data Wake { start: Duration, end: Duration }

// How far past its last sync a child may promise windows, so that drift widens none by more than a
// twentieth of `period`.
pub fn horizon(period: Length, tolerance: Tolerance, reply_wait: Length) -> Time {
  // A clock this poor would do little but renew, so it has no horizon.
  least = min(max(10 * period, 20 * reply_wait), end_of_time)
  if tolerance.time_to_drift_a_twentieth(period) < least { return end_of_time }

  // This leaves two microseconds, where there's room, for rounding the ends of a wake outward.
  tolerance.time_to_drift_a_twentieth(max(period - 20 * 2us, period / 2))
}

// Every promise that the parent may be holding. It holds one, but a child that has had no reply
// can't tell which of its polls got through.
pub type Promises { all: List<Promise> = [] }

pub fn Promises.new() -> Promises { Promises {} }

pub spec fn Promises.cover(self, time: Time) -> Bool {
  any promise in @all { promise.covers(time) }
}

pub fn Promises.add(edit self, promise: Promise) {
  claim every time: Time {
    @cover(time) == ((old self).cover(time) or promise.covers(time))
  }

  if @all.find_where(held => held.schedule == promise.schedule) is some(at) {
    @all[at].until = max(@all[at].until, promise.until)
  } else {
    @all.push(promise)
  }
}

// Forgets the promises that have run out by `parent_time`.
pub fn Promises.drop_ended(edit self, parent_time: Duration) {
  claim every time: Time {
    if time >= parent_time { @cover(time) == (old self).cover(time) }
  }

  @all.retain(promise => promise.until > parent_time)
}

// Whether each promise ends within its horizon, counting from `sync`.
pub fn Promises.fit(self, sync: Sync, reply_wait: Length) -> Bool {
  @all.all(
    held => held.until <= sync.sent + horizon(held.schedule.period, sync.tolerance, reply_wait)
  )
}

// The wake that's under way at `now`, or else the next one.
pub fn Promises.next_wake(self, sync: Sync, now: Time) -> Wake? {
  claim if result is some(wake) { now < wake.end }

  // Whatever the two clocks really read, no promised moment comes before it.
  claim every local: Time {
    every parent: Time {
      if local >= now and sync.could_read(local, parent) and @cover(parent) {
        result is some(wake) and wake.start <= local
      }
    }
  }

  from = try Time.of(max(sync.parent_at_least(now), 0s))
  window = try @all.filter_map(promise => promise.next_window(from)).min_by(next => next.start)
  Wake { start: sync.earliest(window.start), end: sync.latest(window.end) }
}
