// When a child has to listen, on its own clock, to keep promises that it made on its parent's.

import ./clocks { Sync, Time }
import ./schedules { Promise }

// A window as the child's clock sees it, widened at both ends by all that the clocks may have
// drifted since they were last compared.
pub data Wake { start: Duration, end: Duration }

// Every promise that the parent may be holding. It holds one, but a child that has had no reply
// can't tell which of its polls got through.
pub type Promises { all: List<Promise> = [] }

pub fn Promises.new() -> Promises { Promises {} }

pub spec fn Promises.cover(self, time: Time) -> Bool {
  any promise in @all { promise.covers(time) }
}

pub fn Promises.add(edit self, promise: Promise) {
  claim every time: Time {
    @cover(time) == ((old self).cover(time) or promise.covers(time))
  }

  if @all.find_where(held => held.schedule == promise.schedule) is some(at) {
    @all[at].until = max(@all[at].until, promise.until)
  } else {
    @all.push(promise)
  }
}

// Forgets the promises that have run out by `parent_time`.
pub fn Promises.drop_ended(edit self, parent_time: Duration) {
  claim every time: Time {
    if time >= parent_time { @cover(time) == (old self).cover(time) }
  }

  @all.retain(promise => promise.until > parent_time)
}

// The wake that's under way at `now`, or else the next one.
pub fn Promises.next_wake(self, sync: Sync, now: Time) -> Wake? {
  claim if result is some(wake) { now < wake.end }

  // Whatever the two clocks really read, no promised moment comes before it.
  claim every local: Time {
    every parent: Time {
      if local >= now and sync.could_read(local, parent) and @cover(parent) {
        result is some(wake) and wake.start <= local
      }
    }
  }

  from = try Time.of(max(sync.parent_at_least(now), 0s))
  window = try @all.filter_map(promise => promise.next_window(from)).min_by(next => next.start)
  Wake { start: sync.earliest(window.start), end: sync.latest(window.end) }
}
