// One child as its parent knows it, which is by the newest poll that was heard from it.

import ./clocks { Time }
import ./frames { Poll }
import ./schedules { Promise }

pub type Link {
  pub readonly serial: Size = 0,
  pub readonly promise: Promise? = none,
  pub readonly heard: Time? = none,    // When that poll came.
  pub readonly replied: Time? = none,  // When the last reply to any of its polls left.
  pub readonly awaits_reply_until: Duration = 0s,
  pub readonly served_until: Time = 0s,  // The end of the last window that had its beacon.
  pub readonly has_left: Bool = false,   // That newest poll was a goodbye.
}

pub fn Link.new() -> Link { Link {} }

// Whether the child has said that it's listening for a reply at `time`.
pub spec fn Link.awaits_reply(self, time: Time) -> Bool { time < @awaits_reply_until }

// Whether `time` is in a window that the child has promised.
pub spec fn Link.is_in_window(self, time: Time) -> Bool {
  @promise is some(promise) and promise.covers(time)
}

// Whether a beacon that left at `time` would arrive in a promised window that hasn't had one.
pub spec fn Link.is_owed_beacon(self, time: Time, transit: Time) -> Bool {
  @promise is some(promise) and promise.has_room(time, transit) and time >= @served_until
}

// Whether the window that's open at `now` is the last to count as having had its beacon.
pub spec fn Link.is_served_at(self, now: Time) -> Bool {
  @promise is some(promise)
    and now < @served_until <= promise.until
    and @served_until.micros() <= promise.schedule.closing(now)
}

// Whether a step at `due` is soon enough for every beacon from `now` on, and for the promise's end.
pub spec fn Link.can_wait(self, due: Time?, now: Time, transit: Time) -> Bool {
  promise = @promise else return true
  due is some(next) and next <= promise.until and every time: Time {
    if now <= time < next { not @is_owed_beacon(time, transit) }
  }
}

// Whether it rests on the same poll as `before` did, holds the child to no more, and holds it to
// the same windows until they end.
pub spec fn Link.keeps_to(self, before: Link, now: Time) -> Bool {
  has_run_out = before.promise is some(promise) and promise.until <= now
  @serial == before.serial
    and @heard == before.heard
    and @has_left == before.has_left
    and @awaits_reply_until <= max(before.awaits_reply_until, 0s)
    and (@promise == before.promise or (has_run_out and @promise is none))
}

// Whether a poll is to replace the last one that was heard. Serials start again when a child
// restarts, but an older frame can't arrive more than one transit behind a newer one.
pub fn Link.is_news(self, now: Time, poll: Poll, transit: Time) -> Bool {
  heard = @heard else return true
  if poll.serial > @serial { return true }

  // A child that has restarted could take an old reply for the answer to a new poll. So it's
  // answered only if every old reply had landed before its poll left.
  now > heard + transit and not (@replied is some(sent) and now - transit <= sent + transit)
}

pub fn Link.hear(edit self, now: Time, poll: Poll, transit: Time) {
  // The child began to wait when the poll left, which may have been a whole transit ago.
  claim every time: Time {
    @awaits_reply(time) == (time < now - transit + poll.listens_for)
  }

  @serial = poll.serial
  @heard = now
  @has_left = poll.is_goodbye
  @awaits_reply_until = now - transit + poll.listens_for
}

// Replaces the child's promise. The child may have dropped any but the one in its newest poll.
pub fn Link.hold(edit self, promise: Promise?) {
  if promise?.schedule != @promise?.schedule { @served_until = 0s }
  @promise = promise
}

// When the child's next beacon is due, or else when its promise runs out.
pub fn Link.next_due(self, now: Time, transit: Time) -> Time? {
  claim @can_wait(result, now, transit)

  promise = try @promise
  promise.next_chance(max(now, @served_until), transit)?.start else promise.until
}

// Whether a beacon that leaves now is sure to arrive in a window that hasn't had one yet. If so,
// that window is used up.
pub fn Link.use_window(edit self, now: Time, transit: Time) -> Bool {
  claim if result {
    every time: Time {
      if now <= time <= now + transit { @is_in_window(time) }
    }
  }

  claim identical(self, Link { ..old self, served_until: @served_until })
  claim if (old self).is_owed_beacon(now, transit) { result }
  claim if result { @is_served_at(now) } else { @served_until == old @served_until }

  chance = @promise?.next_chance(max(now, @served_until), transit) else return false
  if chance.start > now { return false }
  @served_until = chance.end
  true
}

// Whether a reply that leaves now is sure to find the child waiting. A child sleeps once it has its
// reply, so its wait is used up, and there's only one reply for each poll.
pub fn Link.use_wait(edit self, now: Time, transit: Time) -> Bool {
  claim if result {
    every time: Time {
      if now <= time <= now + transit { (old self).awaits_reply(time) }
    }
  }

  claim every time: Time { not @awaits_reply(time) }

  is_waiting = now + transit < replace(edit @awaits_reply_until, 0s)
  if is_waiting { @replied = now }
  is_waiting
}
