// The pauses between polls that get no reply. Each may be twice as long as the last, and they're
// scattered so that children whose polls collided don't collide again.

import random

import ./clocks { Length, Time }

// Doubling through this many times the first limit takes about ten polls. So a child that starts
// again no more often than this spends about a hundredth of its time on that.
const restart_gap = 1000

pub type Backoff {
  rng: random.Rng,
  pub readonly longest: Length,
  pub readonly last: Length? = none,  // The limit on the last pause, unless a reply has come since.
  pub readonly restarted: Time? = none,  // When `shorten` last started it again, since that reply.
}

// Whether `pause` is half to all of a limit that's `first`, or else twice the one `before`.
pub spec fn Backoff.has_paused(self, pause: Duration, first: Length, before: Backoff) -> Bool {
  @longest == before.longest
    and @restarted == before.restarted
    and @last is some(limit)
    and limit == min(if before.last is some(last) { 2 * last } else { first }, @longest)
    and limit <= 2 * pause
    and pause <= limit
}

// Whether the limit `before` has come down to `first`, or to a quarter of `period` if it's too soon
// after the last time for that.
pub spec fn Backoff.has_shortened(
  self,
  now: Time,
  first: Length,
  period: Length,
  before: Backoff,
) -> Bool {
  last = before.last else return identical(self, before)
  if before.restarted is some(time) and now < time + 1000 * first {
    @last == min(last, max(first, period / 4)) and @restarted == time
  } else {
    @last == min(last, first) and @restarted == now
  }
}

pub fn Backoff.new(seed: Int, longest: Length) -> Backoff {
  Backoff { rng: random.new(seed), longest }
}

pub fn Backoff.reset(edit self) {
  @last = none
  @restarted = none
}

// For a child that hears its parent once in each `period`, but may not be heard by it. If it's too
// soon to start again from `first`, the next pause still ends within half a period. That gives it a
// try at a moment of its own, when its neighbors aren't all calling too.
pub fn Backoff.shorten(edit self, now: Time, first: Length, period: Length) {
  claim @has_shortened(now, first, period, old self)

  last = @last else return
  if @restarted is some(time) and now - time < restart_gap * first {
    @last = min(last, max(first, period / 4))
  } else {
    @last = min(last, first)
    @restarted = now
  }
}

pub fn Backoff.is_retrying(self) -> Bool { @last is not none }

// From half of a limit to all of it. The limit starts at `first`.
pub fn Backoff.next_pause(edit self, first: Length) -> Duration {
  claim @has_paused(result, first, old self)

  limit = min(@last.map(last => 2 * last) else first, @longest)
  @last = limit
  limit - @rng.below(limit.micros() / 2 + 1) * 1us
}
