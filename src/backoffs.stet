// The pauses between polls that get no reply. Each may be twice as long as the last, and they're
// scattered so that children whose polls collided don't collide again.

import random

import ./clocks { Length, Time }

// To *rewind* is to bring the limit back to the first one, though no reply has come. Two rewinds
// are at least this many first limits apart. Doubling through that long takes about ten polls, so
// a child spends about a hundredth of its time on them.
const rewind_spacing = 1000

pub type Backoff {
  rng: random.Rng,
  pub readonly longest: Length,
  // These two are none again after a reply.
  pub readonly last_limit: Length? = none,  // The most that the last pause could have been.
  pub readonly rewound_at: Time? = none,
}

// Whether `pause` is half to all of a limit that's `first`, or else twice the one `before`.
pub spec fn Backoff.has_paused(self, pause: Duration, first: Length, before: Backoff) -> Bool {
  @longest == before.longest
    and @rewound_at == before.rewound_at
    and @last_limit is some(limit)
    and limit == min(if before.last_limit is some(earlier) { 2 * earlier } else { first }, @longest)
    and limit <= 2 * pause
    and pause <= limit
}

// Whether the limit `before` has come down to `first`, or to a quarter of `period` if it's too soon
// after the last rewind for that. The next pause has twice that limit.
pub spec fn Backoff.has_shortened(
  self,
  now: Time,
  first: Length,
  period: Length,
  before: Backoff,
) -> Bool {
  limit = before.last_limit else return identical(self, before)
  if before.rewound_at is some(time) and now < time + 1000 * first {
    @last_limit == min(limit, max(first, period / 4)) and @rewound_at == time
  } else {
    @last_limit == min(limit, first) and @rewound_at == now
  }
}

pub fn Backoff.new(seed: Int, longest: Length) -> Backoff {
  Backoff { rng: random.new(seed), longest }
}

pub fn Backoff.reset(edit self) {
  @last_limit = none
  @rewound_at = none
}

// For a child that hears its parent once in each `period`, but may not be heard by it. If it's too
// soon to rewind, the next pause still ends within half a period, or twice `first` if that's
// longer. That gives it a try at a moment of its own, when its neighbors aren't all calling too.
pub fn Backoff.shorten(edit self, now: Time, first: Length, period: Length) {
  claim @has_shortened(now, first, period, old self)

  limit = @last_limit else return
  if @rewound_at is some(time) and now - time < rewind_spacing * first {
    // `next_pause` doubles the limit before it draws, so a quarter here allows half a period there.
    @last_limit = min(limit, max(first, period / 4))
  } else {
    @last_limit = min(limit, first)
    @rewound_at = now
  }
}

pub fn Backoff.is_retrying(self) -> Bool { @last_limit is not none }

// From half of a limit to all of it. The limit starts at `first`.
pub fn Backoff.next_pause(edit self, first: Length) -> Duration {
  claim @has_paused(result, first, old self)

  limit = min(@last_limit.map(earlier => 2 * earlier) else first, @longest)
  @last_limit = limit
  limit - @rng.below(limit.micros() / 2 + 1) * 1us
}
