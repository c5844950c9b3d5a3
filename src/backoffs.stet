// The pauses between polls that get no reply. Each may be twice as long as the last, and they're
// scattered so that children whose polls collided don't collide again.

import random

import ./clocks { Length }

pub type Backoff {
  rng: random.Rng,
  pub readonly longest: Length,
  pub readonly last: Length? = none,  // The limit on the last pause, unless a reply has come since.
}

// Whether `pause` is half to all of a limit that's `first`, or else twice the one `before`.
pub spec fn Backoff.has_paused(self, pause: Duration, first: Length, before: Backoff) -> Bool {
  @longest == before.longest
    and @last is some(limit)
    and limit == min(if before.last is some(last) { 2 * last } else { first }, @longest)
    and limit <= 2 * pause
    and pause <= limit
}

pub fn Backoff.new(seed: Int, longest: Length) -> Backoff {
  Backoff { rng: random.new(seed), longest }
}

pub fn Backoff.reset(edit self) { @last = none }

pub fn Backoff.is_retrying(self) -> Bool { @last is not none }

// From half of a limit to all of it. The limit starts at `first`.
pub fn Backoff.next_pause(edit self, first: Length) -> Duration {
  claim @has_paused(result, first, old self)

  limit = min(@last.map(last => 2 * last) else first, @longest)
  @last = limit
  limit - @rng.below(limit.micros() / 2 + 1) * 1us
}
