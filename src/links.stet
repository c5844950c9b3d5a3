// One child as its parent knows it, which is by the newest poll that was heard from it.

import ./clocks { Time }
import ./frames { Poll }

pub type Link {
  pub readonly serial: Size = 0,
  heard: Time? = none,
  awaits_reply_until: Duration = 0s,
}

pub fn Link.new() -> Link { Link {} }

// Whether the child has said that it's listening for a reply at `time`.
pub spec fn Link.awaits_reply(self, time: Time) -> Bool { time < @awaits_reply_until }

// Whether a poll left the child after the last one that was heard. Serials start again when a child
// restarts, but an older frame can't arrive more than one transit behind a newer one.
pub fn Link.is_news(self, now: Time, poll: Poll, transit: Time) -> Bool {
  heard = @heard else return true
  poll.serial > @serial or now > heard + transit
}

pub fn Link.hear(edit self, now: Time, poll: Poll, transit: Time) {
  // The child began to wait when the poll left, which may have been a whole transit ago.
  claim every time: Time {
    @awaits_reply(time) == (time < now - transit + poll.listens_for)
  }

  @serial = poll.serial
  @heard = now
  @awaits_reply_until = now - transit + poll.listens_for
}

// Whether a reply that leaves now is sure to find the child waiting. A child sleeps once it has its
// reply, so there's only one for each poll.
pub fn Link.take_turn_to_reply(edit self, now: Time, transit: Time) -> Bool {
  claim if result {
    every time: Time {
      if now <= time <= now + transit { (old self).awaits_reply(time) }
    }
  }

  claim every time: Time { not @awaits_reply(time) }

  now + transit < replace(edit @awaits_reply_until, 0s)
}
