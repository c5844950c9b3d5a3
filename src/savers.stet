// Steps a parent whose saves are too slow for a frame to wait for them. It puts each write between
// windows, and until then holds back only what a restart could make wrong.

import random

import ./clocks { Length, Time, end_of_time }
import ./frames { ChildId, Reply }
import ./mailrooms { Outcome }
import ./networks { Refusal }
import ./parents { Parent, ParentStep, Transmission, beacon_to }

pub type Saver {
  write: Length,
  wait: Time,
  rests_until: Time = 0s,  // The parent gets as long between two writes as one takes.
  internal readonly owed: Owed? = none,
}

// What has happened since the last write, once the parent has asked for another.
internal data Owed {
  latest: Time,  // From this time on, the write doesn't wait for a gap.
  outcomes: List<Outcome> = [],
  sent_to: Set<ChildId> = Set(),    // A reply to each of these had a message for the first time.
  ended_for: Set<ChildId> = Set(),  // A message has ended that each of these may have had.
}

// `write` is the longest that storing a save takes. A save waits for a gap that long between
// windows. If it has found none after `wait`, it's written anyway, at a random time.
pub fn Saver.new(write: Length, wait: Time) -> Saver {
  claim result.owed is none

  Saver { write, wait }
}

// Call this in place of `parent.step`, for all of a run. Send the frame at once. Then, if the step
// asks, store `parent.save()` together with its outcomes, before you step again.
pub fn Saver.step(edit self, edit parent: Parent, now: Time) -> ParentStep fails Refusal {
  // It holds back no beacon, and starts no write that would cost one, until its wait is over.
  claim if succeeds {
    parent.has_served(beacon_to(result.transmission), old parent)
  }

  claim if succeeds and result.should_save {
    is_overdue = if old @owed is some(owed) { owed.latest <= now } else { @is_over(now, now) }
    is_overdue or parent.is_free_until(now + parent.network.transit + @write)
  }

  claim if @owed is some(owed) {
    if old @owed is some(before) {
      owed.latest == before.latest
    } else {
      @is_over(now, owed.latest)
    }
  }

  var step = parent.step(now)
  busy = parent.network.transit + @write
  if step.should_save and @owed is none {
    // A fixed wait would hide the same windows each time from mail that's sent on a schedule.
    var rng = random.stream(parent.boot, now.micros())
    spread = rng.below((@wait + 2 * busy).micros()) * 1us
    @owed = Owed { latest: min(now + @wait + spread, end_of_time) }
  }

  edit owed = @owed else return step
  owed.add(step, parent.was_first_sending)
  transmission = owed.let_through(step.transmission, parent)
  has_gap = parent.next_window().map(next => now + busy <= next) else true
  time_to_write = max(@rests_until, if has_gap { now } else { owed.latest })
  if now < time_to_write {
    due = min(step.due else time_to_write, time_to_write)
    return ParentStep { transmission, outcomes: [], changes: step.changes, due, should_save: false }
  }

  outcomes = replace(edit owed.outcomes, [])
  @owed = none
  @rests_until = min(now + 2 * busy, end_of_time)
  ParentStep { transmission, outcomes, changes: step.changes, due: step.due, should_save: true }
}

// Whether a wait for a gap that began at `start` is over by `time`.
spec fn Saver.is_over(self, start: Time, time: Time) -> Bool {
  time >= min(start + @wait, end_of_time)
}

fn Owed.add(edit self, step: ParentStep, is_first_sending: Bool) {
  @outcomes.extend(step.outcomes)
  for outcome in step.outcomes {
    if outcome.was_sent { @ended_for.add(outcome.child) }
  }

  if is_first_sending and step.transmission?.frame is some(:reply(reply)) {
    @sent_to.add(reply.child)
  }
}

// A restored parent could hand a message over again if its sending wasn't saved. So could one that
// hadn't saved its end, if a reply had made the child forget that it has it.
fn Owed.let_through(self, transmission: Transmission?, parent: Parent) -> Transmission? {
  sent = try transmission
  :reply(reply) = sent.frame else return sent
  if @ended_for.has(reply.child) { return none }
  if not @sent_to.has(reply.child) { return sent }

  // An attached child has to go on asking, so it gets no reply. Any other has no beacons to cut its
  // pauses short, and asks again as soon as it's answered.
  if parent.schedule_of(reply.child) is not none { return none }
  Transmission { to: sent.to, frame: :reply(Reply { ..reply, mail: none, more: false }) }
}
