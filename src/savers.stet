// Steps a parent whose saves are too slow for a frame to wait for them. It puts each write between
// windows, and until then holds back only what a restart could make wrong.

import random

import ./clocks { Length, Time, end_of_time }
import ./frames { ChildId, MessageId, Reply }
import ./mailrooms { Outcome }
import ./networks { Refusal }
import ./parents { Parent, ParentStep, Transmission, beacon_to }

pub type Saver {
  write: Length,
  wait: Time,
  rests_until: Time = 0s,  // The parent gets as long between two writes as one takes.
  internal readonly owed: Owed? = none,
}

// What has happened since the last write, once the parent has asked for another.
internal data Owed {
  latest: Time,  // From this time on, the write doesn't wait for a gap.
  outcomes: List<Outcome> = [],
  sent_to: Set<ChildId> = Set(),    // A reply to each of these had a message for the first time.
  ended_for: Set<ChildId> = Set(),  // A message has ended that each of these may have had.
}

// `write` is the longest that storing a save takes. A save waits for a gap that long between
// windows. If it has found none after `wait`, it's written anyway, at a random time.
pub fn Saver.new(write: Length, wait: Time) -> Saver {
  claim result.owed is none

  Saver { write, wait }
}

// Call this in place of `parent.step`, for all of a run. Send the frame at once. Then, if the step
// asks, store `parent.save()` together with its outcomes, before you step again.
pub fn Saver.step(edit self, edit parent: Parent, now: Time) -> ParentStep fails Refusal {
  // It holds back no beacon, and starts no write that would cost one, until its wait is over.
  claim if succeeds {
    parent.has_served(beacon_to(result.transmission), old parent)
  }

  claim if succeeds and result.should_save {
    is_overdue = if old @owed is some(owed) { owed.latest <= now } else { @is_over(now, now) }
    is_overdue or parent.is_free_until(now + parent.network.transit + @write)
  }

  claim if @owed is some(owed) {
    if old @owed is some(before) {
      owed.latest == before.latest
    } else {
      @is_over(now, owed.latest)
    }
  }

  // It makes up no reply, and no mail.
  claim if succeeds and result.transmission?.frame is some(:reply(reply)) {
    reply.boot == parent.boot
      and (old parent).links.get(reply.child)?.serial == reply.serial
      and parent.may_carry(reply)
  }

  // A reply leaves only if no sending or end that it relies on is missing from the save.
  claim if succeeds and result.transmission?.frame is some(:reply(reply)) {
    (old self).has_saved_ends_for(reply, parent, old parent)
  }

  claim if succeeds and result.transmission?.frame is some(:reply(reply)) {
    (old self).has_saved_sending_in(reply, parent, old parent)
  }

  // Until it asks for a save, it forgets none of those.
  claim if succeeds and not result.should_save { @has_noted(parent, old self, old parent) }

  // It keeps each outcome until the step that asks for a save, which returns all that it has kept.
  claim if succeeds {
    if result.should_save { @owed is none } else { result.outcomes == [] }
  }

  claim every id: MessageId {
    if succeeds {
      times_ended = parent.mailroom.times_reported(id) - (old parent).mailroom.times_reported(id)
      times_in(result.outcomes, id) + times_in(@kept(), id)
        == times_in((old self).kept(), id) + times_ended
    }
  }

  step = parent.step(now)
  busy = parent.network.transit + @write
  if step.should_save and @owed is none {
    // A fixed wait would hide the same windows each time from mail that's sent on a schedule.
    var rng = random.stream(parent.boot, now.micros())
    spread = rng.below((@wait + 2 * busy).micros()) * 1us
    @owed = Owed { latest: min(now + @wait + spread, end_of_time) }
  }

  edit owed = @owed else return step
  owed.add(step, parent.was_first_sending)
  transmission = owed.let_through(step.transmission, parent)
  has_gap = parent.next_beacon_or_promise_end().map(next => now + busy <= next) else true
  time_to_write = max(@rests_until, if has_gap { now } else { owed.latest })
  if now < time_to_write {
    due = min(step.due else time_to_write, time_to_write)
    return ParentStep { transmission, outcomes: [], changes: step.changes, due, should_save: false }
  }

  outcomes = replace(edit owed.outcomes, [])
  @owed = none
  @rests_until = min(now + 2 * busy, end_of_time)
  ParentStep { transmission, outcomes, changes: step.changes, due: step.due, should_save: true }
}

internal spec fn Saver.owes_sending(self, child: ChildId) -> Bool {
  @owed is some(owed) and owed.sent_to.has(child)
}

internal spec fn Saver.owes_end(self, child: ChildId) -> Bool {
  @owed is some(owed) and owed.ended_for.has(child)
}

// Whether the save has the end of each message that was sent to a reply's child, when a step has
// taken the parent on from `earlier`.
internal spec fn Saver.has_saved_ends_for(
  self,
  reply: Reply,
  parent: Parent,
  earlier: Parent,
) -> Bool {
  not @owes_end(reply.child) and every outcome in parent.mailroom.reported() {
    if outcome.child == reply.child and outcome.was_sent {
      any told in earlier.mailroom.reported() { told == outcome }
    }
  }
}

// The same for the sending of any message that the reply carries.
internal spec fn Saver.has_saved_sending_in(
  self,
  reply: Reply,
  parent: Parent,
  earlier: Parent,
) -> Bool {
  mail = reply.mail else return true
  not @owes_sending(reply.child) and earlier.mailroom.held(mail.id)?.sent_in == parent.boot
}

// Whether it owes all that it did `before`, and each sending and end since the parent was
// `earlier`.
spec fn Saver.has_noted(self, parent: Parent, before: Saver, earlier: Parent) -> Bool {
  (every child: ChildId {
    (@owes_sending(child) or not before.owes_sending(child))
      and (@owes_end(child) or not before.owes_end(child))
  })
    and (every id: MessageId {
      if parent.mailroom.held(id) is some(waiting) and waiting.sent_in == parent.boot {
        @owes_sending(waiting.message.child) or earlier.mailroom.held(id)?.sent_in == parent.boot
      }
    })
    and every outcome in parent.mailroom.reported() {
      if outcome.was_sent and not @owes_end(outcome.child) {
        any told in earlier.mailroom.reported() { told == outcome }
      }
    }
}

internal spec fn Saver.kept(self) -> [Outcome] {
  if @owed is some(owed) { owed.outcomes } else { [] }
}

spec fn times_in(outcomes: [Outcome], id: MessageId) -> Int {
  outcomes.count(outcome => outcome.id == id)
}

// Whether a wait for a gap that began at `start` is over by `time`.
spec fn Saver.is_over(self, start: Time, time: Time) -> Bool {
  time >= min(start + @wait, end_of_time)
}

fn Owed.add(edit self, step: ParentStep, is_first_sending: Bool) {
  claim every child in old @ended_for { @ended_for.has(child) }
  claim every outcome in step.outcomes {
    if outcome.was_sent { @ended_for.has(outcome.child) }
  }

  @outcomes.extend(step.outcomes)
  for outcome in step.outcomes {
    if outcome.was_sent { @ended_for.add(outcome.child) }
  }

  if is_first_sending and step.transmission?.frame is some(:reply(reply)) {
    @sent_to.add(reply.child)
  }
}

// A restored parent could hand a message over again if its sending wasn't saved. So could one that
// hadn't saved its end, if a reply had made the child forget that it has it.
fn Owed.let_through(self, transmission: Transmission?, parent: Parent) -> Transmission? {
  claim if result?.frame is some(:reply(reply)) {
    not @ended_for.has(reply.child)
      and (reply.mail is none or (result == transmission and not @sent_to.has(reply.child)))
  }

  sent = try transmission
  :reply(reply) = sent.frame else return sent
  if @ended_for.has(reply.child) { return none }
  if not @sent_to.has(reply.child) { return sent }

  // An attached child has to go on asking, so it gets no reply. Any other has no beacons to cut its
  // pauses short, and asks again as soon as it's answered.
  if parent.schedule_of(reply.child) is not none { return none }
  Transmission { to: sent.to, frame: :reply(Reply { ..reply, mail: none, more: false }) }
}
