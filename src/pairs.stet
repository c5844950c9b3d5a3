// One run of a real parent, one of its children, and an air between them that may lose, double or
// reorder any frame. Only the prover needs this. Each method is one thing that can happen, so the
// claims on Pair hold whatever happens, and in whatever order.

import ./children { Child, Radio }
import ./clocks { Sync, Time, Tolerance }
import ./frames { ChildId, Frame, Poll }
import ./links { Link }
import ./parents { Parent }
import ./savers { Saver }
import ./schedules { Schedule }

// What the two clocks read at one instant.
pub data Instant { parent: Time, child: Time }

data SentPoll { poll: Poll, departure: Instant }
data SentFrame { frame: Frame, departure: Time }

pub type Pair {
  parent: Parent,
  child: Child,
  now: Instant,
  past: List<Instant>,  // Every instant so far, including this one.
  radio: Radio = :on_until(0s),
  polls: Map<Size, SentPoll> = Map(),  // All that the child has sent, by serial.
  air: List<SentFrame> = [],           // All that anyone else has sent.
}
  claim @parent.network == @child.network and @past.has(@now)
  claim every instant in @past { instant.leads_to(@now, tolerance_of(@child)) }
  claim if @child.contact is some(contact) and contact.boot == @parent.boot {
    contact.sync.tolerance == tolerance_of(@child)
      and contact.sync.could_read(@now.child, @now.parent)
      and any instant in @past { instant.is_arrival_of(contact.sync) }
  }
  claim if @radio is :off_until(wake) { may_sleep(@child, @now.child, wake) }
  claim if @parent.links.get(@child.device.id) is some(link) {
    @polls.get(link.serial) is some(sent) and sent.accounts_for(link, @parent)
  }
  claim every serial, sent in @polls {
    sent.poll.serial == serial and @past.has(sent.departure) and sent.is_from(@child, @parent)
  }
  claim every _, sent in @polls {
    sent.is_outdated(@parent) or sent.is_kept(@child, @parent, @now)
  }
  claim every sent in @air {
    sent.departure <= @now.parent and sent.is_from(@parent, @child.device.id)
  }

  // No reply is backdated, so the child's promises stay within the limit on drift.
  claim @child.is_within_horizons()
  claim if @child.contact?.boot == @parent.boot
      and @child.call is some(call)
      and call.sync is some(sync) {
        @polls.get(call.serial) is some(sent) and sync.sent <= sent.departure.parent
      }
  claim every sent in @air {
    if sent.frame is :reply(reply) and reply.child == @child.device.id {
      @polls.get(reply.serial) is some(asked) and asked.departure.parent <= reply.sent
    }
  }

// Whenever the parent may transmit to the child, the child's receiver is on.
pub proof fn child_is_listening(pair: Pair) {
  claim if pair.parent.has_word(pair.child.device.id, pair.now.parent) { not pair.is_asleep() }
}

// The power of a child that has left can be cut, since its parent holds it to nothing more.
pub proof fn leaving_breaks_no_promise(pair: Pair, time: Time) {
  claim if pair.child.has_left() and time >= pair.now.parent {
    not pair.parent.has_word(pair.child.device.id, time)
  }
}

// A wait for a reply that's over for the child is over for the parent too.
proof fn waits_end_together(pair: Pair) {
  claim if pair.child.call is some(call)
      and call.until <= pair.now.child
      and pair.polls.get(call.serial) is some(sent) {
    pair.now.parent - sent.departure.parent >= sent.poll.listens_for
  }

  call = pair.child.call else return
  SentPoll { poll, departure } = pair.polls.get(call.serial) else return
  if pair.now.child < call.until { return }
  sync = departure.as_sync(tolerance_of(pair.child))
  wait = call.until - departure.child
  clocks.waits_are_covered(sync, pair.now.child, pair.now.parent, wait, poll.listens_for)
}

spec fn Pair.is_asleep(self) -> Bool { @radio is :off_until(wake) and @now.child < wake }

spec fn tolerance_of(child: Child) -> Tolerance {
  Tolerance {
    parent_ppm: child.network.parent_ppm,
    child_ppm: child.device.ppm,
    jitter: child.device.jitter,
    transit: child.network.transit,
  }
}

// What a frame that took no time at all would tell the child at this instant.
spec fn Instant.as_sync(self, tolerance: Tolerance) -> Sync {
  Sync { sent: @parent, heard: @child, tolerance: Tolerance { ..tolerance, transit: 0s } }
}

// Whether both clocks have kept within their tolerances from this instant to a later one.
spec fn Instant.leads_to(self, later: Instant, tolerance: Tolerance) -> Bool {
  @parent <= later.parent
    and @child <= later.child
    and @as_sync(tolerance).could_read(later.child, later.parent)
}

spec fn Instant.is_arrival_of(self, sync: Sync) -> Bool {
  @child == sync.heard and sync.sent <= @parent <= sync.sent + sync.tolerance.transit
}

spec fn may_sleep(child: Child, from: Time, wake: Duration) -> Bool {
  child.call is none and every local: Time {
    every parent: Time {
      if from <= local < wake and child.could_read(local, parent) { not child.has_promised(parent) }
    }
  }
}

// Whether the parent holds the child to no more than this poll said.
spec fn SentPoll.accounts_for(self, link: Link, parent: Parent) -> Bool {
  link.heard is some(heard)
    and @departure.parent <= heard
    and (link.promise is none or (@poll.boot == parent.boot and link.promise == @poll.promise))
    and every time: Time {
      if link.awaits_reply(time) { time < @departure.parent + @poll.listens_for }
    }
}

spec fn SentPoll.is_from(self, child: Child, parent: Parent) -> Bool {
  @poll.child == child.device.id
    and @poll.serial < child.polls_sent
    and (@poll.boot != parent.boot or child.contact?.boot == parent.boot)
    and if child.call is some(call) and call.serial == @poll.serial {
      call.promise == @poll.promise
        and tolerance_of(child).has_outlasted(call.until - @departure.child, @poll.listens_for)
    } else {
      true
    }
}

// Whether the parent has taken a later poll, and so will never take this one.
spec fn SentPoll.is_outdated(self, parent: Parent) -> Bool {
  parent.links.get(@poll.child) is some(link)
    and @poll.serial < link.serial
    and link.heard is some(heard)
    and @departure.parent <= heard
}

// Whether the child holds itself to all that's left of what this poll said.
spec fn SentPoll.is_kept(self, child: Child, parent: Parent, now: Instant) -> Bool {
  is_waiting = now.parent < @departure.parent + @poll.listens_for
    and not has_answered(parent, @poll.child, @poll.serial)

  @poll.serial >= (parent.links.get(@poll.child)?.serial else 0)
    and (not is_waiting or child.call?.serial == @poll.serial)
    and every time: Time {
      if @poll.boot == parent.boot
          and @poll.promise is some(promise)
          and time >= now.parent
          and promise.covers(time) {
        child.has_promised(time)
      }
    }
}

// Whether the parent has taken the poll `serial` or a later one, and will send this one no more
// replies.
spec fn has_answered(parent: Parent, child: ChildId, serial: Size) -> Bool {
  parent.links.get(child) is some(link)
    and (serial < link.serial or (serial == link.serial and not link.awaits_reply(0s)))
}

spec fn SentFrame.is_from(self, parent: Parent, child: ChildId) -> Bool {
  match @frame {
    :beacon(beacon) => beacon.boot == parent.boot and beacon.sent == @departure
    :reply(reply) => reply.boot == parent.boot
      and reply.sent == @departure
      and (reply.child != child or has_answered(parent, child, reply.serial))
    :poll(_) => true
  }
}

// The parent has just started. The child may be new, or in any state from an earlier run.
pub fn Pair.new(take parent: Parent, take child: Child, now: Instant) -> Pair {
  proved require parent.network == child.network and child.is_within_horizons()
  proved require parent.links.is_empty() and child.contact?.boot != parent.boot

  Pair { parent, child, now, past: [now] }
}

pub fn Pair.pass_time(edit self, now: Instant) {
  proved require every instant in @past { instant.leads_to(now, tolerance_of(@child)) }

  prove if @child.contact is some(contact) and contact.boot == @parent.boot {
    every instant in @past {
      if instant.is_arrival_of(contact.sync) { contact.sync.could_read(now.child, now.parent) }
    }
  }

  @now = now
  @past.push(now)
}

pub fn Pair.send(edit self, child: ChildId, payload: [u8], deadline: Time, topic: Str?) {
  _ = @parent.send(@now.parent, child, payload, deadline, topic)
}

pub fn Pair.propose(edit self, child: ChildId, schedule: Schedule, deadline: Time) {
  _ = @parent.propose(@now.parent, child, schedule, deadline)
}

pub fn Pair.reschedule(edit self, schedule: Schedule) { @child.reschedule(schedule) }

pub fn Pair.leave(edit self) { @child.leave() }

pub fn Pair.step_parent(edit self) {
  sent = @parent.step(@now.parent).transmission else return
  @air.push(SentFrame { frame: sent.frame, departure: @now.parent })
}

pub fn Pair.step_saver(edit self, edit saver: Saver) {
  sent = saver.step(edit @parent, @now.parent).transmission else return
  @air.push(SentFrame { frame: sent.frame, departure: @now.parent })
}

pub fn Pair.step_child(edit self) {
  proof waits_end_together(self)
  step = @child.step(@now.child)
  @radio = step.radio
  if step.frame is some(:poll(poll)) { @polls[poll.serial] = SentPoll { poll, departure: @now } }
}

// Another child's poll, whatever it says, reaches the parent, and this child may overhear it.
pub fn Pair.hear_neighbor(edit self, poll: Poll) {
  if poll.child == @child.device.id { return }
  @parent.receive(@now.parent, :poll(poll))
  @air.push(SentFrame { frame: :poll(poll), departure: @now.parent })
}

// A copy of one of the child's polls reaches the parent, unless it's been longer than a transit.
pub fn Pair.land_at_parent(edit self, serial: Size) {
  SentPoll { poll, departure } = @polls.get(serial) else return
  if @now.parent - departure.parent > @parent.network.transit { return }
  @parent.receive(@now.parent, :poll(poll))
}

// The same for a frame that reaches the child, whoever it's for. The child is awake until its next
// step.
pub fn Pair.land_at_child(edit self, index: Size) {
  SentFrame { frame, departure } = @air.get(index) else return
  if @now.parent - departure > @parent.network.transit { return }
  @radio = :on_until(@now.child)
  @child.receive(@now.child, frame)

  // A frame that's in time gives the child a true idea of the parent's clock.
  spec sync = Sync { sent: departure, heard: @now.child, tolerance: tolerance_of(@child) }
  prove sync.could_read(@now.child, @now.parent)
}
