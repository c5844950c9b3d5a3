// Every run of a real parent that's saved when it asks and restored from its latest save, and one
// of its children. Only the prover needs this. As in a Pair, each method is one thing that can
// happen. But here the clocks may read anything, and a frame may take any time within its run.

import ./children { Child }
import ./clocks { Time }
import ./frames { Boot, ChildId, Frame, MessageId, Poll, Reply }
import ./mailrooms { Ending, Outcome }
import ./networks { Network }
import ./parents { Parent }
import ./savers { Saver }
import ./schedules { Schedule }

pub type History {
  parent: Parent,
  saved: Parent,             // The parent as it was at its latest save.
  saver: Saver? = none,      // If there's one, this run is stepped through it.
  is_cut_off: Bool = false,  // A slow write has begun that this run won't finish.
  child: Child,
  polls: List<Poll> = [],        // All that the child has sent in this run.
  air: List<Frame> = [],         // All that the parent has sent in this run.
  handed: List<MessageId> = [],  // All that the child has been handed, in any run.
  outcomes: List<Outcome> = [],  // All that any run has stored.
}
  // No message is handed over twice.
  claim every id: MessageId { @handed.count(other => other == id) <= 1 }

  // Each message has had one outcome, or else is still held. That goes for the save too.
  claim @is_cut_off or accounts_for(@parent, @outcomes + kept_by(@saver))
  claim accounts_for(@saved, @outcomes)

  // The rest is why.
  claim can_be_told(@parent, @child, @handed) and can_be_told(@saved, @child, @handed)
  claim if @saver is some(saver) {
    @is_cut_off or knows_what_is_unsaved(saver, @parent, @saved, @outcomes)
  } else {
    not @is_cut_off
      and (@parent.has_new_mail
        or @parent.mailroom.has_ended_mail()
        or is_up_to_date(@saved, @parent))
  }
  claim if @parent.links.get(@child.device.id) is some(link) {
    link.serial < @child.polls_sent and every id in @handed {
      if @parent.mailroom.held(id) is some(waiting) {
        waiting.sent_in == @parent.boot and @child.call?.serial != link.serial
      }
    }
  }
  claim every poll in @polls {
    poll.child == @child.device.id
      and poll.serial < @child.polls_sent
      and if @child.call?.serial == poll.serial or not @parent.links.has(poll.child) {
        poll.boot == @child.contact?.boot and poll.received == @child.contact?.received
      } else {
        true
      }
  }
  claim every frame in @air {
    if frame is :reply(reply) and reply.child == @child.device.id {
      reply.boot == @parent.boot
        and reply.serial < @child.polls_sent
        and @parent.links.has(reply.child)
    }
  }
  claim every frame in @air {
    if frame is :reply(reply) and @child.is_answered_by(reply) {
      is_ready_for(@parent, reply, @handed) and is_ready_for(@saved, reply, @handed)
    }
  }

// Every saved message has had exactly one outcome over all the runs, or else is in the save.
pub proof fn saved_mail_ends_once(history: History, id: MessageId) {
  claim history.outcomes.count(outcome => outcome.id == id)
      + history.saved.mailroom.backlog().count(id)
    == if id < history.saved.mailroom.next_id { 1 } else { 0 }
}

spec fn accounts_for(parent: Parent, outcomes: [Outcome]) -> Bool {
  every id: MessageId {
    outcomes.count(outcome => outcome.id == id) == parent.mailroom.times_reported(id)
  }
}

// Whether the child's next poll would acknowledge any message that it has, but the parent holds.
spec fn can_be_told(parent: Parent, child: Child, handed: [MessageId]) -> Bool {
  every id in handed {
    id < parent.mailroom.next_id
      and if parent.mailroom.held(id) is some(waiting) {
        waiting.message.child == child.device.id
          and child.contact?.boot == waiting.sent_in
          and child.contact?.received == id
      } else {
        true
      }
  }
}

// Whether that would still be so if the child took `reply`, and forgot what it had before.
spec fn is_ready_for(parent: Parent, reply: Reply, handed: [MessageId]) -> Bool {
  (every id in handed { parent.mailroom.held(id) is none })
    and if reply.mail is some(mail) {
      not handed.has(mail.id)
        and mail.id < parent.mailroom.next_id
        and if parent.mailroom.held(mail.id) is some(waiting) {
          waiting.message.child == reply.child and waiting.sent_in == reply.boot
        } else {
          true
        }
    } else {
      true
    }
}

spec fn is_up_to_date(saved: Parent, parent: Parent) -> Bool {
  saved.mailroom.next_id == parent.mailroom.next_id and every id: MessageId {
    (stored, held) = (saved.mailroom.held(id), parent.mailroom.held(id))
    stored?.message.child == held?.message.child and stored?.sent_in == held?.sent_in
  }
}

spec fn kept_by(saver: Saver?) -> [Outcome] { saver?.kept() else [] }

// Whether a saver has noted each child for which a sending, or the end of a message that was sent,
// is missing from the save.
spec fn knows_what_is_unsaved(
  saver: Saver,
  parent: Parent,
  saved: Parent,
  stored: [Outcome],
) -> Bool {
  (every id: MessageId {
    if parent.mailroom.held(id) is some(waiting) and waiting.sent_in == parent.boot {
      saver.owes_sending(waiting.message.child)
        or (saved.mailroom.held(id) is some(was)
          and was.message.child == waiting.message.child
          and was.sent_in == parent.boot)
    }
  })
    and has_ended_the_rest(parent, saved)
    and saved.mailroom.next_id <= parent.mailroom.next_id
    and every outcome in parent.mailroom.reported() {
      stored.count(other => other.id == outcome.id) > 0
        or not outcome.was_sent
        or saver.owes_end(outcome.child)
    }
}

// Whether each message that the save has as sent is still held as that, or else has an outcome.
spec fn has_ended_the_rest(parent: Parent, saved: Parent) -> Bool {
  every id: MessageId {
    if saved.mailroom.held(id) is some(was) and was.sent_in is not none {
      if parent.mailroom.held(id) is some(waiting) {
        waiting.message.child == was.message.child and waiting.sent_in is not none
      } else {
        has_ended_somehow(parent, id, was.message.child)
      }
    }
  }
}

// Whether `parent` has sent nothing since `before`, and each message that's gone has its outcome.
spec fn has_only_waited(parent: Parent, before: Parent) -> Bool {
  parent.boot == before.boot
    and parent.mailroom.next_id >= before.mailroom.next_id
    and parent.mailroom.reported() == before.mailroom.reported()
    and (every outcome: Outcome {
      if before.mailroom.has_outcome(outcome) { parent.mailroom.has_outcome(outcome) }
    })
    and every id: MessageId {
      match (before.mailroom.held(id), parent.mailroom.held(id)) {
        (some(was), some(waiting)) => waiting == was
        (some(was), none) => was.sent_in is none or has_ended_somehow(parent, id, was.message.child)
        (none, some(waiting)) => id >= before.mailroom.next_id and waiting.sent_in is none
        (none, none) => true
      }
    }
}

// A saver needn't be told of what the parent does between steps.
proof fn waiting_needs_no_note(before: History, parent: Parent) {
  require has_only_waited(parent, before.parent)

  claim if before.saver is some(saver) and not before.is_cut_off {
    knows_what_is_unsaved(saver, parent, before.saved, before.outcomes)
  }
}

spec fn has_ended_somehow(parent: Parent, id: MessageId, child: ChildId) -> Bool {
  has_ended(parent, id, child, :acknowledged)
    or has_ended(parent, id, child, :replaced)
    or has_ended(parent, id, child, :expired)
}

spec fn has_ended(parent: Parent, id: MessageId, child: ChildId, ending: Ending) -> Bool {
  parent.mailroom.has_outcome(Outcome { id, child, ending, was_sent: true })
}

// Whether a step has changed a waiting message only by sending it, to a child that has called in
// this run.
spec fn has_only_sent(parent: Parent, before: Parent) -> Bool {
  every id: MessageId {
    if parent.mailroom.held(id) is some(waiting) {
      before.mailroom.held(id) is some(was)
        and waiting.message == was.message
        and (waiting.sent_in == was.sent_in
          or (waiting.sent_in == parent.boot and before.links.has(was.message.child)))
    }
  }
}

// Whether a step has kept every outcome, and given one to each sent message that's gone.
spec fn has_lost_nothing(parent: Parent, before: Parent) -> Bool {
  (every outcome: Outcome {
    if before.mailroom.has_outcome(outcome) { parent.mailroom.has_outcome(outcome) }
  })
    and every id: MessageId {
      if before.mailroom.held(id) is some(was) and was.sent_in is not none {
        parent.mailroom.held(id) is not none or has_ended(parent, id, was.message.child, :expired)
      }
    }
}

// Whether a reply answers its child's last poll, and any mail in it is held as sent to that child.
spec fn is_true_reply(reply: Reply, parent: Parent, before: Parent) -> Bool {
  reply.boot == parent.boot
    and before.links.get(reply.child)?.serial == reply.serial
    and if reply.mail is some(mail) {
      parent.mailroom.held(mail.id) is some(waiting)
        and waiting.message.child == reply.child
        and waiting.sent_in == reply.boot
    } else {
      true
    }
}

// What the lemmas need of a step that sent `frame`, with a saver or without.
spec fn has_stepped(parent: Parent, before: Parent, frame: Frame?) -> Bool {
  parent.boot == before.boot
    and parent.mailroom.next_id == before.mailroom.next_id
    and has_only_sent(parent, before)
    and if frame is some(:reply(reply)) { is_true_reply(reply, parent, before) } else { true }
}

// The parent is ready for the child to take its new reply, and still is for any earlier one.
proof fn stepping_keeps_the_parent_ready(before: History, parent: Parent, frame: Frame?) {
  require has_stepped(parent, before.parent, frame)

  claim can_be_told(parent, before.child, before.handed)
  claim if frame is some(:reply(reply)) and before.child.is_answered_by(reply) {
    is_ready_for(parent, reply, before.handed)
  }

  claim every earlier in before.air {
    if earlier is :reply(reply) and before.child.is_answered_by(reply) {
      is_ready_for(parent, reply, before.handed)
    }
  }
}

// The last save is ready for any reply that a saver lets through, so the power may fail after it.
proof fn holding_back_keeps_the_save_ready(before: History, parent: Parent, frame: Frame?) {
  require has_stepped(parent, before.parent, frame), has_lost_nothing(parent, before.parent)
  require before.saver is not none, not before.is_cut_off, not parent.mailroom.has_ended_mail()
  require if frame is some(:reply(reply)) and before.saver is some(saver) {
    saver.has_saved_ends_for(reply, parent, before.parent)
      and saver.has_saved_sending_in(reply, parent, before.parent)
  }

  claim has_ended_the_rest(parent, before.saved)
  claim if frame is some(:reply(reply)) and before.child.is_answered_by(reply) {
    is_ready_for(before.saved, reply, before.handed)
  }

  stepping_keeps_the_parent_ready(before, parent, frame)

  // If only the save holds a message that the child has, its outcome hasn't been stored.
  prove has_ended_the_rest(parent, before.saved)
  prove every id in before.handed {
    if before.saved.mailroom.held(id) is not none and parent.mailroom.held(id) is none {
      has_ended_somehow(parent, id, before.child.device.id)
        and before.outcomes.count(outcome => outcome.id == id) == 0
    }
  }

  // But a reply leaves only once all such outcomes have been, so there's no such message.
  some(:reply(reply)) = frame else return
  prove every outcome: Outcome {
    if outcome.child == reply.child and outcome.was_sent and parent.mailroom.has_outcome(outcome) {
      before.outcomes.count(other => other.id == outcome.id) > 0
    }
  }

  prove every id in before.handed {
    if before.child.is_answered_by(reply) { before.saved.mailroom.held(id) is none }
  }

  // The save also has the reply's own mail as sent.
  prove if reply.mail is some(mail) {
    before.saved.mailroom.held(mail.id) is some(was)
      and was.message.child == reply.child
      and was.sent_in == reply.boot
  }
}

// The parent's first run begins. A run whose saves are slow has a new `Saver`.
pub fn History.new(
  network: Network,
  boot: Boot,
  take child: Child,
  take saver: Saver? = none,
) -> History {
  proved require saver?.owed is none

  History { parent: Parent(network, boot), saved: Parent(network, boot), saver, child }
}

// The parent loses power, between any two calls. That takes longer than a frame lives.
pub fn History.restart(
  edit self,
  network: Network,
  boot: Boot,
  now: Time,
  age: Time,
  take saver: Saver? = none,
) {
  proved require saver?.owed is none

  @parent = Parent.restore(@saved.save(), network, boot, now, age)
  @saver = saver
  @is_cut_off = false
  @polls.clear()
  @air.clear()
}

pub fn History.save_unasked(edit self) {
  if @saver is none { @saved = @parent }
}

pub fn History.send(
  edit self,
  now: Time,
  child: ChildId,
  payload: [u8],
  deadline: Time,
  topic: Str?,
) {
  _ = @parent.send(now, child, payload, deadline, topic)
  proof waiting_needs_no_note(old self, @parent)
}

pub fn History.propose(edit self, now: Time, child: ChildId, schedule: Schedule, deadline: Time) {
  _ = @parent.propose(now, child, schedule, deadline)
  proof waiting_needs_no_note(old self, @parent)
}

pub fn History.reschedule(edit self, schedule: Schedule) { @child.reschedule(schedule) }

pub fn History.leave(edit self) { @child.leave() }

pub fn History.step_parent(edit self, now: Time) {
  if @saver is not none { return }
  step = @parent.step(now)
  proof stepping_keeps_the_parent_ready(old self, @parent, step.transmission?.frame)

  // A step that asks for no save has ended no message.
  prove every id: MessageId {
    if not step.should_save {
      @parent.mailroom.times_reported(id) == (old @parent).mailroom.times_reported(id)
    }
  }

  prove every id: MessageId {
    if not step.should_save { @parent.mailroom.held(id) == (old @parent).mailroom.held(id) }
  }

  if step.should_save { @saved = @parent }
  prove is_up_to_date(@saved, @parent)
  prove every reply: Reply {
    if is_ready_for(@parent, reply, @handed) { is_ready_for(@saved, reply, @handed) }
  }

  @outcomes.extend(step.outcomes)
  if step.transmission is some(sent) { @air.push(sent.frame) }
}

// Here the frame leaves before the save is stored, so it may reach the child though that never is.
pub fn History.step_saver(edit self, now: Time, is_stored: Bool) {
  if @is_cut_off { return }
  edit saver = @saver else return
  step = saver.step(edit @parent, now)
  proof stepping_keeps_the_parent_ready(old self, @parent, step.transmission?.frame)
  proof holding_back_keeps_the_save_ready(old self, @parent, step.transmission?.frame)

  // Each outcome has been stored, is in this step, or is still with the saver.
  prove accounts_for(@parent, @outcomes + step.outcomes + saver.kept())

  if step.transmission is some(sent) { @air.push(sent.frame) }
  if not step.should_save { return }
  if is_stored {
    @saved = @parent
    @outcomes.extend(step.outcomes)
  } else {
    @is_cut_off = true
  }
}

pub fn History.step_child(edit self, now: Time) {
  if @child.step(now).frame is some(:poll(poll)) { @polls.push(poll) }
}

// Another child's poll, whatever it says, reaches the parent.
pub fn History.hear_neighbor(edit self, now: Time, poll: Poll) {
  if poll.child != @child.device.id { @parent.receive(now, :poll(poll)) }
  proof waiting_needs_no_note(old self, @parent)
}

pub fn History.land_at_parent(edit self, now: Time, index: Size) {
  poll = @polls.get(index) else return
  @parent.receive(now, :poll(poll))
  proof waiting_needs_no_note(old self, @parent)
}

pub fn History.land_at_child(edit self, now: Time, index: Size) {
  frame = @air.get(index) else return
  earlier = @child.events.size
  @child.receive(now, frame)
  is_handed = @child.events[earlier..].any(event => event is :mail(_, _) | :proposed(_))
  if is_handed and @child.contact?.received is some(id) { @handed.push(id) }
}
