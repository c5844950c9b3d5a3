// Every run of a real parent that's saved when it asks and restored from its latest save, and one
// of its children. Only the prover needs this. As in a Pair, each method is one thing that can
// happen. But here the clocks may read anything, and a frame may take any time within its run.
//
// It proves the two rules just below. The reasons that they hold are in histories/supports.stet.

part histories/supports

import ./children { Child }
import ./clocks { Time }
import ./frames { Boot, ChildId, Frame, MessageId, Poll, Reply }
import ./mailrooms { Ending, Outcome }
import ./networks { Network }
import ./parents { Parent }
import ./savers { Saver }
import ./schedules { Schedule }

// The child is handed no message or proposal twice, over all the runs.
pub proof fn no_mail_is_handed_twice(history: History, id: MessageId) {
  claim history.handed.count(other => other == id) <= 1
}

// Every saved message has had exactly one outcome over all the runs, or else is in the save.
pub proof fn saved_mail_ends_once(history: History, id: MessageId) {
  claim history.outcomes.count(outcome => outcome.id == id)
      + history.saved.mailroom.backlog().count(id)
    == if id < history.saved.mailroom.next_id { 1 } else { 0 }
}

pub type History {
  parent: Parent,
  saved: Parent,             // The parent as it was at its latest save.
  saver: Saver? = none,      // If there's one, this run is stepped through it.
  is_cut_off: Bool = false,  // A slow write has begun that this run won't finish.
  child: Child,
  polls: List<Poll> = [],        // All that the child has sent in this run.
  air: List<Frame> = [],         // All that the parent has sent in this run.
  handed: List<MessageId> = [],  // All that the child has been handed, in any run.
  outcomes: List<Outcome> = [],  // All that any run has stored.
}
  // The first rule.
  claim every id: MessageId { @handed.count(other => other == id) <= 1 }

  // The second rule, for the running parent and for its save.
  claim @is_cut_off or accounts_for(@parent, @outcomes + kept_by(@saver))
  claim accounts_for(@saved, @outcomes)

  // The rest support those. The child can acknowledge all that it has, before a restart or after.
  claim can_be_told(@parent, @child, @handed) and can_be_told(@saved, @child, @handed)

  // If the save is behind, the parent or its saver knows that.
  claim if @saver is some(saver) {
    @is_cut_off or knows_what_is_unsaved(saver, @parent, @saved, @outcomes)
  } else {
    not @is_cut_off
      and (@parent.has_new_mail
        or @parent.mailroom.has_ended_mail()
        or is_up_to_date(@saved, @parent))
  }

  // A call that the parent has heard has acknowledged all that the child has.
  claim if @parent.links.get(@child.device.id) is some(link) {
    link.serial < @child.polls_sent and every id in @handed {
      if @parent.mailroom.held(id) is some(waiting) {
        waiting.sent_in == @parent.boot and @child.call?.serial != link.serial
      }
    }
  }
  claim every poll in @polls {
    poll.child == @child.device.id
      and poll.serial < @child.polls_sent
      and if @child.call?.serial == poll.serial or not @parent.links.has(poll.child) {
        poll.boot == @child.contact?.boot and poll.received == @child.contact?.received
      } else {
        true
      }
  }

  // Each reply is to a poll of this run, and it's safe for the child to take one that it waits for.
  claim every frame in @air {
    if frame is :reply(reply) and reply.child == @child.device.id {
      reply.boot == @parent.boot
        and reply.serial < @child.polls_sent
        and @parent.links.has(reply.child)
    }
  }
  claim every frame in @air {
    if frame is :reply(reply) and @child.is_answered_by(reply) {
      is_ready_for(@parent, reply, @handed) and is_ready_for(@saved, reply, @handed)
    }
  }

// The parent's first run begins. A run whose saves are slow has a new `Saver`.
pub fn History.new(
  network: Network,
  boot: Boot,
  take child: Child,
  take saver: Saver? = none,
) -> History {
  proved require saver?.owed is none

  History { parent: Parent(network, boot), saved: Parent(network, boot), saver, child }
}

// The parent loses power, between any two calls. That takes longer than a frame lives.
pub fn History.restart(
  edit self,
  network: Network,
  boot: Boot,
  now: Time,
  age: Time,
  take saver: Saver? = none,
) {
  proved require saver?.owed is none

  @parent = Parent.restore(@saved.save(), network, boot, now, age)
  @saver = saver
  @is_cut_off = false
  @polls.clear()
  @air.clear()
}

pub fn History.save_unasked(edit self) {
  if @saver is none { @saved = @parent }
}

pub fn History.send(
  edit self,
  now: Time,
  child: ChildId,
  payload: [u8],
  deadline: Time,
  topic: Str?,
) {
  _ = @parent.send(now, child, payload, deadline, topic)
  proof waiting_needs_no_note(old self, @parent)
}

pub fn History.propose(edit self, now: Time, child: ChildId, schedule: Schedule, deadline: Time) {
  _ = @parent.propose(now, child, schedule, deadline)
  proof waiting_needs_no_note(old self, @parent)
}

pub fn History.reschedule(edit self, schedule: Schedule) { @child.reschedule(schedule) }

pub fn History.leave(edit self) { @child.leave() }

pub fn History.step_parent(edit self, now: Time) {
  if @saver is not none { return }
  step = @parent.step(now)
  proof stepping_keeps_the_parent_ready(old self, @parent, step.transmission?.frame)

  // A step that asks for no save has ended no message.
  prove every id: MessageId {
    if not step.should_save {
      @parent.mailroom.times_reported(id) == (old @parent).mailroom.times_reported(id)
    }
  }

  prove every id: MessageId {
    if not step.should_save { @parent.mailroom.held(id) == (old @parent).mailroom.held(id) }
  }

  if step.should_save { @saved = @parent }
  prove is_up_to_date(@saved, @parent)
  prove every reply: Reply {
    if is_ready_for(@parent, reply, @handed) { is_ready_for(@saved, reply, @handed) }
  }

  @outcomes.extend(step.outcomes)
  if step.transmission is some(sent) { @air.push(sent.frame) }
}

// Here the frame leaves before the save is stored, so it may reach the child though that never is.
pub fn History.step_saver(edit self, now: Time, is_stored: Bool) {
  if @is_cut_off { return }
  edit saver = @saver else return
  step = saver.step(edit @parent, now)
  proof stepping_keeps_the_parent_ready(old self, @parent, step.transmission?.frame)
  proof holding_back_keeps_the_save_ready(old self, @parent, step.transmission?.frame)

  // Each outcome has been stored, is in this step, or is still with the saver.
  prove accounts_for(@parent, @outcomes + step.outcomes + saver.kept())

  if step.transmission is some(sent) { @air.push(sent.frame) }
  if not step.should_save { return }
  if is_stored {
    @saved = @parent
    @outcomes.extend(step.outcomes)
  } else {
    @is_cut_off = true
  }
}

pub fn History.step_child(edit self, now: Time) {
  if @child.step(now).frame is some(:poll(poll)) { @polls.push(poll) }
}

// Another child's poll, whatever it says, reaches the parent.
pub fn History.hear_neighbor(edit self, now: Time, poll: Poll) {
  if poll.child != @child.device.id { @parent.receive(now, :poll(poll)) }
  proof waiting_needs_no_note(old self, @parent)
}

pub fn History.land_at_parent(edit self, now: Time, index: Size) {
  poll = @polls.get(index) else return
  @parent.receive(now, :poll(poll))
  proof waiting_needs_no_note(old self, @parent)
}

pub fn History.land_at_child(edit self, now: Time, index: Size) {
  frame = @air.get(index) else return
  earlier = @child.events.size
  @child.receive(now, frame)
  is_handed = @child.events[earlier..].any(event => event is :mail(_, _) | :proposed(_))
  if is_handed and @child.contact?.received is some(id) { @handed.push(id) }
}
