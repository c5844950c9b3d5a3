// Why a History's two rules hold. A child remembers only the last message that it was handed, and
// forgets that at its next reply. So no reply may reach it while the parent, or the parent's save,
// still holds a message that it has. The terms of History's claims come first, and then a lemma for
// each way in which the parent moves on.

part of histories

// Whether `outcomes` has each message as often as the parent has reported it.
spec fn accounts_for(parent: Parent, outcomes: [Outcome]) -> Bool {
  every id: MessageId {
    outcomes.count(outcome => outcome.id == id) == parent.mailroom.times_reported(id)
  }
}

spec fn kept_by(saver: Saver?) -> [Outcome] { saver?.kept() else [] }

// Whether the child's next poll would acknowledge any message that it has, but the parent holds.
spec fn can_be_told(parent: Parent, child: Child, handed: [MessageId]) -> Bool {
  every id in handed {
    id < parent.mailroom.next_id
      and if parent.mailroom.held(id) is some(waiting) {
        waiting.message.child == child.device.id
          and child.contact?.boot == waiting.sent_in
          and child.contact?.received == id
      } else {
        true
      }
  }
}

// Whether that would still be so if the child took `reply`, and forgot what it had before.
spec fn is_ready_for(parent: Parent, reply: Reply, handed: [MessageId]) -> Bool {
  (every id in handed { parent.mailroom.held(id) is none })
    and if reply.mail is some(mail) {
      not handed.has(mail.id)
        and mail.id < parent.mailroom.next_id
        and if parent.mailroom.held(mail.id) is some(waiting) {
          waiting.message.child == reply.child and waiting.sent_in == reply.boot
        } else {
          true
        }
    } else {
      true
    }
}

spec fn is_up_to_date(saved: Parent, parent: Parent) -> Bool {
  saved.mailroom.next_id == parent.mailroom.next_id and every id: MessageId {
    (stored, held) = (saved.mailroom.held(id), parent.mailroom.held(id))
    stored?.message.child == held?.message.child and stored?.sent_in == held?.sent_in
  }
}

// Whether a saver has noted each child for which a sending, or the end of a message that was sent,
// is missing from the save.
spec fn knows_what_is_unsaved(
  saver: Saver,
  parent: Parent,
  saved: Parent,
  stored: [Outcome],
) -> Bool {
  (every id: MessageId {
    if parent.mailroom.held(id) is some(waiting) and waiting.sent_in == parent.boot {
      saver.owes_sending(waiting.message.child)
        or (saved.mailroom.held(id) is some(was)
          and was.message.child == waiting.message.child
          and was.sent_in == parent.boot)
    }
  })
    and has_ended_the_rest(parent, saved)
    and saved.mailroom.next_id <= parent.mailroom.next_id
    and every outcome in parent.mailroom.reported() {
      stored.count(other => other.id == outcome.id) > 0
        or not outcome.was_sent
        or saver.owes_end(outcome.child)
    }
}

// Whether each message that the save has as sent is still held as that, or else has an outcome.
spec fn has_ended_the_rest(parent: Parent, saved: Parent) -> Bool {
  every id: MessageId {
    if saved.mailroom.held(id) is some(was) and was.sent_in is not none {
      if parent.mailroom.held(id) is some(waiting) {
        waiting.message.child == was.message.child and waiting.sent_in is not none
      } else {
        has_ended_somehow(parent, id, was.message.child)
      }
    }
  }
}

spec fn has_ended_somehow(parent: Parent, id: MessageId, child: ChildId) -> Bool {
  has_ended(parent, id, child, :acknowledged)
    or has_ended(parent, id, child, :replaced)
    or has_ended(parent, id, child, :expired)
}

spec fn has_ended(parent: Parent, id: MessageId, child: ChildId, ending: Ending) -> Bool {
  parent.mailroom.has_outcome(Outcome { id, child, ending, was_sent: true })
}

// A saver needn't be told of what the parent does between steps.
proof fn waiting_needs_no_note(before: History, parent: Parent) {
  require has_only_waited(parent, before.parent)

  claim if before.saver is some(saver) and not before.is_cut_off {
    knows_what_is_unsaved(saver, parent, before.saved, before.outcomes)
  }
}

// Whether `parent` has sent nothing since `before`, and each message that's gone has its outcome.
spec fn has_only_waited(parent: Parent, before: Parent) -> Bool {
  parent.boot == before.boot
    and parent.mailroom.next_id >= before.mailroom.next_id
    and parent.mailroom.reported() == before.mailroom.reported()
    and (every outcome: Outcome {
      if before.mailroom.has_outcome(outcome) { parent.mailroom.has_outcome(outcome) }
    })
    and every id: MessageId {
      match (before.mailroom.held(id), parent.mailroom.held(id)) {
        (some(was), some(waiting)) => waiting == was
        (some(was), none) => was.sent_in is none or has_ended_somehow(parent, id, was.message.child)
        (none, some(waiting)) => id >= before.mailroom.next_id and waiting.sent_in is none
        (none, none) => true
      }
    }
}

// The parent is ready for the child to take its new reply, and still is for any earlier one.
proof fn stepping_keeps_the_parent_ready(before: History, parent: Parent, frame: Frame?) {
  require has_stepped(parent, before.parent, frame)

  claim can_be_told(parent, before.child, before.handed)
  claim if frame is some(:reply(reply)) and before.child.is_answered_by(reply) {
    is_ready_for(parent, reply, before.handed)
  }

  claim every earlier in before.air {
    if earlier is :reply(reply) and before.child.is_answered_by(reply) {
      is_ready_for(parent, reply, before.handed)
    }
  }
}

// What the lemmas need of a step that sent `frame`, with a saver or without.
spec fn has_stepped(parent: Parent, before: Parent, frame: Frame?) -> Bool {
  parent.boot == before.boot
    and parent.mailroom.next_id == before.mailroom.next_id
    and has_only_sent(parent, before)
    and if frame is some(:reply(reply)) { is_true_reply(reply, parent, before) } else { true }
}

// Whether a step has changed a waiting message only by sending it, to a child that has called in
// this run.
spec fn has_only_sent(parent: Parent, before: Parent) -> Bool {
  every id: MessageId {
    if parent.mailroom.held(id) is some(waiting) {
      before.mailroom.held(id) is some(was)
        and waiting.message == was.message
        and (waiting.sent_in == was.sent_in
          or (waiting.sent_in == parent.boot and before.links.has(was.message.child)))
    }
  }
}

// Whether a reply answers its child's last poll, and any mail in it is held as sent to that child.
spec fn is_true_reply(reply: Reply, parent: Parent, before: Parent) -> Bool {
  reply.boot == parent.boot
    and before.links.get(reply.child)?.serial == reply.serial
    and if reply.mail is some(mail) {
      parent.mailroom.held(mail.id) is some(waiting)
        and waiting.message.child == reply.child
        and waiting.sent_in == reply.boot
    } else {
      true
    }
}

// The last save is ready for any reply that a saver lets through, so the power may fail after it.
proof fn holding_back_keeps_the_save_ready(before: History, parent: Parent, frame: Frame?) {
  require has_stepped(parent, before.parent, frame), has_lost_nothing(parent, before.parent)
  require before.saver is not none, not before.is_cut_off, not parent.mailroom.has_ended_mail()
  require if frame is some(:reply(reply)) and before.saver is some(saver) {
    saver.has_saved_ends_for(reply, parent, before.parent)
      and saver.has_saved_sending_in(reply, parent, before.parent)
  }

  claim has_ended_the_rest(parent, before.saved)
  claim if frame is some(:reply(reply)) and before.child.is_answered_by(reply) {
    is_ready_for(before.saved, reply, before.handed)
  }

  // If only the save holds a message that the child has, its outcome hasn't been stored.
  prove has_ended_the_rest(parent, before.saved)
  prove every id in before.handed {
    if before.saved.mailroom.held(id) is not none and parent.mailroom.held(id) is none {
      has_ended_somehow(parent, id, before.child.device.id)
        and before.outcomes.count(outcome => outcome.id == id) == 0
    }
  }

  // But a reply leaves only once all such outcomes have been, so there's no such message.
  some(:reply(reply)) = frame else return
  prove every outcome: Outcome {
    if outcome.child == reply.child and outcome.was_sent and parent.mailroom.has_outcome(outcome) {
      before.outcomes.count(other => other.id == outcome.id) > 0
    }
  }

  // The save also has the reply's own mail as sent.
  prove if reply.mail is some(mail) {
    before.saved.mailroom.held(mail.id) is some(was)
      and was.message.child == reply.child
      and was.sent_in == reply.boot
  }
}

// Whether a step has kept every outcome, and given one to each sent message that's gone.
spec fn has_lost_nothing(parent: Parent, before: Parent) -> Bool {
  (every outcome: Outcome {
    if before.mailroom.has_outcome(outcome) { parent.mailroom.has_outcome(outcome) }
  })
    and every id: MessageId {
      if before.mailroom.held(id) is some(was) and was.sent_in is not none {
        parent.mailroom.held(id) is not none or has_ended(parent, id, was.message.child, :expired)
      }
    }
}
