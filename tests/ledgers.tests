// Checks rules 4 and 5 in NOTES.md, by a record of every message in a World and what became of it.

import doze { ChildId, MessageId, Outcome, ParentStep }

pub type Ledger {
  pub readonly letters: List<Letter> = [],  // By id, for this run and those that led to it.
  sent: Set<MessageId> = Set(),             // The messages that this run has sent.
  last_handed: Map<ChildId, MessageId> = Map(),
}

pub data Letter {
  child: ChildId,
  text: Text,
  deadline: Duration,
  topic: Text?,
  was_sent: Bool = false,
  was_handed: Bool = false,
  outcome: Outcome? = none,
}

pub fn Ledger.new() -> Ledger { Ledger {} }

pub fn Ledger.post(edit self, letter: Letter, id: MessageId) {
  expect id == @letters.size
  @letters.push(letter)
}

// Rule 4. Nothing outlives its deadline, and a step asks for a save exactly when it has cause to.
pub fn Ledger.check_step(edit self, step: ParentStep, now: Duration, has_new_mail: Bool) {
  for outcome in step.outcomes { @check_outcome(outcome, now) }
  expect @letters.all(letter => letter.outcome is not none or now < letter.deadline)

  var is_first_sending = false
  if step.transmission?.frame is some(:reply(reply)) and reply.mail is some(mail) {
    is_first_sending = @sent.add(mail.id)
    @letters[mail.id].was_sent = true
  }

  expect step.should_save == (has_new_mail or step.outcomes != [] or is_first_sending)
}

// Rules 4 and 5. Each message ends once, and for a true reason.
fn Ledger.check_outcome(edit self, outcome: Outcome, now: Duration) {
  letter = @letters[outcome.id]
  expect letter.outcome is none and letter.child == outcome.child
  expect outcome.was_sent == letter.was_sent
  expect match outcome.ending {
    :acknowledged => letter.was_handed
    :expired => letter.deadline <= now
    :replaced => letter.topic is not none
      and @letters[outcome.id + 1..].any(
        later => later.child == letter.child and later.topic == letter.topic
      )
  }

  @letters[outcome.id].outcome = outcome
}

// Rule 5. A child gets its own messages, whole, in order, in time, and once each.
pub fn Ledger.check_handing(edit self, child: ChildId, id: MessageId, bytes: [u8], now: Duration) {
  edit letter = @letters[id]
  expect letter.was_sent and letter.child == child and bytes == letter.text.bytes
  expect id > (@last_handed.get(child) else -1) and now < letter.deadline
  expect letter.outcome is none or letter.outcome?.was_sent == true
  letter.was_handed = true
  @last_handed[child] = id
}

pub fn Ledger.note_parent_restart(edit self) { @sent.clear() }

pub fn Ledger.note_child_restart(edit self, child: ChildId) { _ = @last_handed.swap_remove(child) }

// The `saved` letters go on by a clock that reads 0 when their own would have read `then`.
pub fn Ledger.carry_over(edit self, saved: [Letter], then: Duration) {
  for id, letter in saved { @letters[id].deadline = letter.deadline - then }
}

// The parent has gone back to an older save. Outcomes may now come again, and so may mail. What had
// reached a child still has.
pub fn Ledger.fall_back(edit self, saved: [Letter]) {
  @letters.truncate(saved.size)
  for id, letter in saved {
    @letters[id].outcome = letter.outcome
    @letters[id].was_sent = letter.was_sent
  }

  @last_handed.clear()
}
