// Each monitor checks a rule or two in NOTES.md for one child of a World, and keeps just what that
// takes. Its `note_` methods tell it what happened, and its `check_` methods hold the rules.

import doze { Boot, Poll, Promise, Schedule }

// Rules 1 to 3. The parent transmits only when the child has promised to listen, and the child
// does.
pub type PromiseMonitor {
  held: Poll? = none,  // The newest poll that the parent has heard.
  confirmed: Promise? = none,  // The promise in the last poll that the child had a reply to.
  is_owed_nothing: Bool = false,  // It has restarted, and the parent hasn't heard from it since.
  was_quick: Bool = false,  // It restarted so soon that its first poll could be an old one's copy.
}

pub fn PromiseMonitor.new() -> PromiseMonitor { PromiseMonitor {} }

pub fn PromiseMonitor.after_child_restart(was_quick: Bool) -> PromiseMonitor {
  PromiseMonitor { is_owed_nothing: true, was_quick }
}

pub fn PromiseMonitor.note_parent_restart(edit self) {
  @held = none
  @confirmed = none
}

pub fn PromiseMonitor.note_parent_heard(edit self, poll: Poll) {
  if poll.serial <= (@held?.serial else -1) { return }
  @held = poll
  if poll.serial > 0 or not @was_quick { @is_owed_nothing = false }
}

pub fn PromiseMonitor.note_reply(edit self, confirmed: Promise?) { @confirmed = confirmed }

// Rule 1. A frame for the child finds it listening.
pub fn PromiseMonitor.check_frame(self, is_listening: Bool) {
  expect is_listening or @is_owed_nothing
}

// Rules 2 and 3. The child sleeps through no part of a window that the parent holds it to, or of
// the schedule that it last had confirmed.
pub fn PromiseMonitor.check_sleep(self, boot: Boot, first: Duration, last: Duration) {
  held = if @held?.boot == boot { @held?.promise } else { none }
  if held is some(promise) { expect not is_promised(promise, first, last) }
  if @confirmed is some(promise) { expect not is_promised(promise, first, last) }
}

// Rule 3. A schedule is confirmed only if the parent has heard it from this run of the child.
pub fn PromiseMonitor.check_confirmation(self, schedule: Schedule) {
  expect @held?.promise?.schedule == schedule
}

// Whether a promise takes in any moment from `first` to `last`.
pub fn is_promised(promise: Promise, first: Duration, last: Duration) -> Bool {
  Schedule { period, width, offset, .. } = promise.schedule
  opened = offset + (first - offset).round_down(period)
  soonest = if first < opened + width { first } else { opened + period }
  soonest <= last and soonest < promise.until
}
