// Each monitor checks a rule or two in NOTES.md for one child of a World, and keeps just what that
// takes. Its `note_` methods tell it what happened, and its `check_` methods hold the rules.

import doze { Beacon, Boot, ChildStep, Device, Network, Poll, Promise, Reply, Schedule }

import ../src/clocks { end_of_time }

// Rules 1 to 3. The parent transmits only when the child has promised to listen, and the child
// does.
pub type PromiseMonitor {
  held: Poll? = none,  // The newest poll that the parent has heard.
  confirmed: Promise? = none,  // The promise in the last poll that the child had a reply to.
  is_owed_nothing: Bool = false,  // It has restarted, and the parent hasn't heard from it since.
  was_quick: Bool = false,  // It restarted so soon that its first poll could be an old one's copy.
}

pub fn PromiseMonitor.new() -> PromiseMonitor { PromiseMonitor {} }

pub fn PromiseMonitor.after_child_restart(was_quick: Bool) -> PromiseMonitor {
  PromiseMonitor { is_owed_nothing: true, was_quick }
}

pub fn PromiseMonitor.note_parent_restart(edit self) {
  @held = none
  @confirmed = none
}

pub fn PromiseMonitor.note_parent_heard(edit self, poll: Poll) {
  if poll.serial <= (@held?.serial else -1) { return }
  @held = poll
  if poll.serial > 0 or not @was_quick { @is_owed_nothing = false }
}

pub fn PromiseMonitor.note_reply(edit self, confirmed: Promise?) { @confirmed = confirmed }

// Rule 1. A frame for the child finds it listening.
pub fn PromiseMonitor.check_frame(self, is_listening: Bool) {
  expect is_listening or @is_owed_nothing
}

// Rules 2 and 3. The child sleeps through no part of a window that the parent holds it to, or of
// the schedule that it last had confirmed.
pub fn PromiseMonitor.check_sleep(self, boot: Boot, first: Duration, last: Duration) {
  held = if @held?.boot == boot { @held?.promise } else { none }
  if held is some(promise) { expect not is_promised(promise, first, last) }
  if @confirmed is some(promise) { expect not is_promised(promise, first, last) }
}

// Rule 3. A schedule is confirmed only if the parent has heard it from this run of the child.
pub fn PromiseMonitor.check_confirmation(self, schedule: Schedule) {
  expect @held?.promise?.schedule == schedule
}

// Whether a promise takes in any moment from `first` to `last`.
fn is_promised(promise: Promise, first: Duration, last: Duration) -> Bool {
  Schedule { period, width, offset, .. } = promise.schedule
  opened = offset + (first - offset).round_down(period)
  soonest = if first < opened + width { first } else { opened + period }
  soonest <= last and soonest < promise.until
}

// A child that has lost contact promises nothing until it has a reply, which rule 6 relies on. The
// times are true ones.
pub type ContactMonitor { last_answered: Int = 0, last_lost: Int = 0 }

pub fn ContactMonitor.new() -> ContactMonitor { ContactMonitor {} }

pub fn ContactMonitor.note_reply(edit self, now: Int) { @last_answered = now }

// A loss that a reply told of dates from that reply, though a leaving may have held it back.
pub fn ContactMonitor.note_loss(edit self, now: Int, was_attached: Bool) {
  @last_lost = if was_attached { now } else { @last_answered }
}

pub fn ContactMonitor.check_poll(self, poll: Poll) {
  expect poll.promise is none or @last_answered >= @last_lost
}

// Rule 7. Drift widens no window past the limit.
pub type DriftMonitor {
  network: Network,
  device: Device,
  promised: List<Schedule> = [],  // Each schedule that has been in one of the child's polls.
  heard_up_to: Map<Boot, Duration> = Map(),  // The latest time that a frame has told it.
}

pub fn DriftMonitor.new(network: Network, device: Device) -> DriftMonitor {
  DriftMonitor { network, device }
}

pub fn DriftMonitor.note_time(edit self, boot: Boot, sent: Duration) {
  @heard_up_to[boot] = max(sent, @heard_up_to.get(boot) else 0s)
}

pub fn DriftMonitor.note_poll(edit self, poll: Poll) {
  if poll.promise is some(promise) { _ = @promised.push_unique(promise.schedule) }
}

// The child promises nothing past its horizon.
pub fn DriftMonitor.check_poll(self, poll: Poll) {
  if poll.promise is some(promise) and poll.boot is some(boot) {
    expect @is_within_horizon(promise.schedule, promise.until - @heard_up_to[boot])
  }
}

// Unless it's waiting for a reply, the child listens only for a window that's within the limit.
pub fn DriftMonitor.check_listening(self, parent_time: Duration, length: Duration) {
  expect @promised.any(schedule => @may_listen(schedule, parent_time, length))
}

// Whether a schedule accounts for listening for `length`, from when the parent's clock reads
// `time`.
fn DriftMonitor.may_listen(self, schedule: Schedule, time: Duration, length: Duration) -> Bool {
  allowance = @network.transit + 2 * @device.jitter
  by_grace = @drift_over(@grace(schedule))
  if by_grace > schedule.period / 20 {
    return length <= schedule.width + by_grace + allowance + 3us  // Each end is rounded outward.
  }

  widening = schedule.period / 20 + allowance

  // The widening is on the child's clock, so a little more of the parent's may pass.
  reach = widening * 11 / 10
  length <= schedule.width + widening
    and is_promised(Promise { schedule, until: time + reach }, time - reach, time + reach)
}

fn DriftMonitor.is_within_horizon(self, schedule: Schedule, reach: Duration) -> Bool {
  reach <= @grace(schedule) or @drift_over(reach) <= schedule.period / 20
}

// How long after a child has heard its parent drift may pass the limit.
fn DriftMonitor.grace(self, schedule: Schedule) -> Duration {
  max(10 * schedule.period, 20 * @network.reply_wait)
}

// How much drift widens a window that comes `span` after the child heard its parent.
fn DriftMonitor.drift_over(self, span: Duration) -> Duration {
  (child, parent) = (F64(@device.ppm) / 1e6, F64(@network.parent_ppm) / 1e6)
  spread = (1.0 + child) / (1.0 - parent) - (1.0 - child) / (1.0 + parent)
  ((spread * F64(span.micros())).ceil().to_int() else panic("too much drift")) * 1us
}

// Rule 8. A child that has something to ask calls promptly.
pub type CallMonitor {
  reply_wait: Duration,
  named_at: Duration? = none,  // When a beacon left whose news of mail it has yet to follow up.
  has_request: Bool = false,   // It has yet to call about the schedule that it wants, or to leave.
}

pub fn CallMonitor.new(reply_wait: Duration) -> CallMonitor { CallMonitor { reply_wait } }

pub fn CallMonitor.note_request(edit self, is_pending: Bool) { @has_request = is_pending }

pub fn CallMonitor.note_named(edit self, beacon: Beacon) {
  @named_at = max(beacon.sent, @named_at else 0s)
}

// The parent has restarted or the child has left, so there's no mail for it to follow up.
pub fn CallMonitor.forget_beacons(edit self) { @named_at = none }

pub fn CallMonitor.note_call(edit self) {
  @named_at = none
  @has_request = false
}

pub fn CallMonitor.note_reply(edit self, reply: Reply) {
  if @named_at is some(named) and named <= reply.sent { @named_at = none }
}

// Unless it's waiting for a reply, the child puts its call off for a reply wait at most.
pub fn CallMonitor.check_delay(self, delay: Duration) {
  if @named_at is not none or @has_request { expect delay <= @reply_wait }
}

// Rule 12. A child leaves only when it's told to, once, in place of being lost, and is then silent.
pub type LeavingMonitor { pub readonly presence: Presence = :staying }

pub type Presence = staying | leaving | gone

pub fn LeavingMonitor.new() -> LeavingMonitor { LeavingMonitor {} }

pub fn LeavingMonitor.note_told_to_leave(edit self) {
  if @presence is :staying { @presence = :leaving }
}

pub fn LeavingMonitor.note_schedule(edit self) { @presence = :staying }

pub fn LeavingMonitor.check_step(edit self, step: ChildStep, schedule: Schedule?) {
  expect @presence is :staying or not step.events.has(:lost)
  expect @presence is not :gone or step.events == []
  if step.events.has(:left) {
    expect @presence is :leaving and step.events.find(:left) == step.events.size - 1
    @presence = :gone
  }

  if step.frame is some(:poll(poll)) { expect poll.is_goodbye == (@presence is :leaving) }
  if @presence is :gone {
    expect step.frame is none and step.radio == :off_until(end_of_time)
    expect schedule is none
  }
}
