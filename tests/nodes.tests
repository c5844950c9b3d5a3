// One child of a World, with its clock and its radio. It tells its monitors of all that happens.

import doze {
  Beacon, Boot, Change, Child, ChildStep, Device, Event, Frame, Network, Poll, Radio, Reply,
  Schedule,
}

import ../src/clocks { end_of_time }
import ./monitors { CallMonitor, ContactMonitor, DriftMonitor, LeavingMonitor, PromiseMonitor }
import ./oscillators { Oscillator }

pub data Node {
  child: Child,
  device: Device,
  wanted: Schedule,
  clock: Oscillator,
  radio: Radio = :off_until(0s),
  loss: Loss = Loss {},
  log: NodeLog = NodeLog {},
  promises: PromiseMonitor = PromiseMonitor(),  // Rules 1 to 3.
  contact: ContactMonitor = ContactMonitor(),   // Rule 6.
  drift: DriftMonitor,                          // Rule 7.
  calls: CallMonitor,                           // Rule 8.
  leaving: LeavingMonitor = LeavingMonitor(),   // Rule 12.
}

// The shares of frames that are lost on their way to the parent, and to the child.
pub data Loss { up: F64 = 0.0, down: F64 = 0.0 }

// What a child has done since it last started.
pub data NodeLog {
  time_on: Duration = 0s,
  events: List<Event> = [],    // All that the child has reported.
  changes: List<Change> = [],  // All that the parent has reported of it.
  last_poll: Poll? = none,
  wait_for_reply: Radio? = none,  // How it set the radio for the last poll that wanted a reply.
  answered: Set<Size> = Set(),    // The serials of the polls that it has had replies to.
  overheard: Overheard = Overheard {},
}

// How many frames a child has heard that weren't for it.
pub data Overheard { beacons: Int = 0, polls: Int = 0, replies: Int = 0 }

fn Overheard.add(edit self, frame: Frame) {
  match frame {
    :beacon(_) => @beacons += 1
    :poll(_) => @polls += 1
    :reply(_) => @replies += 1
  }
}

pub fn Node.new(network: Network, device: Device, wanted: Schedule, clock: Oscillator) -> Node {
  child = Child(network, device, wanted)
  (drift, calls) = (DriftMonitor(network, device), CallMonitor(network.reply_wait))
  Node { child, device, wanted, clock, drift, calls }
}

// The child forgets everything at the true time `now`, and starts again after `length`.
pub fn Node.restart(edit self, network: Network, now: Int, length: Duration) {
  was_quick = length <= network.reply_wait + network.transit
  self = Node {
    ..Node(network, @device, @wanted, Oscillator(now, start: 0s, tick: 30us)),
    radio: :off_until(length),
    loss: @loss,
    promises: PromiseMonitor.after_child_restart(was_quick),
  }
}

pub fn Node.note_parent_restart(edit self) {
  @promises.note_parent_restart()
  @calls.forget_beacons()
}

pub fn Node.due(self) -> Int {
  (:on_until(time) | :off_until(time)) = @radio
  if time == end_of_time { Int.max_value() } else { @clock.reaches(time) }
}

pub fn Node.is_listening(self) -> Bool { @radio is :on_until(_) }

pub fn Node.is_staying(self) -> Bool { @leaving.presence is :staying }

pub fn Node.reschedule(edit self, schedule: Schedule) {
  @child.reschedule(schedule)
  if schedule != @wanted or not @is_staying() { @calls.note_request(is_pending: true) }
  @wanted = schedule
  @leaving.note_schedule()
}

pub fn Node.leave(edit self) {
  @child.leave()
  if @is_staying() { @calls.note_request(is_pending: @log.last_poll is not none) }
  @leaving.note_told_to_leave()
}

// A poll that lands before the child has sent one is from before its restart.
pub fn Node.note_parent_heard(edit self, poll: Poll) {
  if @log.last_poll is not none { @promises.note_parent_heard(poll) }
}

// Rule 1, where a frame for the child leaves.
pub fn Node.check_departure(self) { @promises.check_frame(@is_listening()) }

// Rule 1, where it lands. A child may sleep through a second copy of a reply, or through a beacon
// that was overtaken by the confirmation of its new schedule.
pub fn Node.check_arrival(self, frame: Frame, changes_at_departure: Int) {
  is_stale = if frame is :reply(reply) {
    @log.answered.has(reply.serial)
  } else {
    changes_at_departure != @log.changes.size
  }

  if not is_stale { @promises.check_frame(@is_listening()) }
}

// The child hears a frame at the true time `now`, during the parent's run `boot`.
pub fn Node.receive(edit self, now: Int, boot: Boot, frame: Frame, is_addressed: Bool) {
  if is_addressed { @note_own_frame(now, boot, frame) } else { @log.overheard.add(frame) }
  if frame is :beacon(Beacon { sent, .. }) | :reply(Reply { sent, .. }) {
    @drift.note_time(boot, sent)
  }

  @child.receive(@clock.read(now), frame)
}

fn Node.note_own_frame(edit self, now: Int, boot: Boot, frame: Frame) {
  poll = @log.last_poll else return
  if frame is :reply(reply) and reply.serial == poll.serial {
    if @log.answered.add(reply.serial) { @contact.note_reply(now) }
    confirmed = if poll.boot == boot { poll.promise } else { none }
    @promises.note_reply(confirmed)
    @calls.note_reply(reply)
    if confirmed?.schedule == @wanted and @is_staying() { @calls.note_request(is_pending: false) }
  } else if frame is :beacon(beacon) and beacon.pending.has(@device.id) and poll.boot == boot {
    @calls.note_named(beacon)
  }
}

// Steps the child at the true time `now`. Call `check_step` next.
pub fn Node.step(edit self, now: Int) -> ChildStep {
  was_attached = @child.schedule() is not none
  step = @child.step(@clock.read(now))
  @radio = step.radio
  @log.events.extend(step.events)
  if step.events.has(:lost) { @contact.note_loss(now, was_attached) }
  if step.events.has(:left) { @calls.forget_beacons() }
  if step.frame is some(:poll(poll)) { @note_poll(poll) }
  step
}

fn Node.note_poll(edit self, poll: Poll) {
  @log.last_poll = poll
  @drift.note_poll(poll)
  if poll.listens_for > 0s {
    @log.wait_for_reply = @radio
    @calls.note_call()
  }
}

// `parent_time` is by the clock of the run that the child is keeping to.
pub fn Node.check_step(edit self, step: ChildStep, now: Int, parent_time: Duration) {
  expect @due() > now
  @leaving.check_step(step, @child.schedule())
  for event in step.events {
    if event is :attached(schedule) | :rescheduled(schedule) {
      @promises.check_confirmation(schedule)
    }
  }

  if step.frame is some(:poll(poll)) {
    @contact.check_poll(poll)
    @drift.check_poll(poll)
  }

  if step.radio == @log.wait_for_reply { return }
  (:on_until(due) | :off_until(due)) = step.radio
  length = due - @clock.read(now)
  @calls.check_delay(length)
  if @is_listening() { @drift.check_listening(parent_time, length) }
}
