// Saving a parent and restoring it, one call at a time.

import doze {
  Child, Device, Event, Frame, MessageId, Network, Outcome, Parent, Poll, Promise, Schedule, Time,
}

import ./fixtures { acknowledged, network }

const every_minute = Schedule { period: 1m, width: 20ms, lease: 1h }

// Two messages and a proposal have waited for a minute, with no child in range.
fn save_after_a_minute() -> List<u8> {
  var parent = Parent(network, boot: 1)
  expect parent.send(0s, 1, "19 C", deadline: 10m, topic: "heat") == 0
  expect parent.send(0s, 2, "blink", deadline: 3m) == 1
  expect parent.propose(0s, 1, every_minute, deadline: 20m) == 2
  expect parent.step(0s).should_save and not parent.step(1m).should_save
  parent.save()
}

test "restored mail keeps its ids and topics, and the time that it had left less the age" {
  var parent = Parent.restore(save_after_a_minute(), network, boot: 2, now: 5s, age: 2m)
  expect parent.step(4s) fails :time_went_back
  first = parent.step(5s)
  expect first.outcomes == [Outcome { id: 1, child: 2, ending: :expired, was_sent: false }]
  expect first.should_save and first.due == 7m + 5s

  expect parent.send(5s, 1, "21 C", deadline: 1h, topic: "heat") == 3
  if each(false, true) {
    parent = Parent.restore(parent.save(), network, boot: 3, now: 5s, age: 0s)
  }

  next = parent.step(5s)
  expect next.outcomes == [Outcome { id: 0, child: 1, ending: :replaced, was_sent: false }]
  expect next.should_save and next.due == 17m + 5s
}

test "saved outcomes come first, and then mail with no time left expires in the order of its ids" {
  var parent = Parent(network, boot: 1)
  for deadline in [3m, 2m] { _ = parent.send(0s, 1, "blink", deadline) }
  for deadline in [1h, 1m] { _ = parent.send(0s, 1, "21 C", deadline, topic: "heat") }
  parent = Parent.restore(parent.save(), network, boot: 2, now: 0s, age: 5m)
  outcomes = parent.step(0s).outcomes
  expect outcomes.map(outcome => (outcome.id, outcome.ending))
    == [(2, :replaced), (0, :expired), (1, :expired), (3, :expired)]
  expect outcomes.all(outcome => outcome.child == 1 and not outcome.was_sent)
}

fn expect_damaged(save: [u8]) {
  expect Parent.restore(save, network, boot: 2, now: 0s, age: 0s) fails :damaged
}

test "a save is refused if it's cut short, or has any byte changed or added" {
  set_time_limit(120s)
  save = save_after_a_minute()
  for at in 0..=save.size {
    (before, after) = (save[..at], save[at..])
    for byte in 0..256 { expect_damaged(concat([before, [u8(byte)], after])) }
    if after.is_empty() { break }
    expect_damaged(before)
    for flip in 1..256 {
      expect_damaged(concat([before, [after[0] ^ u8(flip)], after[1..]]))
    }
  }
}

test "a save is refused with the boot that made it" {
  expect Parent.restore(save_after_a_minute(), network, boot: 1, 0s, 0s) fails :same_boot
}

test "a save is refused by a network that would refuse its mail" {
  var parent = Parent(network, boot: 1)
  _ = parent.send(0s, 1, "x".repeat(83), deadline: 1h)
  _ = parent.propose(0s, 1, every_minute, deadline: 1h)
  (save, age) = (parent.save(), each(0s, 2h))
  expect Parent.restore(save, Network { ..network, max_frame: 116 }, 2, 0s, age) succeeds

  small = Network { ..network, max_frame: 115 }
  expect Parent.restore(save, small, 2, 0s, age) fails :refused(0, :too_large(82))
  slow = Network { ..network, transit: 20ms, reply_wait: 1s }
  expect Parent.restore(save, slow, 2, 0s, age) fails :refused(1, :narrow_window)
  patient = Network { ..network, reply_wait: 30m }
  expect Parent.restore(save, patient, 2, 0s, age) fails :refused(1, :short_lease)
}

test "a save is refused as damaged first, then for its boot, and then for its mail" {
  var parent = Parent(network, boot: 1)
  _ = parent.send(0s, 1, "x".repeat(83), deadline: 1h)
  (save, small) = (parent.save(), Network { ..network, max_frame: 115 })
  expect Parent.restore(save[..save.size - 1], small, boot: 1, 0s, 0s) fails :damaged
  expect Parent.restore(save, small, boot: 1, 0s, 0s) fails :same_boot
  expect Parent.restore(save, small, boot: 2, 0s, 0s) fails :refused(0, :too_large(82))
}

test "a save with 100,000 messages restores them all" {
  set_time_limit(120s)
  var parent = Parent(network, boot: 1)
  for id in 0..100_000 {
    _ = parent.send(0s, u16(id % 65_536), "x".repeat(83), deadline: 1h, topic: "{id}")
  }

  parent = Parent.restore(parent.save(), network, boot: 2, now: 0s, age: 1m)
  expect parent.step(59m - 1us).outcomes == []
  expect parent.step(59m).outcomes == List.filled_by(100_000, id => Outcome {
    id,
    child: u16(id % 65_536),
    ending: :expired,
    was_sent: false,
  })
}

test "a save doesn't grow with attached children or finished mail" {
  var parent = Parent(network, boot: 1)
  size = parent.save().size
  for id in 0..1000 {
    promise = Promise { schedule: every_minute, until: 1h }
    parent.receive(1s, :poll(Poll { child: u16(id), serial: 0, listens_for: 0s, boot: 1, promise }))
    _ = parent.send(1s, u16(id), "hello", deadline: 1m, topic: "heat")
  }

  step = parent.step(1m)
  expect step.outcomes.size == 1000 and step.changes.size == 1000 and parent.save().size == size
}

// A parent that's saved when it asks, and child 1. Their clocks agree, and frames take no time.
type Bench {
  parent: Parent = Parent(network, boot: 1),
  parent_due: Time? = none,
  boot: u32 = 1,
  child: Child,
  now: Time = 0s,
  flash: List<u8> = [],
  poll: Frame? = none,  // The child has sent this, and the parent is yet to hear it.
  events: List<Event> = [],
  sent: List<MessageId> = [],    // In this run.
  outcomes: List<Outcome> = [],  // In this run.
}

// The child has attached.
fn Bench.new() -> Bench {
  var bench = Bench { child: Child(network, Device { id: 1, ppm: 100 }, every_minute) }
  for _ in 0..2 { bench.exchange() }
  expect replace(edit bench.events, []) == [:attached(every_minute)]
  bench
}

fn Bench.send(edit self, child: u16, text: Str) -> MessageId {
  id = @parent.send(@now, child, text, deadline: @now + 1h)
  _ = @step_parent()
  id
}

// The parent hears the child's next poll, whenever that is, and answers it.
fn Bench.exchange(edit self, is_reply_lost: Bool = false) {
  while @poll is none {
    (:on_until(due) | :off_until(due)) = @step_child()
    if @poll is not none { break }
    @now = min(due, @parent_due else due)
    _ = @step_parent()
  }

  @parent.receive(@now, @poll.take() else panic("no poll"))
  if @step_parent() is some(reply) and not is_reply_lost {
    @child.receive(@now, reply)
    _ = @step_child()
  }
}

fn Bench.step_child(edit self) -> doze.Radio {
  step = @child.step(@now)
  @events.extend(step.events)
  @poll = step.frame
  step.radio
}

// Returns the parent's reply, if it has one. Its beacons go straight to the child.
fn Bench.step_parent(edit self) -> Frame? {
  loop {
    step = @parent.step(@now)
    @parent_due = step.due
    @outcomes.extend(step.outcomes)
    if step.should_save { @flash = @parent.save() }
    frame = (try step.transmission).frame
    :reply(reply) = frame else {
      @child.receive(@now, frame)
      continue
    }

    if reply.mail is some(mail) { @sent.push(mail.id) }
    return frame
  }
}

// Any poll that the parent hasn't heard is lost.
fn Bench.restart(edit self) {
  @boot += 1
  @now += 10ms
  @parent = Parent.restore(@flash, network, @boot, @now, age: 10ms)
  @poll = none
  @sent.clear()
  @outcomes.clear()
  expect @parent.schedule_of(1) is none and @step_parent() is none
}

test "a message is handed over once through two restarts, whichever of its frames was lost" {
  var bench = Bench()
  is_reply_lost = each(false, true)
  expect bench.send(1, "first") == 0
  bench.exchange(is_reply_lost)
  expect bench.send(1, "second") == 1
  bench.restart()
  expect bench.send(2, "other") == 2
  bench.restart()

  for _ in 0..3 { bench.exchange() }
  expect bench.outcomes == [acknowledged(0, child: 1), acknowledged(1, child: 1)]
  expect bench.sent == if is_reply_lost { [0, 1] } else { [1] }
  expect bench.events.filter(event => event is :mail(_, _))
    == [:mail(0, "first".bytes), :mail(1, "second".bytes)]
  expect bench.events.filter(event => event is not :mail(_, _)) == [:lost, :attached(every_minute)]
}

test "a message that one run failed to deliver and the next did is acknowledged in a third" {
  var bench = Bench()
  id = bench.send(1, "hello")
  for is_reply_lost in [true, false] {
    bench.exchange(is_reply_lost)
    expect bench.sent == [id]
    bench.restart()
  }

  bench.exchange()
  expect bench.outcomes == [acknowledged(id, child: 1)] and bench.sent == []
  expect bench.events == [:lost, :mail(id, "hello".bytes)]
}

test "after an older save, an old message's acknowledgment doesn't end a new one with its id" {
  var bench = Bench()
  kept = bench.parent.save()
  expect bench.send(1, "old") == 0
  for _ in 0..2 { bench.exchange() }
  expect bench.outcomes == [acknowledged(0, child: 1)]

  bench.flash = kept
  bench.restart()
  expect bench.send(1, "new") == 0
  bench.exchange(is_reply_lost: true)
  bench.exchange()
  expect bench.sent == [0, 0] and bench.outcomes == []
  expect bench.events == [:mail(0, "old".bytes), :lost, :mail(0, "new".bytes)]

  bench.exchange()
  expect bench.outcomes == [acknowledged(0, child: 1)]
    and bench.events[3..] == [:attached(every_minute)]
}
