import ./frames { Mail }
import ./wire

const network = Network { transit: 5ms, reply_wait: 30ms, parent_ppm: 20 }
const boot: Boot = 7

fn poll(child: ChildId, serial: Size, received: MessageId? = none) -> Poll {
  Poll { child, serial, listens_for: network.reply_wait, boot, received }
}

fn exchange(edit parent: Parent, now: Time, poll: Poll) -> ParentStep {
  parent.receive(now, :poll(poll))
  parent.step(now)
}

fn reply_in(step: ParentStep) -> Reply? {
  transmission = try step.transmission
  :reply(reply) = transmission.frame else return none
  expect transmission.to == [reply.child]
  reply
}

test "each poll fetches the oldest message, and acknowledges the last" {
  var parent = Parent(network, boot)
  first = parent.send(0s, 1, "first", deadline: 1h)
  second = parent.send(0s, 1, "second", deadline: 1h)
  expect parent.step(0s).transmission is none

  mail = Mail { id: first, body: :payload("first".bytes) }
  expect reply_in(exchange(edit parent, 1s, poll(1, 0)))
    == Reply { child: 1, serial: 0, boot, sent: 1s, mail, more: true }

  step = exchange(edit parent, 2s, poll(1, 1, received: first))
  expect step.outcomes == [Outcome { id: first, child: 1, ending: :acknowledged, was_sent: true }]
  expect reply_in(step)?.mail?.id == second and reply_in(step)?.more == false

  last = exchange(edit parent, 3s, Poll { ..poll(1, 2, received: second), listens_for: 0s })
  expect last.outcomes.map(outcome => outcome.id) == [second]
  expect last.transmission is none and last.due is none
}

test "a message is sent again until it's acknowledged" {
  var parent = Parent(network, boot)
  id = parent.send(0s, 1, "hello", deadline: 1h)
  for serial in 0..3 {
    expect reply_in(exchange(edit parent, serial * 1s, poll(1, serial)))?.mail?.id == id
  }
}

test "a reply is sent only while it's sure to find the child waiting" {
  var parent = Parent(network, boot)
  parent.receive(1s, :poll(poll(1, 0)))
  parent.receive(1s, :poll(poll(2, 0)))
  step = parent.step(1s + 20ms - 1us)
  expect reply_in(step)?.child == 1 and step.due == 1s + 20ms - 1us
  expect parent.step(1s + 20ms).transmission is none
}

test "a reply promises no more mail that would come too late" {
  (deadline, more) = each((1s + 5ms, false), (1s + 5ms + 1us, true))
  var parent = Parent(network, boot)
  _ = parent.send(0s, 1, "first", deadline: 1h)
  _ = parent.send(0s, 1, "second", deadline)
  expect reply_in(exchange(edit parent, 1s, poll(1, 0)))?.more == more
}

test "a poll that was doubled or overtaken isn't answered" {
  var parent = Parent(network, boot)
  expect reply_in(exchange(edit parent, 1s, poll(1, 4))) is not none
  expect exchange(edit parent, 1s + 5ms, poll(1, each(3, 4))).transmission is none
}

test "a child that restarted is answered, though its serials start again" {
  var parent = Parent(network, boot)
  _ = exchange(edit parent, 1s, Poll { ..poll(1, 4), listens_for: 0s })
  expect reply_in(exchange(edit parent, 1s + 5ms + 1us, poll(1, 0)))?.serial == 0
}

test "a child that restarted is answered only if its poll left after the last reply had landed" {
  var parent = Parent(network, boot)
  expect reply_in(exchange(edit parent, 1s, poll(1, each(0, 4)))) is not none
  expect exchange(edit parent, 1s + 10ms, poll(1, 0)).transmission is none
  expect reply_in(exchange(edit parent, 1s + 10ms + 1us, poll(1, 0)))?.serial == 0
}

test "an acknowledgment that's meant for another run of the parent doesn't count" {
  var parent = Parent(network, boot)
  id = parent.send(0s, 1, "hello", deadline: 1h)
  _ = exchange(edit parent, 1s, poll(1, 0))
  step = exchange(edit parent, 2s, Poll { ..poll(1, 1, received: id), boot: boot - 1 })
  expect step.outcomes == [] and reply_in(step)?.mail?.id == id
}

test "a message expires at its deadline, even if an acknowledgment or a replacement comes then" {
  var parent = Parent(network, boot)
  id = parent.send(0s, 1, "20 C", deadline: 10s, topic: "heat")
  expect exchange(edit parent, 1s, poll(1, 0)).due == 10s
  if each(false, true) {
    parent.receive(10s, :poll(poll(1, 1, received: id)))
  } else {
    _ = parent.send(10s, 1, "21 C", deadline: 20s, topic: "heat")
  }

  expect parent.step(10s).outcomes == [Outcome { id, child: 1, ending: :expired, was_sent: true }]
}

test "the largest message fits in a frame, and a larger one is refused" {
  var parent = Parent(network, boot)
  expect parent.send(0s, 1, "x".repeat(84), deadline: 1h) fails :too_large(83)
  _ = parent.send(0s, 1, "x".repeat(83), deadline: 1h)
  reply = reply_in(exchange(edit parent, 1s, poll(1, 0))) else panic("no reply")
  expect reply.mail is not none and wire.encode(:reply(reply)).size <= network.max_frame
}

test "time can't go back" {
  var parent = Parent(network, boot)
  _ = parent.step(2s)
  expect parent.step(1s) fails :time_went_back
  expect parent.send(1s, 1, "hello", deadline: 1h) fails :time_went_back
  expect parent.receive(1s, :poll(poll(1, 0))) fails :time_went_back
}

const every_minute = Schedule { period: 1m, width: 20ms, lease: 10m, offset: 5s }

// Has the parent hear a promise, in a poll that wants no reply.
fn promise(edit parent: Parent, now: Time, child: ChildId, schedule: Schedule, until: Time) {
  quiet = Poll { ..poll(child, now.ms()), listens_for: 0s, boot: parent.boot }
  parent.receive(now, :poll(Poll { ..quiet, promise: Promise { schedule, until } }))
}

fn beacon(sent: Time, to: List<ChildId>, pending: List<ChildId>) -> Transmission {
  Transmission { to, frame: :beacon(Beacon { boot, sent, pending }) }
}

test "each window gets one beacon, until the promise runs out" {
  var parent = Parent(network, boot)
  promise(edit parent, 1s, 1, every_minute, until: 2m)
  first = parent.step(1s)
  expect first.changes == [:attached(1, every_minute)] and first.due == 5s
  expect parent.schedule_of(1) == every_minute

  expect parent.step(5s).transmission == beacon(5s, to: [1], pending: [])
  again = parent.step(5s + 1ms)
  expect again.transmission is none and again.due == 65s
  expect parent.step(65s).due == 2m

  last = parent.step(2m)
  expect last.changes == [:lost(1)] and last.due is none and parent.schedule_of(1) is none
}

test "a beacon names the children that have mail, among those that are listening" {
  var parent = Parent(network, boot)
  for child in 1..=3 {
    promise(edit parent, 1s, u16(child), every_minute, until: 1h)
  }

  promise(edit parent, 1s, 4, Schedule { ..every_minute, offset: 6s }, until: 1h)
  _ = parent.send(1s, 2, "in time", deadline: 1h)
  _ = parent.send(1s, 3, "too late", deadline: 5s + 5ms)
  _ = parent.send(1s, 4, "asleep", deadline: 1h)
  expect parent.step(5s).transmission == beacon(5s, to: [1, 2, 3], pending: [2])
}

test "a step that comes too late in a window leaves the child for its next" {
  var parent = Parent(network, boot)
  promise(edit parent, 1s, 1, every_minute, until: 1h)
  late = parent.step(each(5s + 15ms, 30s))
  expect late.transmission is none and late.due == 65s
}

test "more children with mail than a frame can name get a second beacon" {
  var parent = Parent(network, boot)
  children = List.filled_by(60, index => u16(index))
  for child in children {
    promise(edit parent, 1s, child, every_minute, until: 1h)
    _ = parent.send(1s, child, "hello", deadline: 1h)
  }

  first = parent.step(5s)
  expect first.transmission == beacon(5s, children[..51], children[..51]) and first.due == 5s
  expect parent.step(5s + 4ms).transmission == beacon(5s + 4ms, children[51..], children[51..])
}

test "a new schedule replaces the old one when it's heard, and a renewal changes nothing" {
  var parent = Parent(network, boot)
  promise(edit parent, 1s, 1, every_minute, until: 1h)
  _ = parent.step(5s)
  promise(edit parent, 5s + 1ms, 1, every_minute, until: 2h)
  renewed = parent.step(5s + 1ms)
  expect renewed.changes == [] and renewed.transmission is none

  brisk = Schedule { ..every_minute, period: 10s }
  promise(edit parent, 6s, 1, brisk, until: 1h)
  changed = parent.step(6s)
  expect changed.changes == [:rescheduled(1, brisk)] and changed.due == 15s
}

test "a new schedule gets a beacon in a window that opens before the old one would have closed" {
  var parent = Parent(network, boot)
  promise(edit parent, 1s, 1, Schedule { ..every_minute, width: 30s }, until: 1h)
  expect parent.step(5s).transmission == beacon(5s, to: [1], pending: [])

  moved = each(Schedule { ..every_minute, offset: 15s }, Schedule { ..every_minute, period: 10s })
  promise(edit parent, 6s, 1, moved, until: 1h)
  expect parent.step(6s).due == 15s
  expect parent.step(15s).transmission == beacon(15s, to: [1], pending: [])
}

test "when both are due, a beacon goes before a reply" {
  var parent = Parent(network, boot)
  promise(edit parent, 1s, 1, every_minute, until: 1h)
  first = exchange(edit parent, 5s, poll(2, 0))
  expect first.transmission == beacon(5s, to: [1], pending: []) and first.due == 5s
  expect reply_in(parent.step(5s))?.child == 2
}

// Children 1, 2 and 3 have windows that open at 10 s, and 2 and 4 ms later.
fn busy_parent() -> Parent {
  var parent = Parent(network, boot)
  for child in 1..=3 {
    schedule = Schedule { period: 1s, width: 20ms, lease: 1h, offset: (child - 1) * 2ms }
    promise(edit parent, 9.5s, u16(child), schedule, until: 1h)
  }

  _ = parent.step(9.5s)
  parent
}

test "beacons and replies alternate while both are due" {
  var parent = busy_parent()
  for child in [4, 5] {
    parent.receive(10s, :poll(Poll { child: u16(child), serial: 0, listens_for: 30ms }))
  }

  expect parent.step(10s).transmission == beacon(10s, to: [1], pending: [])
  expect reply_in(parent.step(10.002s))?.child == 4
  expect parent.step(10.004s).transmission == beacon(10.004s, to: [2, 3], pending: [])
  expect reply_in(parent.step(10.006s))?.child == 5
  expect parent.step(10.008s).transmission is none
}

test "a beacon gives way only to a child that waited through the last, and can still be answered" {
  var parent = busy_parent()
  (called, is_reply_first) = each((9.982s + 1us, true), (9.982s, false))
  parent.receive(called, :poll(poll(4, 0)))
  expect parent.step(10s).transmission == beacon(10s, to: [1], pending: [])
  step = exchange(edit parent, 10s + 2ms, poll(5, 0))
  expect reply_in(step)?.child == if is_reply_first { 4 } else { none }
}

test "a beacon that gave way until it was too late leaves its mail for the next window" {
  var parent = busy_parent()
  _ = parent.send(10s, 2, "hello", deadline: 1h)
  _ = exchange(edit parent, 10s, poll(4, 0))
  step = parent.step(10.016s)
  expect reply_in(step)?.child == 4 and step.due == 10.016s
  expect parent.step(10.018s).transmission == beacon(10.018s, to: [3], pending: [])
  expect parent.step(11.002s).transmission == beacon(11.002s, to: [1, 2], pending: [2])
}

test "a reply that no beacon gives way to puts off no report of a lost child" {
  var parent = Parent(network, boot)
  promise(edit parent, 1s, 1, every_minute, until: 5s + 10ms)
  expect exchange(edit parent, 5s, poll(2, 0)).transmission == beacon(5s, to: [1], pending: [])
  step = parent.step(5s + 10ms)
  expect reply_in(step)?.child == 2 and step.changes == [:lost(1)] and step.due is none
}

test "the smallest frames hold fewer names and a shorter message, and no step is due in the past" {
  var parent = Parent(Network { ..network, max_frame: 73 }, boot)
  expect parent.send(0s, 1, "x".repeat(41), deadline: 1h) fails :too_large(40)
  children = List.filled_by(31, index => u16(index))
  for child in children {
    promise(edit parent, 1s, child, every_minute, until: 1h)
    _ = parent.send(1s, child, "x".repeat(40), deadline: 1h)
  }

  late = parent.step(5s + 1ms)
  expect late.transmission == beacon(5s + 1ms, children[..30], children[..30])
  expect late.due == 5s + 1ms
}

const on_the_minute = Schedule { period: 1m, width: 20ms, lease: 1h }

// The parent hears a promise at 1 s, and is stepped then.
fn attach(edit parent: Parent, child: ChildId, until: Time, schedule: Schedule = on_the_minute) {
  promise(edit parent, 1s, child, schedule, until)
  expect parent.step(1s).changes == [:attached(child, schedule)]
}

test "on a coarse clock, a window that isn't a tick wider than a transit may get no beacon" {
  var parent = Parent(Network { ..network, transit: 15ms, reply_wait: 90ms }, boot)
  width = each(20ms, 25ms)
  attach(edit parent, 1, until: 1h, Schedule { ..on_the_minute, width, offset: 3ms })
  for now in [60s, 60.01s, 60.02s, 60.03s] {
    is_sent = width == 25ms and now == 60.01s
    expect parent.step(now).transmission
      == if is_sent { beacon(now, [1], pending: []) } else { none }
  }
}

fn names_in(step: ParentStep) -> List<ChildId> {
  if step.transmission?.frame is some(:beacon(sent)) { sent.pending } else { [] }
}

fn ids_below(end: Size) -> List<ChildId> { List.filled_by(end, id => u16(id)) }

// Children 0 to 30 have mail, and the beacon at 60 s had no room for the last of them.
fn parent_that_left_one_out(last_promise_ends: Time) -> Parent {
  var parent = Parent(Network { ..network, max_frame: 73 }, boot)
  for child in ids_below(31) {
    attach(edit parent, child, until: if child == 30 { last_promise_ends } else { 1h })
    _ = parent.send(1s, child, "hello", deadline: 1h)
  }

  expect names_in(parent.step(60s)) == ids_below(30)
  parent
}

test "a child that was left out of a beacon is named first in its next window" {
  var parent = parent_that_left_one_out(last_promise_ends: 1h)
  _ = parent.step(61s)
  expect names_in(parent.step(120s)) == [30] + ids_below(29)
}

test "turns start again when the parent is restored" {
  var parent = parent_that_left_one_out(last_promise_ends: 1h)
  _ = parent.step(61s)
  parent = Parent.restore(parent.save(), parent.network, boot + 1, now: 62s, age: 1s)
  for child in ids_below(31) { promise(edit parent, 62s, child, on_the_minute, until: 1h) }
  _ = parent.step(62s)
  expect names_in(parent.step(120s)) == ids_below(30)
}

test "a child whose promise runs out while it's in line is reported lost a step later" {
  var parent = parent_that_left_one_out(last_promise_ends: 60.02s)
  first = parent.step(61s)
  expect first.changes == [] and first.due == 61s
  second = parent.step(61s)
  expect second.changes == [:lost(30)] and second.due == 120s
}

test "a proposal replaces no message, whatever that one's topic" {
  var parent = Parent(network, boot)
  _ = parent.send(0s, 1, "hello", deadline: 1h, topic: each("schedule", ""))
  _ = parent.propose(0s, 1, every_minute, deadline: 1h)
  expect parent.step(0s).outcomes == []
}

test "a proposal travels as mail, replaces the last one, and moves no window" {
  var parent = Parent(network, boot)
  promise(edit parent, 1s, 1, every_minute, until: 1h)
  expect parent.propose(1s, 1, Schedule { ..every_minute, width: 5ms }, 1h) fails :narrow_window
  first = parent.propose(1s, 1, Schedule { ..every_minute, period: 1s }, deadline: 1h)
  brisk = Schedule { ..every_minute, period: 2s }
  second = parent.propose(1s, 1, brisk, deadline: 1h)

  step = parent.step(1s)
  expect step.outcomes == [Outcome { id: first, child: 1, ending: :replaced, was_sent: false }]
  expect step.due == 5s and parent.schedule_of(1) == every_minute
  expect reply_in(exchange(edit parent, 2s, poll(1, 1)))?.mail
    == Mail { id: second, body: :proposal(brisk) }
}

test "a poll without a promise for this run of the parent ends the one that was held" {
  var parent = Parent(network, boot)
  promise(edit parent, 1s, 1, every_minute, until: 1h)
  _ = parent.step(1s)
  stale = Poll {
    ..poll(1, 1),
    boot: boot - 1,
    promise: Promise { schedule: every_minute, until: 1h },
  }

  step = exchange(edit parent, 2s, each(poll(1, 1), stale))
  expect step.changes == [:lost(1)] and reply_in(step)?.boot == boot and step.due is none
}

test "a window that no frame can fit in gets no beacon" {
  var parent = Parent(network, boot)
  promise(edit parent, 1s, 1, Schedule { ..every_minute, width: 5ms }, until: 1h)
  expect parent.step(1s).due == 1h
}

test "a step asks for a save after new mail, with its first sending and with its outcome" {
  var parent = Parent(network, boot)
  id = if each(true, false) {
    parent.send(0s, 1, "hello", deadline: 1h)
  } else {
    parent.propose(0s, 1, every_minute, deadline: 1h)
  }

  expect parent.step(0s).should_save and not parent.step(0s).should_save
  expect exchange(edit parent, 1s, poll(1, 0)).should_save

  again = exchange(edit parent, 2s, poll(1, 1))
  expect reply_in(again)?.mail?.id == id and not again.should_save
  expect exchange(edit parent, each(3s, 1h), poll(1, 2, received: id)).should_save
  expect not parent.step(1h).should_save
}

test "no save is asked for when mail is refused, or as children come and go" {
  var parent = Parent(network, boot)
  promise(edit parent, 1s, 1, every_minute, until: 2m)
  parent.receive(1s, :poll(poll(2, 0)))
  expect parent.send(0s, 1, "late", deadline: 1h) fails :time_went_back
  expect parent.send(1s, 1, "x".repeat(84), deadline: 1h) fails :too_large(83)
  for now in [1s, 5s, 65s, 2m] { expect not parent.step(now).should_save }
}

fn goodbye(child: ChildId, serial: Size, received: MessageId? = none) -> Poll {
  Poll { ..poll(child, serial, received), is_goodbye: true }
}

test "an attached child's goodbye is answered and reported once, and ends its beacons" {
  var parent = Parent(network, boot)
  promise(edit parent, 0s, 1, every_minute, until: 1h)
  _ = parent.step(0s)

  // A child that has restarted since it attached knows no boot.
  first = exchange(edit parent, 5s, Poll { ..goodbye(1, 1), boot: each(boot, none) })
  expect first.changes == [:left(1)] and first.due is none and not first.should_save
  expect reply_in(first) == Reply { child: 1, serial: 1, boot, sent: 5s }
  expect parent.schedule_of(1) is none

  again = exchange(edit parent, 65s, goodbye(1, 2))
  expect again.changes == [] and reply_in(again)?.serial == 2
  expect parent.step(2h).changes == []
}

test "the goodbye of a child that's unknown or lost is answered, but not reported" {
  var parent = Parent(network, boot)
  promise(edit parent, 0s, 1, every_minute, until: 1s)
  expect parent.step(1s).changes == [:attached(1, every_minute), :lost(1)]
  step = exchange(edit parent, 2s, goodbye(u16(each(1, 2)), 1))
  expect step.changes == [] and reply_in(step) is not none
}

test "a goodbye acknowledges mail but fetches none, and the rest waits for the next poll" {
  var parent = Parent(network, boot)
  for text in ["one", "two", "three"] { _ = parent.send(0s, 1, text, deadline: 1h) }
  _ = exchange(edit parent, 1s, poll(1, 0))

  step = exchange(edit parent, 2s, goodbye(1, 1, received: 0))
  expect step.outcomes == [Outcome { id: 0, child: 1, ending: :acknowledged, was_sent: true }]
  expect reply_in(step) == Reply { child: 1, serial: 1, boot, sent: 2s } and step.due == 1h
  expect reply_in(exchange(edit parent, 3s, poll(1, 2)))?.mail?.id == 1
}

test "a call that came just before a goodbye, or that it overtook, gets no mail and no windows" {
  var parent = Parent(network, boot)
  _ = parent.send(0s, 1, "hello", deadline: 1h)
  call = Poll { ..poll(1, 0), promise: Promise { schedule: every_minute, until: 1h } }
  (first, second) = each((call, goodbye(1, 1)), (goodbye(1, 1), call))
  parent.receive(1s, :poll(first))
  step = exchange(edit parent, 1s, second)
  expect reply_in(step) == Reply { child: 1, serial: 1, boot, sent: 1s }
  expect parent.step(1s).transmission is none and parent.schedule_of(1) is none
}

test "a child that left and came back is lost like any other" {
  var parent = Parent(network, boot)
  _ = exchange(edit parent, 0s, goodbye(1, 0))
  promise(edit parent, 1s, 1, every_minute, until: 2s)
  expect parent.step(2s).changes == [:attached(1, every_minute), :lost(1)]
}

test "a goodbye that comes after the promise's end, but before a step, is reported as one" {
  var parent = Parent(network, boot)
  attach(edit parent, 1, until: 30s)
  step = exchange(edit parent, 31s, goodbye(1, 1001))
  expect step.changes == [:left(1)]
  expect reply_in(step) == Reply { child: 1, serial: 1001, boot, sent: 31s }
  expect parent.step(1h).changes == []
}
