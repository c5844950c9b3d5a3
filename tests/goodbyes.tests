// Children that leave, where the clocks agree, each frame takes 1 ms, and none is lost.

import doze { ChildId, ChildStep, Device, MessageId, Network, Outcome, Schedule }

import ../src/clocks { end_of_time }
import ./crowds { Crowd }
import ./fixtures { acknowledged, network, sensor }

const schedule = Schedule { period: 1m, width: 20ms, lease: 24h, offset: 30s }

fn attached(size: Size = 1, device: Device = sensor) -> Crowd {
  var crowd = Crowd(network, 1ms, device, schedule, size, spacing: 0s, apart: 100ms)
  crowd.run_until(1s)
  expect crowd.events == List.filled_by(size, id => (u16(id), doze.Event.attached(schedule)))
  expect crowd.changes == List.filled_by(size, id => doze.Change.attached(u16(id), schedule))
  crowd
}

fn leave(edit crowd: Crowd, id: ChildId = 0) {
  crowd.children[id].leave()
  crowd.step_child(id)
}

fn unsent(id: MessageId) -> Outcome { Outcome { id, child: 0, ending: :expired, was_sent: false } }

// The only child has left by one exchange, after the two that attached it.
fn expect_gone(crowd: Crowd) {
  expect crowd.events[1..] == [(0, :left)] and crowd.changes[1..] == [:left(0)]
  expect crowd.polls.size == 3 and crowd.transmissions.count(sent => sent.frame is :reply(_)) == 3
  expect crowd.transmissions.count(sent => sent.frame is :beacon(_)) == 2
  expect crowd.children[0].schedule() is none and crowd.parent.schedule_of(0) is none
  expect crowd.parent_due is none and crowd.flash is none
  expect crowd.listening.is_empty() and crowd.steps.next_time() == end_of_time
}

test "a child leaves by one frame and one reply, and then both sides are silent" {
  var crowd = attached(device: Device { ..sensor, patience: each(none, 2) })
  is_told_again = each(false, true)
  crowd.run_until(100s)
  leave(edit crowd)
  crowd.run_until(100.001s)
  if is_told_again { leave(edit crowd) }
  crowd.run_until(101s)
  expect_gone(crowd)

  crowd.run_until(200s)
  if is_told_again { leave(edit crowd) }
  crowd.run_until(101s + 48h)
  expect_gone(crowd)
}

test "mail waits for a child that has left, until it expires or the child comes back" {
  var crowd = attached()
  crowd.run_until(95s)
  for deadline in [10m, 2h] { crowd.send_to(0, deadline - 95s) }
  crowd.run_until(100s)
  leave(edit crowd)
  crowd.run_until(10m - 1us)
  expect crowd.outcomes == []
  crowd.run_until(10m)
  expect crowd.outcomes == [unsent(0)]

  crowd.run_until(1h)
  expect crowd.events[1..] == [(0, :left)]
  crowd.children[0].reschedule(schedule)
  crowd.step_child(0)
  crowd.run_until(1h + 1s)
  expect crowd.events[2..] == [(0, :mail(1, "hello".bytes)), (0, :attached(schedule))]
  expect crowd.changes[1..] == [:left(0), :attached(0, schedule)]
  expect crowd.outcomes == [unsent(0), acknowledged(1)]
}

test "a child that leaves in the middle of its mail acknowledges what it has, and gets no more" {
  var crowd = attached()
  crowd.run_until(10s)
  for _ in 0..3 { crowd.send_to(0, 1h - 10s) }

  // The reply is given to the child by hand, just before the crowd would land it and step.
  crowd.run_until(30.003s - 1us)
  reply = crowd.transmissions.last()?.frame else panic("nothing was sent")
  expect reply is :reply(first) and first.mail?.id == 0
  crowd.children[0].receive(crowd.now, reply)
  leave(edit crowd)
  crowd.run_until(31s)
  expect crowd.events[1..] == [(0, :mail(0, "hello".bytes)), (0, :left)]

  crowd.run_until(1h - 1us)
  expect crowd.outcomes == [acknowledged(0)]
  crowd.run_until(1h)
  expect crowd.outcomes == [acknowledged(0), unsent(1), unsent(2)]
}

test "the beacon in a shared window is only for the child that stayed" {
  var crowd = attached(size: 2)
  crowd.run_until(100s)
  leave(edit crowd)
  crowd.run_until(110s)
  for id in 0..2 { crowd.send_to(u16(id), 10m) }
  crowd.run_until(150s + 1us)
  sent = crowd.transmissions.last() else panic("nothing was sent")
  expect sent.to == [1] and sent.frame == :beacon(doze.Beacon { boot: 1, sent: 150s, pending: [1] })

  crowd.children[0].receive(150.001s, sent.frame)
  expect crowd.children[0].step(150.001s)
    == ChildStep { events: [], frame: none, radio: :off_until(end_of_time) }
  crowd.run_until(151s)
  expect crowd.events[2..] == [(0, :left), (1, :mail(1, "hello".bytes))]
  expect crowd.outcomes == [acknowledged(1, child: 1)]
}

test "a schedule cancels a leaving" {
  var crowd = attached()
  brisk = Schedule { ..schedule, period: 10s }
  crowd.run_until(100s)
  crowd.children[0].leave()
  crowd.children[0].reschedule(brisk)
  crowd.step_child(0)
  crowd.run_until(1h)
  expect crowd.events[1..] == [(0, :rescheduled(brisk))]
  expect crowd.changes[1..] == [:rescheduled(0, brisk)]
}

test "a schedule that's refused doesn't" {
  var crowd = attached()
  crowd.run_until(100s)
  crowd.children[0].leave()
  expect crowd.children[0].reschedule(Schedule { ..schedule, width: 5ms }) fails :narrow_window
  crowd.step_child(0)
  crowd.run_until(each(101s, 101s + 48h))
  expect_gone(crowd)
}

test "a child leaves a parent that has restarted, which reports nothing" {
  var crowd = attached(), restarted = doze.Parent(network, boot: 2)
  crowd.run_until(95s)
  edit child = crowd.children[0]
  child.leave()
  goodbye = child.step(100s)
  restarted.receive(5.001s, goodbye.frame else panic("no goodbye"))
  answer = restarted.step(5.001s)
  expect answer.changes == [] and answer.due is none
  child.receive(100.002s, answer.transmission?.frame else panic("no reply"))
  expect goodbye.events + child.step(100.002s).events == [:left]
}

test "1,000 children that are told at the same moment have all left within ten seconds" {
  set_time_limit(120s)
  var crowd = Crowd(network, 1ms, sensor, schedule, size: 1000, spacing: 0s, apart: 10ms)
  crowd.run_until(20s)
  expect crowd.events.size == 1000 and crowd.changes.size == 1000
  for id in 0..1000 { leave(edit crowd, u16(id)) }
  crowd.run_until(30s)
  expect crowd.events[1000..].map(((_, event)) => event) == List.filled(1000, doze.Event.left)
  expect crowd.changes[1000..] == List.filled_by(1000, id => doze.Change.left(u16(id)))
  expect crowd.parent_due is none and crowd.listening.is_empty()
}
