import ./frames { Poll }
import ./networks { Network }
import ./schedules { Promise, Schedule }

const network = Network { transit: 5ms, reply_wait: 30ms, parent_ppm: 20 }
const promise = Promise { schedule: Schedule { period: 1m, width: 20ms, lease: 1h }, until: 1h }

fn call(serial: Size) -> Poll {
  Poll { child: 1, serial, listens_for: 30ms, boot: 1, promise }
}

// Child 1 has a window on each whole minute. With its frame, a write takes 105 ms.
fn attached(wait: Time = 10s, until: Time = promise.until) -> (Saver, Parent) {
  var parent = Parent(network, boot: 1)
  quiet = Poll { ..call(0), listens_for: 0s, promise: Promise { ..promise, until } }
  parent.receive(1s, :poll(quiet))
  (Saver(write: 100ms, wait), parent)
}

fn answer(edit saver: Saver, edit parent: Parent, now: Time, poll: Poll) -> Reply? {
  parent.receive(now, :poll(poll))
  if saver.step(edit parent, now).transmission?.frame is some(:reply(reply)) { reply } else { none }
}

test "a write that would run into a window waits for its beacon, and so do its outcomes" {
  var (saver, parent) = attached()
  (now, fits) = each((1m - 105ms, true), (1m - 105ms + 1us, false))
  id = parent.send(now, 2, "too late", deadline: now)
  outcomes: List<Outcome> = [Outcome { id, child: 2, ending: :expired, was_sent: false }]
  first = saver.step(edit parent, now)
  expect first.should_save == fits and first.due == 1m

  second = saver.step(edit parent, 1m)
  expect second.transmission?.frame is some(:beacon(_)) and second.should_save != fits
  expect (if fits { first } else { second }).outcomes == outcomes
  expect first.outcomes + second.outcomes == outcomes
}

test "a write keeps clear of the end of a promise, as it does of a window" {
  var (saver, parent) = attached(until: 30s)
  _ = saver.step(edit parent, 1s)
  (now, fits) = each((29.895s, true), (29.896s, false))
  _ = parent.send(now, 2, "hello", deadline: 1h)
  first = saver.step(edit parent, now)
  expect first.should_save == fits and first.due == 30s

  second = saver.step(edit parent, 30s)
  expect second.should_save != fits and second.changes == [:lost(1)]
}

test "a message goes out only once its sending is saved, and writes leave time between them" {
  var (saver, parent) = attached()
  id = parent.send(2s, 1, "hello", deadline: 1h)
  expect saver.step(edit parent, 2s).should_save
  for serial in 1..3 {
    expect answer(edit saver, edit parent, 2.15s + serial * 1ms, call(serial)) is none
  }

  expect answer(edit saver, edit parent, 2.2s, Poll { ..call(0), child: 2 }) is not none
  resting = saver.step(edit parent, 2.2s)
  expect not resting.should_save and resting.due == 2.21s
  expect saver.step(edit parent, 2.21s).should_save
  expect answer(edit saver, edit parent, 2.32s, call(3))?.mail?.id == id
}

test "until then, a child that isn't attached is answered without it" {
  var (saver, parent) = attached()
  for _ in 0..2 { _ = parent.send(2s, 1, "hello", deadline: 1h) }
  expect answer(edit saver, edit parent, 2s, Poll { ..call(1), promise: none })
    == Reply { child: 1, serial: 1, boot: 1, sent: 2s }
}

test "a message counts as sent though its reply was held back" {
  var (saver, parent) = attached()
  _ = saver.step(edit parent, 1s)
  _ = parent.send(2s, 1, "19 C", deadline: 1h, topic: "heat")
  _ = saver.step(edit parent, 2s)
  parent.receive(3s, :poll(call(1)))
  held_back = saver.step(edit parent, 3s)
  expect held_back.should_save and held_back.transmission is none

  _ = parent.send(4s, 1, "21 C", deadline: 1h, topic: "heat")
  step = saver.step(edit parent, 4s)
  expect step.should_save
  expect step.outcomes == [Outcome { id: 0, child: 1, ending: :replaced, was_sent: true }]
}

test "a child gets no reply until its acknowledgment is saved" {
  var (saver, parent) = attached()
  id = parent.send(2s, 1, "hello", deadline: 1h)
  _ = answer(edit saver, edit parent, 2s, call(1))
  receipt = Poll { ..call(2), received: id, promise: each<Promise?>(promise, none) }
  expect answer(edit saver, edit parent, 3s, receipt) is none
  expect answer(edit saver, edit parent, 4s, call(3)) is not none
}

test "a write that finds no gap starts at a random time after its wait" {
  var delays = Set<Int>()
  for start in 2..22 {
    var (saver, parent) = attached(wait: 1s), now: Time = start * 1s
    schedule = Schedule { ..promise.schedule, period: 50ms }
    parent.receive(now, :poll(Poll { ..call(1), promise: Promise { ..promise, schedule } }))
    _ = parent.send(now, 2, "hello", deadline: 1h)
    loop {
      step = saver.step(edit parent, now)
      if step.should_save { break }
      now = step.due else panic("the save was forgotten")
    }

    delay = now - start * 1s
    expect 1s <= delay < 2.21s and delays.add(delay.micros())
  }
}

test "no save is forgotten at the end of time" {
  var parent = Parent(network, boot: 1), saver = Saver(write: end_of_time, wait: end_of_time)
  for (now, should_save) in [(1s, true), (2s, false), (end_of_time, true)] {
    _ = parent.send(now, 1, "hello", deadline: end_of_time)
    expect saver.step(edit parent, now).should_save == should_save
  }
}
