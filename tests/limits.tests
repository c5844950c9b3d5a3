// The most children that there can be, and frames, settings and times that make no sense.

import doze { Child, Device, Frame, Network, Parent, Schedule, Time }

import ./fixtures { network }

// Passes frames both ways at one instant, until the parent has no more to send. Returns how many
// messages were acknowledged.
fn converse(edit parent: Parent, edit children: [Child], now: Time) -> Int {
  for edit child in children {
    if child.step(now).frame is some(poll) { parent.receive(now, poll) }
  }

  var acknowledged = 0
  loop {
    step = parent.step(now)
    acknowledged += step.outcomes.count(outcome => outcome.ending is :acknowledged)
    transmission = step.transmission else return acknowledged
    for id in transmission.to {
      children[id].receive(now, transmission.frame)
      if children[id].step(now).frame is some(poll) { parent.receive(now, poll) }
    }
  }
}

test "every child that there can be gets its mail in one shared window, and then leaves" {
  set_time_limit(120s)
  schedule = Schedule { period: 1m, width: 20ms, lease: 1h }
  var parent = Parent(network, boot: 1), children = List<Child>()
  for id in 0..65_536 {
    children.push(Child(network, Device { id: u16(id), ppm: 100 }, schedule))
  }

  expect converse(edit parent, edit children, 1s) == 0

  for id in 0..65_536 {
    for text in ["one", "two"] { _ = parent.send(2s, u16(id), text, deadline: 1h) }
  }

  expect converse(edit parent, edit children, 1m) == 2 * 65_536

  for edit child in children { child.leave() }
  expect converse(edit parent, edit children, 70s) == 0
  expect children.all(child => child.schedule() is none) and parent.step(70s).due is none
}

// A step that searched all the callers that are left would make this take minutes.
test "a parent that every child has called at once keeps up with a beacon in each millisecond" {
  var parent = Parent(network, boot: 1), replies = 0, served = 0
  for id in 0..65_536 {
    schedule = Schedule { period: 100s, width: 20ms, lease: 1h, offset: 1s + id * 1ms }
    poll = doze.Poll { child: u16(id), serial: 0, listens_for: network.reply_wait, boot: 1 }
    parent.receive(1s, :poll(doze.Poll { ..poll, promise: doze.Promise { schedule, until: 1h } }))
  }

  for tick in 0..65_536 {
    sent = parent.step(1s + tick * 1ms).transmission else panic("the radio was idle")
    if sent.frame is :reply(_) { replies += 1 } else { served += sent.to.size }
  }

  // The callers can be answered for 20 ms, and have every other frame until then.
  expect replies == 10 and served == 65_536
}

test "a parent takes any frames at any times" (any_network: Network, heard: List<(Time, Frame)>) {
  var parent = Parent(any_network, boot: 0)
  for (now, frame) in heard.sorted_by(item => item.0) {
    if frame is :poll(poll) {
      _ = parent.send(now, poll.child, "hello", deadline: poll.listens_for)
      parent.receive(now, :poll(doze.Poll { ..poll, boot: 0 }))
    }

    parent.receive(now, frame)

    // It has at most a beacon and a reply to send, and then it rests.
    for _ in 0..2 { _ = parent.step(now) }
    step = parent.step(now)
    expect step.transmission is none and (step.due is none or step.due is some(due) and due > now)
  }
}

test "a child takes any frames at any times" (
  any_network: Network,
  device: Device,
  schedule: Schedule,
  heard: List<(Time, Frame)>,
) {
  var child = Child(any_network, device, schedule) catch _ { return }
  var serial = 0
  for (now, frame) in heard.sorted_by(item => item.0) {
    child.receive(now, match frame {
      :beacon(beacon) => :beacon(doze.Beacon { ..beacon, boot: 0 })
      :reply(reply) =>
        :reply(doze.Reply { ..reply, child: device.id, serial, boot: reply.boot % 2 })
      :poll(_) => frame
    })

    step = child.step(now)
    if step.frame is some(:poll(poll)) { serial = poll.serial }
    (:on_until(due) | :off_until(due)) = step.radio
    expect due > now
  }
}

test "a child that's told to leave takes any frames at any times" (
  any_network: Network,
  device: Device,
  schedule: Schedule,
  heard: List<(Time, doze.Reply, Bool)>,
) {
  var child = Child(any_network, device, schedule) catch _ { return }
  var serial = 0, has_left = false
  for (now, reply, is_told) in heard.sorted_by(item => item.0) {
    child.receive(now, :reply(doze.Reply {
      ..reply,
      child: device.id,
      serial,
      boot: reply.boot % 2,
    }))

    if is_told { child.leave() }
    step = child.step(now)
    if step.frame is some(:poll(poll)) and reply.more { serial = poll.serial }
    if step.events.has(:left) { has_left = true }
    (:on_until(due) | :off_until(due)) = step.radio
    expect if has_left { step.frame is none and step.radio is :off_until(_) } else { due > now }
  }
}
