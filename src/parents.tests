import ./frames { Mail }
import ./wire

const network = Network { transit: 5ms, reply_wait: 30ms, parent_ppm: 20 }
const boot: Boot = 7

fn poll(child: ChildId, serial: Size, received: MessageId? = none) -> Poll {
  Poll { child, serial, listens_for: network.reply_wait, boot, received }
}

fn exchange(edit parent: Parent, now: Time, poll: Poll) -> ParentStep {
  parent.receive(now, :poll(poll))
  parent.step(now)
}

fn reply_in(step: ParentStep) -> Reply? {
  transmission = try step.transmission
  :reply(reply) = transmission.frame else return none
  expect transmission.to == [reply.child]
  reply
}

test "each poll fetches the oldest message, and acknowledges the last" {
  var parent = Parent(network, boot)
  first = parent.send(0s, 1, "first", deadline: 1h)
  second = parent.send(0s, 1, "second", deadline: 1h)
  expect parent.step(0s).transmission is none

  mail = Mail { id: first, body: :payload("first".bytes) }
  expect reply_in(exchange(edit parent, 1s, poll(1, 0)))
    == Reply { child: 1, serial: 0, boot, sent: 1s, mail, more: true }

  step = exchange(edit parent, 2s, poll(1, 1, received: first))
  expect step.outcomes == [Outcome { id: first, child: 1, ending: :acknowledged, was_sent: true }]
  expect reply_in(step)?.mail?.id == second and reply_in(step)?.more == false

  last = exchange(edit parent, 3s, Poll { ..poll(1, 2, received: second), listens_for: 0s })
  expect last.outcomes.map(outcome => outcome.id) == [second]
  expect last.transmission is none and last.due is none
}

test "a message is sent again until it's acknowledged" {
  var parent = Parent(network, boot)
  id = parent.send(0s, 1, "hello", deadline: 1h)
  for serial in 0..3 {
    expect reply_in(exchange(edit parent, serial * 1s, poll(1, serial)))?.mail?.id == id
  }
}

test "a reply is sent only while it's sure to find the child waiting" {
  var parent = Parent(network, boot)
  parent.receive(1s, :poll(poll(1, 0)))
  parent.receive(1s, :poll(poll(2, 0)))
  step = parent.step(1s + 20ms - 1us)
  expect reply_in(step)?.child == 1 and step.due == 1s + 20ms - 1us
  expect parent.step(1s + 20ms).transmission is none
}

test "a poll that was doubled or overtaken isn't answered" {
  var parent = Parent(network, boot)
  expect reply_in(exchange(edit parent, 1s, poll(1, 4))) is not none
  expect exchange(edit parent, 1s + 5ms, poll(1, each(3, 4))).transmission is none
}

test "a child that restarted is answered, though its serials start again" {
  var parent = Parent(network, boot)
  _ = exchange(edit parent, 1s, poll(1, 4))
  expect reply_in(exchange(edit parent, 1s + 5ms + 1us, poll(1, 0)))?.serial == 0
}

test "an acknowledgment that's meant for another run of the parent doesn't count" {
  var parent = Parent(network, boot)
  id = parent.send(0s, 1, "hello", deadline: 1h)
  _ = exchange(edit parent, 1s, poll(1, 0))
  step = exchange(edit parent, 2s, Poll { ..poll(1, 1, received: id), boot: boot - 1 })
  expect step.outcomes == [] and reply_in(step)?.mail?.id == id
}

test "a message expires at its deadline, even if an acknowledgment or a replacement comes then" {
  var parent = Parent(network, boot)
  id = parent.send(0s, 1, "20 C", deadline: 10s, topic: "heat")
  expect exchange(edit parent, 1s, poll(1, 0)).due == 10s
  if each(false, true) {
    parent.receive(10s, :poll(poll(1, 1, received: id)))
  } else {
    _ = parent.send(10s, 1, "21 C", deadline: 20s, topic: "heat")
  }

  expect parent.step(10s).outcomes == [Outcome { id, child: 1, ending: :expired, was_sent: true }]
}

test "the largest message fits in a frame, and a larger one is refused" {
  var parent = Parent(network, boot)
  expect parent.send(0s, 1, "x".repeat(84), deadline: 1h) fails :too_large(83)
  _ = parent.send(0s, 1, "x".repeat(83), deadline: 1h)
  reply = reply_in(exchange(edit parent, 1s, poll(1, 0))) else panic("no reply")
  expect reply.mail is not none and wire.encode(:reply(reply)).size <= network.max_frame
}

test "time can't go back" {
  var parent = Parent(network, boot)
  _ = parent.step(2s)
  expect parent.step(1s) fails :time_went_back
  expect parent.send(1s, 1, "hello", deadline: 1h) fails :time_went_back
  expect parent.receive(1s, :poll(poll(1, 0))) fails :time_went_back
}
