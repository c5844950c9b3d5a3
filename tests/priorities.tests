// Which frame a parent sends at each step, against a plain model of rule 9 in NOTES.md.

import doze { ChildId, Network, Parent, Poll, Promise, Schedule, Time }
import random

import ./fixtures { network }

// Children 0 to 3 have windows, which leave a beacon 2 ms each, and so 8 ms in every 10.
fn promise_of(child: ChildId) -> Promise? {
  if child > 3 { return none }
  Promise {
    schedule: Schedule { period: 10ms, width: 7ms, lease: 1h, offset: 2ms * child },
    until: 1h,
  }
}

type Choice = beacon(ChildId) | reply(ChildId) | silence

type Model {
  calls: List<ChildId> = [],  // Oldest first.
  waits_until: Map<ChildId, Duration> = Map(),
  served: Int? = none,  // The last stretch of 2 ms that had its beacon.
  // Those that were waiting at the last step, if it sent a beacon.
  passed_over: List<ChildId> = [],
}

fn Model.hear(edit self, now: Time, poll: Poll) {
  @waits_until[poll.child] = now - network.transit + poll.listens_for
  if poll.listens_for > 0s { @calls.push(poll.child) }
}

fn Model.waits(self, child: ChildId, time: Time) -> Bool {
  time < (@waits_until.get(child) else 0s)
}

fn Model.step(edit self, now: Time) -> Choice {
  stretch = now / 2ms
  is_beacon_due = stretch % 5 < 4 and @served != stretch
  is_reply_first = @passed_over.any(child => @waits(child, now + network.transit))
  @passed_over.clear()
  if is_beacon_due and not is_reply_first {
    @served = stretch
    @passed_over = @calls.filter(child => @waits(child, now))
    return :beacon(u16(stretch % 5))
  }

  while not @calls.is_empty() {
    child = @calls.remove(0)
    is_in_time = @waits(child, now + network.transit)
    @waits_until[child] = 0s
    if is_in_time { return :reply(child) }
  }

  :silence
}

fn choice_of(edit parent: Parent, now: Time) -> Choice {
  sent = parent.step(now).transmission else return :silence
  expect sent.to.size == 1
  if sent.frame is :beacon(_) { :beacon(sent.to[0]) } else { :reply(sent.to[0]) }
}

test "neither beacons nor replies shut the other out" (seed: u16) {
  var parent = Parent(network, boot: 1), model = Model {}, rng = random.new(seed), now: Time = 1s
  for index in 0..4 {
    child = u16(index)
    quiet = Poll { child, serial: 0, listens_for: 0s, boot: 1, promise: promise_of(child) }
    parent.receive(now, :poll(quiet))
  }

  // Polls come from seldom to faster than they can be answered, and some want no reply.
  share_of_polls = each(0.1, 0.4, 0.7)
  for serial in 1..500 {
    now += [0ms, 1ms, 2ms, 2ms, rng.below(30) * 1ms][rng.below(5)]
    if rng.chance(share_of_polls) {
      child = u16(rng.below(6))
      listens_for = if rng.chance(0.2) { 0s } else { network.reply_wait }
      poll = Poll { child, serial, listens_for, boot: 1, promise: promise_of(child) }
      parent.receive(now, :poll(poll))
      model.hear(now, poll)
    } else {
      expect choice_of(edit parent, now) == model.step(now)
    }
  }
}
