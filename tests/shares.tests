// More children with mail than the beacons of their window can name.

import doze { ChildId, Device, Network, Parent, Poll, Promise, Schedule, Time }
import random

import ./crowds { Crowd }
import ./fixtures { network }

const every_minute = Schedule { period: 1m, width: 20ms, lease: 24h }

test "300 children in one window each get a message a minute" {
  set_time_limit(120s)
  var crowd = Crowd.in_one_window(300, every_minute)
  crowd.run_until(5m + 30s)
  for _ in 0..60 {
    crowd.send(stride: 1, expires_in: 10m)
    crowd.run_until(crowd.now + 1m)
  }

  crowd.run_until(crowd.now + 10m)
  expect crowd.acknowledged() == 18_000 and not crowd.has_lost_anyone()
}

test "neighbors that are out of range with mail waiting don't shut a child out" {
  set_time_limit(120s)
  (size, width, stays) = each((300, 20ms, 0), (300, 20ms, 150), (300, 20ms, 299), (52, 8ms, 51))
  var crowd = Crowd.in_one_window(size, Schedule { ..every_minute, width })
  crowd.run_until(5m + 30s)
  crowd.deaf = crowd.ids()
  crowd.deaf.swap_remove(u16(stays))
  crowd.unheard = crowd.deaf
  crowd.send(stride: 1, expires_in: 1h)
  crowd.run_until(8m + 30s)
  expect crowd.outcomes.map(outcome => (Int(outcome.child), outcome.ending))
    == [(stays, :acknowledged)]
}

// Has the parent hear a promise, in a poll that wants no reply.
fn renew(edit parent: Parent, now: Time, child: ChildId, schedule: Schedule) {
  promise = Promise { schedule, until: 1h }
  parent.receive(now, :poll(Poll { child, serial: now.ms(), listens_for: 0s, boot: 1, promise }))
}

// The windows overlap, but needn't open or close together. Mail lasts for one window, and comes
// in bursts. Children renew between one beacon and the next.
test "no child is named twice while another is left out, whatever their ids" (seed: u16) {
  set_time_limit(120s)
  var rng = random.new(seed), parent = Parent(Network { ..network, max_frame: 73 }, boot: 1)
  var schedules = Map<ChildId, Schedule>()
  for _ in 0..40 + rng.below(120) {
    (width, offset) = ([8ms, 9ms, 12ms][rng.below(3)], [0s, 0s, 1us, 2ms][rng.below(4)])
    schedules[u16(rng.below(65_536))] = Schedule { period: 1s, width, lease: 1h, offset }
  }

  children = schedules.keys()
  for child, schedule in schedules { renew(edit parent, 500ms, child, schedule) }

  // For each child, those that were named in its place since it was last named itself.
  var gave_way_to = Map<ChildId, Set<ChildId>>()
  for second in 1..=8 {
    opens = second * 1s
    share_with_mail = [0.0, 0.7, 1.0][rng.below(3)]
    var unnamed = children.filter(_ => rng.chance(share_with_mail))
    for child in unnamed {
      _ = parent.send(opens, child, "hello", deadline: opens + 500ms)
    }

    for now in [opens, opens + 3ms, opens + 6ms] {
      renewer = children[rng.below(children.size)]
      renew(edit parent, now, renewer, schedules[renewer])
      :beacon(beacon) = (parent.step(now).transmission else continue).frame else panic("no beacon")
      unnamed.retain(child => not beacon.pending.has(child))
      for child in beacon.pending { gave_way_to[child] = Set() }
      for child in unnamed {
        Schedule { width, offset, .. } = schedules[child]
        if not (offset <= now - opens < offset + width - network.transit) { continue }
        expect beacon.pending.size == 30
        edit neighbors = gave_way_to.get_or_insert(child, Set())
        for named in beacon.pending { expect neighbors.add(named) }
      }
    }
  }
}
