// A parent whose radio is never idle. The World's frames take no time to send, and it looks at
// every child for each of them, so these crowds have a simpler air: exact clocks, and nothing lost.

import doze { Child, ChildId, Device, Frame, Network, Outcome, Parent, Schedule, Time }

import ../src/agendas { Agenda }

type Crowd {
  airtime: Duration,  // How long a frame takes to arrive, and keeps the parent's radio busy.
  now: Time = 0s,
  parent: Parent,
  parent_due: Time? = none,
  radio_free: Time = 0s,
  children: List<Child> = [],
  steps: Agenda = Agenda(),  // When each child is next due.
  listening: Set<ChildId> = Set(),
  air: Deque<Flight> = Deque(),
  outcomes: List<Outcome> = [],
}

data Flight { arrives: Time, frame: Frame, to: List<ChildId> = [] }

// A window opens each time that the radio is free, and the children start `apart` from each other.
fn Crowd.new(network: Network, airtime: Duration, schedule: Schedule, apart: Duration) -> Crowd {
  var crowd = Crowd { airtime, parent: Parent(network, boot: 1) }
  for id in 0..schedule.period / airtime {
    device = Device { id: u16(id), ppm: 100 }
    crowd.children.push(Child(network, device, Schedule { ..schedule, offset: id * airtime }))
    crowd.steps.set(u16(id), id * apart)
  }

  crowd
}

fn Crowd.run_until(edit self, end: Time) {
  while @now < end {
    parent_due = @parent_due.map(due => max(due, @radio_free))
    @now = end
    for next in [@steps.next_time(), @air.first()?.arrives, parent_due] {
      @now = min(@now, next else end)
    }

    if @steps.first_due(@now) is some(id) {
      @step_child(id)
    } else if @air.first()?.arrives == @now and @air.pop_front() is some(flight) {
      @land(flight)
    } else if parent_due == @now {
      @step_parent()
    }
  }
}

fn Crowd.land(edit self, flight: Flight) {
  if flight.frame is :poll(_) {
    @parent.receive(@now, flight.frame)
    @parent_due = @now
    return
  }

  expect flight.to.all(id => @listening.has(id))
  for id in @listening.keys() {
    @children[id].receive(@now, flight.frame)
    @step_child(id)
  }
}

fn Crowd.step_child(edit self, id: ChildId) {
  step = @children[id].step(@now)
  if step.frame is some(frame) { @air.push_back(Flight { arrives: @now + @airtime, frame }) }
  if step.radio is :on_until(_) { @listening.add(id) } else { @listening.swap_remove(id) }
  (:on_until(due) | :off_until(due)) = step.radio
  @steps.set(id, due)
}

fn Crowd.step_parent(edit self) {
  step = @parent.step(@now)
  @parent_due = step.due
  @outcomes.extend(step.outcomes)
  sent = step.transmission else return
  @radio_free = @now + @airtime
  @air.push_back(Flight { arrives: @radio_free, frame: sent.frame, to: sent.to })
}

// Sends a message to one child in each `stride`, and returns how many were acknowledged.
fn Crowd.deliver(edit self, stride: Int, patience: Duration) -> Int {
  expect @children.all(child => child.schedule() is not none)
  for id in 0..@children.size by stride {
    _ = @parent.send(@now, u16(id), "hello", deadline: @now + patience)
  }

  @parent_due = @now
  @run_until(@now + patience)
  @outcomes.count(outcome => outcome.ending is :acknowledged)
}

test "200 children on a slow radio all get their mail, though their windows fill the period" {
  set_time_limit(120s)
  network = Network { transit: 60ms, reply_wait: 360ms, parent_ppm: 20 }
  var crowd = Crowd(network, 50ms, Schedule { period: 10s, width: 240ms, lease: 1h }, apart: 1s)
  crowd.run_until(10m)
  expect crowd.deliver(stride: 1, patience: 5m) == 200
}

test "mail gets through among 500 children whose windows fill each second" {
  set_time_limit(120s)
  network = Network { transit: 5ms, reply_wait: 30ms, parent_ppm: 20 }
  var crowd = Crowd(network, 2ms, Schedule { period: 1s, width: 20ms, lease: 1h }, apart: 40ms)
  crowd.run_until(1m)
  expect crowd.deliver(stride: 10, patience: 30s) == 50
}
