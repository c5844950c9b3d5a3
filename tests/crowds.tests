// A parent whose frames take time to send. The World's take none, and it looks at every child for
// each of them, so these crowds have a simpler air: exact clocks, and nothing lost by chance.

import doze {
  Change, Child, ChildId, Device, Event, Frame, Network, Outcome, Parent, Saver, Schedule, Time,
  Transmission,
}

import ../src/agendas { Agenda }
import ./fixtures { sensor }

pub type Crowd {
  network: Network,
  airtime: Duration,  // How long a frame takes to arrive, and keeps the parent's radio busy.
  pub readonly now: Time = 0s,
  pub readonly parent: Parent,
  boot: u32 = 1,
  started: Time = 0s,  // The parent's clock reads 0 at this time, and it's down until then.
  pub readonly flash: (List<u8>, Time)? = none,  // The last save that it asked for, and when.
  pub readonly parent_due: Time? = none,
  busy_until: Time = 0s,  // It isn't stepped while it's sending or writing.
  write: Duration = 0s,   // How long a save takes.
  saver: Saver? = none,
  writes_until: Time = 0s,
  pub is_deaf_in_writes: Bool = false,  // If so, a poll that comes during a write is lost.
  pub children: List<Child> = [],
  pub readonly steps: Agenda = Agenda(),  // When each child is next due.
  pub readonly listening: Set<ChildId> = Set(),
  pub deaf: Set<ChildId> = Set(),       // Every frame to these children is lost.
  pub unheard: Set<ChildId> = Set(),    // So is every frame from these.
  pub readonly time_on: Duration = 0s,  // Of all the children's receivers together.
  air: Deque<Flight> = Deque(),
  pub readonly outcomes: List<Outcome> = [],
  pub readonly polls: List<(Time, ChildId)> = [],
  pub readonly transmissions: List<Transmission> = [],
  pub readonly events: List<(ChildId, Event)> = [],
  pub readonly changes: List<Change> = [],
}

data Flight { arrives: Time, frame: Frame, to: List<ChildId> = [] }

// Each child is like `model`, but for its id. Their offsets are `spacing` apart, and they start
// `apart` from each other.
pub fn Crowd.new(
  network: Network,
  airtime: Duration,
  model: Device,
  schedule: Schedule,
  size: Size,
  spacing: Duration,
  apart: Duration,
) -> Crowd {
  var crowd = Crowd { network, airtime, parent: Parent(network, boot: 1) }
  for id in 0..size {
    device = Device { ..model, id: u16(id) }
    offset = schedule.offset + id * spacing
    crowd.children.push(Child(network, device, Schedule { ..schedule, offset }))
    crowd.steps.set(u16(id), id * apart)
  }

  crowd
}

// Children that all have the same windows, on a radio whose frames take 3 ms.
pub fn Crowd.in_one_window(size: Size, schedule: Schedule, model: Device = sensor) -> Crowd {
  Crowd(fixtures.network, 3ms, model, schedule, size, spacing: 0s, apart: 15ms)
}

pub fn Crowd.run_until(edit self, end: Time) {
  while @now < end {
    parent_due = @parent_due.map(due => max(due, @busy_until))
    before = replace(edit @now, end)
    for next in [@steps.next_time(), @air.first()?.arrives, parent_due] {
      @now = min(@now, next else end)
    }

    @time_on += (@now - before) * @listening.size

    if @steps.first_due(@now) is some(id) {
      @step_child(id)
    } else if @air.first()?.arrives == @now and @air.pop_front() is some(flight) {
      @land(flight)
    } else if parent_due == @now {
      @step_parent()
    }
  }
}

// The same, but nothing that's due at `end` has been done.
pub fn Crowd.run_up_to(edit self, end: Time) {
  @run_until(end - 1us)
  @now = end
}

fn Crowd.land(edit self, flight: Flight) {
  if flight.frame is :poll(poll) {
    if @now < @started or @unheard.has(poll.child) { return }
    if @is_deaf_in_writes and @now < @writes_until { return }
    @parent.receive(@now - @started, flight.frame)
    @parent_due = @now
    return
  }

  expect flight.to.all(id => @listening.has(id))
  for id in @listening.keys() {
    if @deaf.has(id) { continue }
    @children[id].receive(@now, flight.frame)
    @step_child(id)
  }
}

pub fn Crowd.step_child(edit self, id: ChildId) {
  step = @children[id].step(@now)
  for event in step.events { @events.push((id, event)) }
  if step.frame is some(frame) {
    @polls.push((@now, id))
    @air.push_back(Flight { arrives: @now + @airtime, frame })
  }

  if step.radio is :on_until(_) { @listening.add(id) } else { @listening.swap_remove(id) }
  (:on_until(due) | :off_until(due)) = step.radio
  @steps.set(id, due)
}

fn Crowd.step_parent(edit self) {
  now = @now - @started
  step = if edit @saver is some(saver) { saver.step(edit @parent, now) } else { @parent.step(now) }
  @parent_due = step.due.map(due => @started + due)
  if step.should_save { @flash = (@parent.save(), @now) }
  @outcomes.extend(step.outcomes)
  @changes.extend(step.changes)
  @busy_until = @now
  if step.transmission is some(sent) {
    @transmissions.push(sent)
    @busy_until += @airtime
    @air.push_back(Flight { arrives: @busy_until, frame: sent.frame, to: sent.to })
  }

  if not step.should_save { return }
  @busy_until += @write
  @writes_until = @busy_until
}

// The parent is then stepped as README.md says for slow saves.
pub fn Crowd.set_write(edit self, length: Duration) {
  @write = length
  @saver = Saver(write: length, wait: 1s)
}

// Sends a message to one child in each `stride`.
pub fn Crowd.send(edit self, stride: Int, expires_in: Duration) {
  expect @children.all(child => child.schedule() is not none)
  for id in 0..@children.size by stride { @send_to(u16(id), expires_in) }
}

pub fn Crowd.send_to(edit self, id: ChildId, expires_in: Duration, topic: Str? = none) {
  now = @now - @started
  _ = @parent.send(now, id, "hello", deadline: now + expires_in, topic)
  @parent_due = @now
}

// Every frame is lost from `start` to `end`, both ways.
pub fn Crowd.run_outage(edit self, start: Time, end: Time) {
  @run_until(start)
  @deaf = @ids()
  @unheard = @ids()
  @run_until(end)
  @deaf.clear()
  @unheard.clear()
}

pub fn Crowd.ids(self) -> Set<ChildId> { Set.of(List.filled_by(@children.size, id => u16(id))) }

// The parent goes down for `length` once it has asked for a save, and is then restored from that.
pub fn Crowd.restart_parent(edit self, length: Duration) {
  @run_until(max(@now, @busy_until) + 1us)
  (save, taken) = @flash else panic("no save was asked for")
  @started = @now + length
  @boot += 1
  @parent = Parent.restore(save, @network, @boot, now: 0s, age: @started - taken)
  if @saver is not none { @set_write(@write) }
  @parent_due = @started
  @run_until(@started)
}

pub fn Crowd.acknowledged(self) -> Int {
  @outcomes.count(outcome => outcome.ending is :acknowledged)
}

pub fn Crowd.has_lost_anyone(self) -> Bool {
  @events.any(((_, event)) => event is :lost) or @changes.any(change => change is :lost(_))
}
