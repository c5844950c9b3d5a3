// A parent, its children and the air between them, seen in true time. It uses only what the package
// makes public. As on a real radio, a frame reaches every child that's listening, whoever it's for.
// This file moves frames and time. The rules in NOTES.md are checked as it does, in ledgers.tests
// and monitors.tests.

import doze {
  Beacon, Change, Child, ChildId, Device, Event, Frame, MessageId, Network, Outcome, Parent, Poll,
  Promise, Radio, Reply, Schedule,
}
import random

import ../src/clocks { end_of_time }
import ./fixtures
import ./ledgers { Ledger, Letter }
import ./nodes { Loss, Node }
import ./oscillators { Oscillator }

pub const longest_retry = 20s
const kept_saves = 5

pub type World {
  network: Network,
  rng: random.Rng,
  now: Int = 0,
  parent: Parent,
  boot: u32 = 0,
  clock: Oscillator = Oscillator(0, start: 0s, tick: 1us),
  past_clocks: List<Oscillator> = [],  // By boot. A child keeps to one until it hears of a restart.
  parent_due: Int? = none,
  pub is_parent_sluggish: Bool = false,  // If so, it steps up to 30 ms late.
  pub is_parent_saved: Bool = false,     // If so, it's saved whenever it asks.
  pub readonly nodes: List<Node> = [],
  air: List<Flight> = [],
  pub readonly ledger: Ledger = Ledger(),
  saves: List<Stored> = [],  // The last few, oldest first.
}

// A save, when it was taken in true time and by the parent's clock, and the letters as they were.
data Stored { bytes: List<u8>, taken: Int, read: Duration, letters: List<Letter> }

// A copy of a frame on its way to one child, or else to the parent.
data Flight {
  arrives: Int,
  to: ChildId?,
  is_addressed: Bool,
  bytes: List<u8>,
  changes_at_departure: Int,
}

pub fn World.new(
  seed: Int,
  ppm: Int,
  schedules: [Schedule],
  patience: doze.Patience? = none,
) -> World {
  network = Network { ..fixtures.network, parent_ppm: ppm / 2 }
  World.of(seed, network, Device { id: 0, ppm, jitter: 35us, longest_retry, patience }, schedules)
}

// Each child is like `model`, but for its id.
pub fn World.of(seed: Int, network: Network, model: Device, schedules: [Schedule]) -> World {
  var world = World { network, rng: random.new(seed), parent: Parent(network, 0) }
  for id, wanted in schedules {
    device = Device { ..model, id: u16(id) }
    clock = Oscillator(0, start: world.rng.below(1000) * 1s, tick: 30us)
    world.nodes.push(Node(network, device, wanted, clock))
  }

  world.change_temperature()
  world
}

// Gives each clock a new error, which is mostly as large as its tolerance allows.
pub fn World.change_temperature(edit self) {
  @clock.set_error(@now, extreme(edit @rng, -@network.parent_ppm, @network.parent_ppm))
  for edit node in @nodes {
    node.clock.set_error(@now, extreme(edit @rng, -node.device.ppm, node.device.ppm))
  }

  @step_parent()
}

fn extreme(edit rng: random.Rng, low: Int, high: Int) -> Int {
  [low, high, rng.between(low, high)][rng.below(3)]
}

pub fn World.send(
  edit self,
  child: ChildId,
  expires_in: Duration,
  topic: Text? = none,
) -> MessageId {
  now = @clock.read(@now)
  letter = Letter {
    child,
    text: "{@boot}/{@ledger.letters.size}",
    deadline: now + expires_in,
    topic,
  }

  @post(letter, @parent.send(now, child, letter.text, letter.deadline, topic))
}

pub fn World.propose(
  edit self,
  child: ChildId,
  expires_in: Duration,
  schedule: Schedule,
) -> MessageId {
  now = @clock.read(@now)
  letter = Letter { child, text: "{schedule}", deadline: now + expires_in, topic: "(proposal)" }
  @post(letter, @parent.propose(now, child, schedule, letter.deadline))
}

fn World.post(edit self, letter: Letter, id: MessageId) -> MessageId {
  @ledger.post(letter, id)
  @step_parent(has_new_mail: true)
  id
}

pub fn World.reschedule(edit self, id: ChildId, schedule: Schedule) {
  @nodes[id].reschedule(schedule)
  @step_child(id)
}

pub fn World.leave(edit self, id: ChildId) {
  @nodes[id].leave()
  @step_child(id)
}

pub fn World.set_loss(edit self, id: ChildId, up: F64, down: F64) {
  @nodes[id].loss = Loss { up, down }
}

// Child 0 comes back in range, acknowledges a message in time, and is attached as it wants. The
// world runs for `expires_in`, unless a slow parent clock needs a longer `wait`.
pub fn World.expect_recovery(edit self, expires_in: Duration, wait: Duration? = none) {
  @set_loss(0, up: 0.0, down: 0.0)
  id = @send(0, expires_in)
  @run(wait else expires_in)
  expect @ledger.letters[id].outcome?.ending == :acknowledged

  wanted = @nodes[0].wanted
  expect @nodes[0].child.schedule() == wanted and @schedule_at_parent(0) == wanted
}

pub fn World.schedule_at_parent(self, id: ChildId) -> Schedule? { @parent.schedule_of(id) }

// The parent starts afresh, as if its flash had been wiped.
pub fn World.restart_parent(edit self) {
  @saves.clear()
  @ledger.fall_back([])
  @start_run(Parent(@network, @boot + 1))
}

// The parent starts from its latest save, once `lost` of the newest have been thrown away.
pub fn World.restore_parent(edit self, lost: Size = 0) {
  if lost >= @saves.size { return @restart_parent() }
  @saves.truncate(@saves.size - lost)
  save = @saves[@saves.size - 1]
  if lost > 0 { @ledger.fall_back(save.letters) }
  age = (@now - save.taken) * 1us
  @ledger.carry_over(save.letters, then: save.read + age)
  @start_run(Parent.restore(save.bytes, @network, @boot + 1, now: 0s, age))
  @step_parent()
}

// A restart takes longer than a frame lives, so none is left in the air.
fn World.start_run(edit self, take parent: Parent) {
  @air.clear()
  @boot += 1
  @parent = parent
  @past_clocks.push(@clock)
  @clock = Oscillator(@now, start: 0s, tick: 1us)
  @parent_due = none
  @ledger.note_parent_restart()
  for edit node in @nodes { node.note_parent_restart() }
}

// The parent may go on answering the child's last poll while it restarts, and after.
pub fn World.restart_child(edit self, id: ChildId, length: Duration = 100ms) {
  @nodes[id].restart(@network, @now, length)
  @ledger.note_child_restart(id)
}

pub fn World.run(edit self, length: Duration) {
  end = @now + length.micros()
  while @now < end {
    var next = min(end, @parent_due else end)
    for flight in @air { next = min(next, flight.arrives) }
    for node in @nodes { next = min(next, node.due()) }
    @pass_time(max(next, @now))

    if @nodes.find_where(node => node.due() <= @now) is some(id) {
      @step_child(u16(id))
    } else if @air.find_where(flight => flight.arrives <= @now) is some(at) {
      @land(@air.remove(at))
    } else if @parent_due is some(due) and due <= @now {
      @step_parent()
    }
  }
}

fn World.pass_time(edit self, until: Int) {
  if until == @now { return }
  (first, last) = (@clock.read(@now), @clock.read(until - 1))
  for edit node in @nodes {
    if node.is_listening() {
      node.log.time_on += (until - @now) * 1us
    } else {
      node.promises.check_sleep(@boot, first, last)
    }
  }

  @now = until
}

// Sends a frame to the children that it's for, and to all the others but its sender.
fn World.broadcast(edit self, frame: Frame, addressed: [ChildId]) {
  for index in 0..@nodes.size {
    id = u16(index)
    if frame is :poll(poll) and poll.child == id { continue }
    @launch(frame, id, addressed.has(id), @nodes[id].loss.down)
  }
}

fn World.launch(edit self, frame: Frame, to: ChildId?, is_addressed: Bool, loss: F64) {
  bytes = doze.encode(frame)
  expect bytes.size <= @network.max_frame
  if @rng.chance(loss) { return }
  slowest = @network.transit.micros() * 1_000_000 / (1_000_000 + @network.parent_ppm) - 1
  changes = to.map(id => @nodes[id].log.changes.size) else 0
  for _ in 0..(if @rng.chance(0.1) { 2 } else { 1 }) {
    arrives = @now + extreme(edit @rng, 1, slowest)
    @air.push(Flight { arrives, to, is_addressed, bytes, changes_at_departure: changes })
  }
}

fn World.land(edit self, flight: Flight) {
  frame = doze.decode(flight.bytes)
  id = flight.to else return @land_at_parent(frame)
  edit node = @nodes[id]
  if flight.is_addressed { node.check_arrival(frame, flight.changes_at_departure) }
  if not node.is_listening() { return }
  node.receive(@now, @boot, frame, flight.is_addressed)
  @step_child(id)
}

fn World.land_at_parent(edit self, frame: Frame) {
  :poll(poll) = frame else panic("children send only polls")
  @nodes[poll.child].note_parent_heard(poll)
  @parent.receive(@clock.read(@now), frame)
  @wake_parent(@now)
}

fn World.wake_parent(edit self, time: Int) {
  late = time + if @is_parent_sluggish { @rng.below(30_000) } else { 0 }
  @parent_due = min(late, @parent_due else late)
}

fn World.step_parent(edit self, has_new_mail: Bool = false) {
  now = @clock.read(@now)
  step = @parent.step(now)
  @ledger.check_step(step, now, has_new_mail)
  if step.should_save and @is_parent_saved {
    if @saves.size == kept_saves { @saves.remove(0) }
    @saves.push(Stored { bytes: @parent.save(), taken: @now, read: now, letters: @ledger.letters })
  }

  for change in step.changes {
    (:attached(id, _) | :rescheduled(id, _) | :lost(id) | :left(id)) = change
    @nodes[id].log.changes.push(change)
  }

  if step.transmission is some(transmission) {
    for id in transmission.to { @nodes[id].check_departure() }
    @broadcast(transmission.frame, transmission.to)
  }

  @parent_due = none
  if step.due is some(due) { @wake_parent(max(@clock.reaches(due), @now)) }
}

fn World.step_child(edit self, id: ChildId) {
  edit node = @nodes[id]
  step = node.step(@now)
  parent_clock = @past_clocks.get(node.log.last_poll?.boot else @boot) else @clock
  node.check_step(step, @now, parent_clock.read(@now))
  if step.frame is some(frame) {
    @launch(frame, none, is_addressed: true, loss: @nodes[id].loss.up)
    @broadcast(frame, addressed: [])
  }

  for event in step.events { @handle(id, event) }
}

// Plays the child's app, which takes its mail and agrees to every proposal.
fn World.handle(edit self, id: ChildId, event: Event) {
  match event {
    :mail(message, bytes) => @ledger.check_handing(id, message, bytes, @clock.read(@now))
    :proposed(schedule) => {
      message = @nodes[id].log.last_poll?.received else panic("a proposal wasn't acknowledged")
      @ledger.check_handing(id, message, "{schedule}", @clock.read(@now))
      @reschedule(id, schedule)
    }
    :attached(_) | :rescheduled(_) | :lost | :left => {}
  }
}
