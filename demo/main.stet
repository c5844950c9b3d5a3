// An afternoon in the life of a gateway and a radiator valve. On real devices, each side runs its
// half of this with its own clock and radio.

import doze { Child, Device, Frame, Network, Parent, Radio, Schedule }

const network = Network { transit: 5ms, reply_wait: 30ms, parent_ppm: 20 }
const valve = Device { id: 1, ppm: 100 }

pub fn main() {
  every_minute = Schedule { period: 1m, width: 20ms, lease: 1h }
  var home = Home { parent: Parent(network, boot: 1), child: Child(network, valve, every_minute) }
  home.run_until(10s)

  home.say("two settings and a command are sent while the valve sleeps")
  _ = home.parent.send(home.now, valve.id, "heat to 19", deadline: 10m, topic: "heat")
  _ = home.parent.send(home.now, valve.id, "heat to 21", deadline: 10m, topic: "heat")
  _ = home.parent.send(home.now, valve.id, "blink", deadline: 10m)
  home.run_until(10m + 10s)

  home.say("the gateway would like the valve to wake less often")
  _ = home.parent.propose(home.now, valve.id, Schedule { ..every_minute, period: 5m }, deadline: 1h)
  home.run_until(20m)

  home.say("the valve goes out of range, with two messages on their way")
  home.is_in_range = false
  _ = home.parent.send(home.now, valve.id, "blink", deadline: 30m)
  _ = home.parent.send(home.now, valve.id, "heat to 16", deadline: 24h, topic: "heat")
  home.run_until(3h)

  home.say("the valve is back in range")
  home.is_in_range = true
  home.run_until(4h)
  home.say("the valve's receiver has been on for {home.time_on}")
}

type Home {
  parent: Parent,
  child: Child,
  now: Duration = 0s,  // On the gateway's clock.
  radio: Radio = :off_until(0s),
  is_in_range: Bool = true,
  time_on: Duration = 0s,
}

fn Home.run_until(edit self, end: Duration) {
  while @now < end {
    parent_due = @step_parent() else end
    (:on_until(child_due) | :off_until(child_due)) = @radio
    if child_due <= on_valve(@now) {
      @step_child()
      continue
    }

    next = min(min(parent_due, on_gateway(child_due)), end)
    if @radio is :on_until(_) { @time_on += next - @now }
    @now = next
  }
}

// Steps the parent until it has nothing more to send, and returns when it's next due.
fn Home.step_parent(edit self) -> Duration? {
  loop {
    step = @parent.step(@now)
    for change in step.changes { @say("gateway: {describe(change)}") }
    for outcome in step.outcomes { @say("gateway: message {outcome.id} {outcome.ending}") }
    transmission = step.transmission else return step.due
    if @radio is :on_until(_) and @through_the_air(transmission.frame) is some(frame) {
      @child.receive(on_valve(@now), frame)
      @step_child()
    }
  }
}

// Steps the child, and again after any event, since that may have led to a new schedule.
fn Home.step_child(edit self) {
  loop {
    step = @child.step(on_valve(@now))
    for event in step.events { @handle(event) }
    if step.frame is some(sent) and @through_the_air(sent) is some(frame) {
      @parent.receive(@now, frame)
    }

    @radio = step.radio
    if step.events.is_empty() { return }
  }
}

fn Home.handle(edit self, event: doze.Event) {
  match event {
    :mail(id, bytes) => @say("valve: message {id} says {bytes.utf8_lossy()}")
    :proposed(schedule) => @child.reschedule(schedule)
    :attached(schedule) | :rescheduled(schedule) => @say("valve: waking every {schedule.period}")
    :lost => @say("valve: lost the gateway")
    :left => @say("valve: left the gateway")
  }
}

fn Home.through_the_air(self, frame: Frame) -> Frame? {
  if @is_in_range { doze.decode(doze.encode(frame)) } else { none }
}

// The valve's clock gains 80 ppm on the gateway's, which is one part in 12,500.
fn on_valve(time: Duration) -> Duration { time + time / 12_500 }

fn on_gateway(time: Duration) -> Duration { time - time / 12_501 }

fn describe(change: doze.Change) -> Text {
  match change {
    :attached(id, schedule) => "child {id} attached, and wakes every {schedule.period}"
    :rescheduled(id, schedule) => "child {id} now wakes every {schedule.period}"
    :lost(id) => "child {id} lost"
    :left(id) => "child {id} left"
  }
}

fn Home.say(self, text: Str) {
  (minutes, seconds) = (@now.seconds() / 60, @now.seconds() % 60)
  Console.print("{minutes / 60}:{(minutes % 60).zero_pad(2)}:{seconds.zero_pad(2)}  {text}")
}
