// What an outage costs a child's battery. The World checks the rules in NOTES.md meanwhile.

import doze { Device, Network, Schedule }

import ./fixtures { network, sensor }
import ./worlds { World }

const every_second = Schedule { period: 1s, width: 20ms, lease: 1h }
const every_minute = Schedule { period: 1m, width: 20ms, lease: 24h }
const every_hour = Schedule { period: 1h, width: 20ms, lease: 24h }

// A lost child calls again within its longest pause, which is 15 minutes.
const time_to_recover = 16m

fn attached(schedule: Schedule, device: Device = sensor) -> World {
  var world = World.of(1, network, device, [schedule])
  world.run(1s)
  expect world.nodes[0].child.schedule() == schedule
  world
}

test "a child on a long lease sleeps through two days of silence, whether or not it's heard" {
  var world = attached(every_minute)
  world.set_loss(0, up: each(1.0, 0.0), down: 1.0)
  world.run(48h)
  expect world.nodes[0].log.time_on < 400s
  expect world.nodes[0].log.events == [:attached(every_minute), :lost]
  expect world.nodes[0].log.changes == [:attached(0, every_minute), :lost(0)]
  world.expect_recovery(time_to_recover)
}

test "a child that wakes every second sleeps through a three-hour outage" {
  var world = attached(every_second)
  world.set_loss(0, up: 1.0, down: 1.0)
  world.run(3h)
  expect world.nodes[0].log.time_on < 20s
  world.expect_recovery(time_to_recover)
}

test "a child that asks for a short period during an outage still sleeps" {
  var world = attached(every_hour)
  world.set_loss(0, up: 1.0, down: 1.0)
  world.run(10h)
  world.reschedule(0, every_second)
  world.run(38h)
  expect world.nodes[0].log.time_on < 1200s
  world.expect_recovery(time_to_recover)
}

test "a child in range stays attached on its long lease, and seldom polls" {
  var world = attached(every_minute)
  world.run(48h)
  node = world.nodes[0]
  expect node.log.events == [:attached(every_minute)]
    and node.log.changes == [:attached(0, every_minute)]
  expect node.log.last_poll is some(poll) and poll.serial + 1 < 100
  expect node.log.time_on < 120s
}

test "a lease that's too short for much drift runs its whole length" {
  schedule = Schedule { ..every_minute, lease: 1h }
  var world = attached(schedule)
  world.set_loss(0, up: 1.0, down: 1.0)
  world.run(1h - 2s)
  expect world.nodes[0].child.schedule() == schedule and world.schedule_at_parent(0) == schedule
  world.run(2s)
  expect world.nodes[0].child.schedule() is none and world.schedule_at_parent(0) is none
  world.run(47h)
  expect 100s < world.nodes[0].log.time_on < 115s
  world.expect_recovery(time_to_recover)
}

// Drift passes the limit within ten periods.
const poor_sensor = Device { ..sensor, ppm: 2600 }

test "a child with a poor clock is lost after ten periods, and sleeps through two days" {
  var world = attached(every_minute, poor_sensor)
  world.set_loss(0, up: each(1.0, 0.0), down: 1.0)
  world.run(9m)
  expect world.nodes[0].child.schedule() == every_minute
  expect world.schedule_at_parent(0) == every_minute
  world.run(2m - 1s)
  expect world.nodes[0].child.schedule() is none and world.schedule_at_parent(0) is none
  world.run(48h - 11m + 1s)
  expect world.nodes[0].log.time_on < 60s
  expect world.nodes[0].log.events == [:attached(every_minute), :lost]
  expect world.nodes[0].log.changes == [:attached(0, every_minute), :lost(0)]
  world.expect_recovery(time_to_recover)
}

test "a child with a very poor clock that wakes every second sleeps through three hours" {
  var world = attached(every_second, Device { ..sensor, ppm: 20_000 })
  world.set_loss(0, up: 1.0, down: 1.0)
  world.run(3h)
  expect world.nodes[0].log.time_on < 10s
  world.expect_recovery(time_to_recover)
}

test "a child with a poor clock that asks for a short period during an outage still sleeps" {
  var world = attached(every_hour, poor_sensor)
  world.set_loss(0, up: 1.0, down: 1.0)
  world.run(2h)
  world.reschedule(0, every_second)
  world.run(46h)
  expect world.nodes[0].log.time_on < 1200s
  world.expect_recovery(time_to_recover)
}

test "a child in range with a poor clock keeps its long lease, and renews every five periods" {
  var world = attached(every_minute, poor_sensor)
  world.run(48h)
  node = world.nodes[0]
  expect node.log.events == [:attached(every_minute)]
    and node.log.changes == [:attached(0, every_minute)]
  expect node.log.last_poll is some(poll) and 500 <= poll.serial + 1 <= 700
}

test "a poor clock's lease that's within its horizon runs its whole length" {
  schedule = Schedule { ..every_minute, lease: 5m }
  var world = attached(schedule, poor_sensor)
  world.set_loss(0, up: 1.0, down: 1.0)
  world.run(5m - 2s)
  expect world.nodes[0].child.schedule() == schedule and world.schedule_at_parent(0) == schedule
  world.run(4s)
  expect world.nodes[0].child.schedule() is none and world.schedule_at_parent(0) is none
  world.run(48h - 5m - 2s)
  expect 20s < world.nodes[0].log.time_on < 24s
  world.expect_recovery(time_to_recover)
}

test "a child with a very poor clock stays attached, and gets its mail" {
  schedule = Schedule { period: 2s, width: 20ms, lease: 20s }
  var world = attached(schedule, Device { ..sensor, ppm: 20_000 })
  for _ in 0..60 {
    _ = world.send(0, expires_in: 2.1s)
    world.run(1m)
  }

  expect world.ledger.letters.all(letter => letter.outcome?.ending == :acknowledged)
  expect world.nodes[0].log.changes == [:attached(0, schedule)]
    and not world.nodes[0].log.events.has(:lost)
}

test "a child in range renews in time, even on the worst clocks that are allowed" {
  schedule = Schedule { period: 2s, width: 20ms, lease: 20s }
  (ppm, parent_ppm) = each((400_000, 200_000), (500_000, 500_000))
  device = Device { ..sensor, ppm }
  var world = World.of(each(1..9), Network { ..network, parent_ppm }, device, [schedule])
  world.run(5m)
  expect world.nodes[0].log.events == [:attached(schedule)]
  expect world.nodes[0].log.changes == [:attached(0, schedule)]
}

// Drift reaches the limit in 8 to 80 periods, so some of these children are excepted.
type PoorPpm = Int where 300 <= it <= 3000

table Pace | period: Duration {
  rapid    | 50ms
  brisk    | 400ms
  steady   | 1s
  slow     | 5s
}

table Term | periods: Int {
  brief    | 6
  medium   | 40
  long     | 100_000
}

data Choice { pace: Pace, term: Term }

fn Choice.schedule(self) -> Schedule {
  Schedule { period: @pace.period, width: 20ms, lease: @pace.period * @term.periods }
}

table Weather | up: F64 | down: F64 {
  clear       | 0.0     | 0.0
  patchy      | 0.6     | 0.6
  unheard     | 1.0     | 0.0
  deaf        | 0.0     | 1.0
  silent      | 1.0     | 1.0
}

// A stretch of time, which may begin with a request for another schedule.
data Spell { weather: Weather, request: Choice?, half_periods: u8 }

test "no outage widens a window past the limit" (ppm: PoorPpm, first: Choice, spells: List<Spell>) {
  set_time_limit(120s)
  var world = attached(first.schedule(), Device { ..sensor, ppm, longest_retry: 3s })
  for spell in spells {
    world.set_loss(0, spell.weather.up, spell.weather.down)
    if spell.request is some(choice) { world.reschedule(0, choice.schedule()) }
    world.run(world.nodes[0].wanted.period * spell.half_periods / 2)
  }

  world.expect_recovery(expires_in: 9s)
}

test "a child in range is never lost, whatever it asks for and when" (
  ppm: PoorPpm,
  first: Choice,
  requests: List<(Choice, u8)>,
) {
  set_time_limit(120s)
  var world = attached(first.schedule(), Device { ..sensor, ppm })
  var events: List<doze.Event> = [:attached(first.schedule())]
  var changes: List<doze.Change> = [:attached(0, first.schedule())]
  for (choice, sevenths) in requests {
    schedule = choice.schedule()
    if schedule != world.nodes[0].wanted {
      events.push(:rescheduled(schedule))
      changes.push(:rescheduled(0, schedule))
    }

    world.reschedule(0, schedule)
    _ = world.send(0, expires_in: schedule.period + 60ms)
    world.run(schedule.period + 60ms + schedule.period * sevenths / 7)
  }

  expect world.ledger.letters.all(letter => letter.outcome?.ending == :acknowledged)
  expect world.nodes[0].log.events.filter(event => event is not :mail(_, _)) == events
  expect world.nodes[0].log.changes == changes
}

test "a child whose jitter is longer than it may promise stays attached" {
  var world = attached(every_second, Device { ..sensor, ppm: 2000, jitter: 15s })
  world.run(1m)
  expect world.nodes[0].log.events == [:attached(every_second)]
  expect world.nodes[0].log.changes == [:attached(0, every_second)]
}
