// The clocks here are exact, and the parent's is 1000 s ahead, so that every time can be stated.
const network = Network { transit: 5ms, reply_wait: 30ms, parent_ppm: 0 }
const device = Device { id: 1, ppm: 0, jitter: 0s }
const every_minute = Schedule { period: 1m, width: 20ms, lease: 10m }
const boot: Boot = 7
const ahead = 1000s

// What a child promises when it attaches at its time 0.
const first_promise = Promise { schedule: every_minute, until: ahead + 5ms + 10m }

fn poll_in(step: ChildStep) -> Poll? {
  if step.frame is some(:poll(poll)) { poll } else { none }
}

fn hear(edit child: Child, now: Time, frame: Frame) -> ChildStep {
  child.receive(now, frame)
  child.step(now)
}

fn reply(now: Time, serial: Size) -> Reply { Reply { child: 1, serial, boot, sent: ahead + now } }

fn beacon(now: Time, pending: List<ChildId>) -> Frame {
  :beacon(Beacon { boot, sent: ahead + now, pending })
}

fn letter(id: MessageId) -> Mail { Mail { id, body: :payload("hello".bytes) } }

// Its next poll has the serial 2, and its first window opens at its time 20 s.
fn attached_child(hardware: Device = device, schedule: Schedule = every_minute) -> Child {
  var child = Child(network, hardware, schedule)
  _ = child.step(0s)
  _ = hear(edit child, 0s, :reply(reply(0s, 0)))
  _ = hear(edit child, 0s, :reply(reply(0s, 1)))
  child
}

fn due_after(step: ChildStep) -> Duration {
  (:on_until(due) | :off_until(due)) = step.radio
  due
}

// What a child did while it heard nothing.
data Silence {
  now: Time,  // When it was last stepped.
  polls: List<Poll> = [],
  events: List<(Time, Event)> = [],
  radio_on: List<(Time, Duration)> = [],  // When each stretch of listening started and ended.
}

// Steps a child that hears nothing whenever it asks, up to the first step that `is_last` picks.
fn silence_through(edit child: Child, from: Time, is_last: fn(Time, ChildStep) -> Bool) -> Silence {
  var log = Silence { now: from }
  loop {
    step = child.step(log.now)
    for event in step.events { log.events.push((log.now, event)) }
    if poll_in(step) is some(poll) { log.polls.push(poll) }
    if step.radio is :on_until(end) { log.radio_on.push((log.now, end)) }
    if is_last(log.now, step) { return log }
    log.now = due_after(step)
  }
}

// The same, up to the first poll that it sends at `until` or later.
fn silence(edit child: Child, from: Time, until: Time) -> Silence {
  silence_through(edit child, from, (now, step) => now >= until and step.frame is not none)
}

test "a child asks for the time, makes a promise, and sleeps once that's confirmed" {
  var child = Child(network, device, every_minute)
  hello = child.step(0s)
  expect poll_in(hello) == Poll { child: 1, serial: 0, listens_for: 30ms }
  expect hello.radio == :on_until(30ms)

  offer = hear(edit child, 0s, :reply(reply(0s, 0)))
  expect poll_in(offer)?.promise == first_promise and poll_in(offer)?.boot == boot
  expect child.schedule() is none

  done = hear(edit child, 0s, :reply(reply(0s, 1)))
  expect done
    == ChildStep { events: [:attached(every_minute)], frame: none, radio: :off_until(20s - 5ms) }
  expect child.schedule() == every_minute
}

test "with no mail, a child listens for its window and sends nothing" {
  var child = attached_child()
  expect child.step(20s - 5ms).radio == :on_until(20s + 20ms)
  expect hear(edit child, 20s, beacon(20s, pending: [2, 3])).frame is none
  expect child.step(20s + 20ms).radio == :off_until(80s - 5ms)
}

test "a beacon sets the child's idea of the time" {
  var child = attached_child()
  expect hear(edit child, 20s, beacon(20s + 3ms, pending: [])).radio == :on_until(20s + 17ms)
}

test "a child stays awake past its window while more is coming" {
  var child = attached_child()
  expect poll_in(hear(edit child, 20s, beacon(20s, pending: [1])))?.serial == 2

  now = 20s + 25ms
  first = hear(edit child, now, :reply(Reply { ..reply(now, 2), mail: letter(4), more: true }))
  expect first.events == [:mail(4, "hello".bytes)] and poll_in(first)?.received == 4
  expect first.radio == :on_until(now + 30ms)

  last = hear(edit child, now, :reply(Reply { ..reply(now, 3), mail: letter(9) }))
  expect poll_in(last)?.received == 9 and poll_in(last)?.listens_for == 0s
  expect poll_in(last)?.promise == poll_in(first)?.promise
  expect last.radio == :off_until(80s - 5ms)
}

test "a message that comes again isn't handed over again" {
  var child = attached_child()
  _ = hear(edit child, 20s, beacon(20s, pending: [1]))
  mail = each(letter(4), Mail { id: 4, body: :proposal(every_minute) })
  _ = hear(edit child, 20s, :reply(Reply { ..reply(20s, 2), mail, more: true }))
  again = Reply { ..reply(20s, each(2, 3)), mail, more: true }
  step = hear(edit child, 20s, :reply(again))
  expect step.events == [] and step.frame is none
}

test "a reply to another child or another poll is ignored" {
  var child = attached_child()
  _ = hear(edit child, 20s, beacon(20s, pending: [1]))
  stray = each(Reply { ..reply(20s, 2), child: 2 }, reply(20s, 1))
  step = hear(edit child, 20s, :reply(Reply { ..stray, mail: letter(4) }))
  expect step == ChildStep { events: [], frame: none, radio: :on_until(20s + 30ms) }
}

test "a child renews halfway through its lease, and tries again if it gets no reply" {
  var child = attached_child()
  expect child.step(270s).radio == :off_until(5m)
  expect poll_in(child.step(5m))?.promise?.until == first_promise.until + 5m

  :off_until(retry) = child.step(5m + 30ms).radio else panic("the radio stayed on")
  expect 5m + 45ms <= retry <= 5m + 60ms
  expect poll_in(child.step(retry))?.serial == 3
}

test "a child waits for a reply for as long as its parent may count, and no longer" {
  var child = Child(network, Device { ..device, ppm: 1000, jitter: 2ms }, every_minute)
  end = 30ms + 30us + 2ms
  expect child.step(0s).radio == :on_until(end)
  expect child.step(end - 1us) == ChildStep { events: [], frame: none, radio: :on_until(end) }
  expect child.step(end).radio is :off_until(_)
}

// Leaves `count` polls unanswered, from one that's due at `from`. Returns the pause after each.
fn pauses(edit child: Child, from: Time, count: Size) -> List<Duration> {
  var now = from, lengths = List<Duration>()
  for _ in 0..count {
    expect child.step(now).frame is not none
    :off_until(retry) = child.step(now + 30ms).radio else panic("the radio stayed on")
    lengths.push(retry - (now + 30ms))
    now = retry
  }

  lengths
}

test "a child's pauses double, and start again once it has a reply" {
  var child = Child(network, Device { ..device, longest_retry: 200ms }, every_minute)
  for at, pause in pauses(edit child, 0s, count: 5) {
    limit = [30ms, 60ms, 120ms, 200ms, 200ms][at]
    expect limit / 2 <= pause <= limit
  }

  expect poll_in(child.step(1s))?.serial == 5
  child.receive(1s, :reply(reply(1s, 5)))
  expect 15ms <= pauses(edit child, 1s, count: 1)[0] <= 30ms
}

test "children whose polls collided don't all try again together" {
  var retries = Set<Int>()
  for id in 0..20 {
    var child = Child(network, Device { ..device, id: u16(id) }, every_minute)
    _ = retries.add(pauses(edit child, 0s, count: 1)[0].ms())
  }

  expect retries.size >= 8  // There are 16 whole milliseconds to choose from.
}

test "a renewal that falls due in a window isn't put off until the window ends" {
  var child = attached_child(device, Schedule { ..every_minute, lease: 40s + 20ms })
  expect child.step(20s).radio == :on_until(20s + 10ms)
  expect child.step(20s + 10ms).frame is not none
}

test "asking for the same schedule again costs no poll" {
  var child = attached_child()
  child.reschedule(every_minute)
  expect child.step(1s).frame is none
}

// Its first window opens at the child's time 50 s.
const later = Schedule { ..every_minute, offset: 30s }

test "the old schedule is honored beside the new one, until that's confirmed" {
  var child = attached_child()
  child.reschedule(later)
  expect poll_in(child.step(1s))?.promise?.schedule == later

  // No reply comes, so the parent could be following either.
  log = silence_through(edit child, 1s, (_, step) => due_after(step) >= 100s)
  heard = log.radio_on.flat_map(((start, end)) => [20, 50, 80].filter(at => start <= at * 1s < end))
  expect heard == [20, 50, 80] and child.schedule() == every_minute

  serial = poll_in(hear(edit child, 110s, beacon(110s, pending: [1])))?.serial else panic("no poll")
  expect hear(edit child, 110s, :reply(reply(110s, serial))).events == [:rescheduled(later)]
  expect child.step(111s).radio == :off_until(170s - 5ms)
}

test "a reply to an earlier poll doesn't confirm a schedule that was asked for since" {
  var child = attached_child()
  _ = hear(edit child, 20s, beacon(20s, pending: [1]))
  child.reschedule(later)
  step = hear(edit child, 20s, :reply(reply(20s, 2)))
  expect step.events == [] and poll_in(step)?.promise?.schedule == later
}

test "a child that changes its mind back still tells its parent" {
  var child = attached_child()
  child.reschedule(later)
  _ = child.step(1s)
  _ = child.step(2s)
  child.reschedule(every_minute)
  expect poll_in(child.step(2s))?.promise?.schedule == every_minute
}

test "a proposal is passed on, and changes nothing by itself" {
  var child = attached_child()
  _ = hear(edit child, 20s, beacon(20s, pending: [1]))
  proposal = Mail { id: 0, body: :proposal(later) }
  step = hear(edit child, 20s, :reply(Reply { ..reply(20s, 2), mail: proposal }))
  expect step.events == [:proposed(later)] and poll_in(step)?.promise?.schedule == every_minute
}

test "a beacon brings a retry forward" {
  var child = attached_child()
  _ = child.step(319.96s)
  _ = child.step(320s - 1us)
  expect hear(edit child, 320s, beacon(320s, pending: [])).frame is not none
}

// Its renewal has left just before its first window opens, and is waiting for a reply.
fn renewing_child() -> Child {
  var child = attached_child(device, Schedule { ..every_minute, lease: 40s - 6ms })
  expect poll_in(child.step(20s - 3ms))?.serial == 2
  child
}

test "a child asks for its mail when the beacon that named it overtook a reply" {
  var child = renewing_child()
  expect hear(edit child, 20s, beacon(20s, pending: [1])).frame is none
  overtaken = Reply { ..reply(20s - 2ms, 2), mail: each(none, letter(4)) }
  expect poll_in(hear(edit child, 20s + 2ms, :reply(overtaken)))?.listens_for == 30ms
}

test "a reply that left no sooner than the beacon that named a child costs it no other call" {
  var child = renewing_child()
  _ = hear(edit child, 20s, beacon(20s, pending: [1]))
  expect hear(edit child, 20s + 2ms, :reply(reply(each(20s, 20s + 1ms), 2))).frame is none
}

test "a reason to call that comes during an unanswered call cuts the pause short" {
  var child = attached_child()
  now = silence(edit child, 0s, until: 7m).now  // By now it pauses for a minute at least.
  if each(true, false) {
    child.receive(now, beacon(now, pending: [1]))
  } else {
    child.reschedule(later)
  }

  expect child.step(now + 30ms).frame is none
  expect poll_in(child.step(now + 60ms))?.listens_for == 30ms
}

test "a child is lost when its lease runs out, and then sleeps nearly always" {
  var child = attached_child()
  first_hour = silence(edit child, 0s, until: 1h)
  expect first_hour.events == [(10m + 5ms, :lost)] and child.schedule() is none

  year = silence(edit child, first_hour.now, until: 24h * 365)
  expect year.polls.last()?.promise is none
  expect year.radio_on.sum(((start, end)) => end - start) < 30ms * (24h * 365 / 7.5m)
}

// The child has had no reply since its renewal fell due, and has just reported that it's lost.
fn lost_child() -> (Child, Time) {
  var child = attached_child()
  log = silence_through(edit child, 0s, (_, step) => step.events == [:lost])
  (child, log.now)
}

test "a beacon that left just before contact was lost doesn't make the child promise again" {
  var (child, now) = lost_child()
  expect now == first_promise.until - ahead
  step = hear(edit child, now + 1ms, beacon(now - 4ms, pending: [1]))
  expect poll_in(step) is some(poll) and poll.promise is none
}

test "outside its windows, only a beacon that names it ends the pause of a child that's lost" {
  var (child, now) = lost_child()
  pause = child.step(now)
  expect pause.radio is :off_until(_)
  expect hear(edit child, now, beacon(now, pending: each([], [2]))) == pause
  expect hear(edit child, now, beacon(now, pending: [2, 1])).frame is not none
}

test "a beacon in a window that it has promised starts the pauses of a lost child again" {
  var (child, now) = lost_child()
  _ = silence_through(edit child, now, (_, step) => due_after(step) >= 620s)
  child.receive(620s, beacon(620s, pending: []))
  expect pauses(edit child, 620s, count: 1)[0] <= 60ms
}

test "a child whose first promise is never confirmed stops making it after a lease" {
  var child = Child(network, Device { ..device, longest_retry: 1s }, every_minute)
  _ = child.step(0s)
  _ = hear(edit child, 0s, :reply(reply(0s, 0)))
  trying = silence(edit child, 0s, until: 10m - 2s)
  expect trying.polls.last()?.promise is not none

  given_up = silence(edit child, trying.now, until: 10m)
  expect given_up.polls.last()?.promise is none and trying.events + given_up.events == []
  _ = silence(edit child, given_up.now, until: 21m)
  expect child.contact?.promises == Promises()
}

test "a lost child attaches again, and still knows what it has received" {
  var child = attached_child()
  _ = hear(edit child, 20s, beacon(20s, pending: [1]))
  _ = hear(edit child, 20s, :reply(Reply { ..reply(20s, 2), mail: letter(4) }))
  Silence { now, polls, .. } = silence(edit child, 20s, until: 24h)
  hello = polls.last() else panic("no poll")
  expect hello.boot == boot and hello.received == 4

  offer = hear(edit child, now, :reply(reply(now, hello.serial)))
  expect poll_in(offer)?.promise?.until == ahead + now + 5ms + 10m
  expect hear(edit child, now, :reply(reply(now, hello.serial + 1))).events
    == [:attached(every_minute)]
}

test "a child starts afresh with a parent that has restarted" {
  var child = attached_child()
  _ = hear(edit child, 20s, beacon(20s, pending: [1]))
  _ = hear(edit child, 20s, :reply(Reply { ..reply(20s, 2), mail: letter(4), more: true }))

  restarted = Reply { child: 1, serial: 3, boot: boot + 1, sent: 2s, mail: letter(0) }
  offer = hear(edit child, 20s, :reply(restarted))
  expect offer.events == [:lost, :mail(0, "hello".bytes)] and child.schedule() is none
  expect poll_in(offer)?.boot == boot + 1 and poll_in(offer)?.promise?.until == 2s + 5ms + 10m

  done = hear(edit child, 20s, :reply(Reply { ..restarted, serial: 4, mail: none }))
  expect done.events == [:attached(every_minute)] and done.radio == :off_until(78s - 5ms)
}

test "a beacon from another run of the parent doesn't set the time" {
  var child = attached_child()
  step = hear(edit child, 20s, :beacon(Beacon { boot: boot + 1, sent: 2s, pending: [] }))
  expect step.radio == :on_until(20s + 20ms)
}

test "a schedule that can't work on the network is refused" {
  expect Child(network, device, Schedule { ..every_minute, width: 5ms }) fails :narrow_window
  expect Child(network, device, Schedule { ..every_minute, lease: 60ms }) fails :short_lease
  var child = attached_child()
  expect child.reschedule(Schedule { ..every_minute, width: 5ms }) fails :narrow_window
  expect child.reschedule(Schedule { ..every_minute, width: 5ms + 1us, lease: 60ms + 1us }) succeeds
}

test "time can't go back" {
  var child = attached_child()
  _ = child.step(2s)
  expect child.step(1s) fails :time_went_back
  expect child.receive(1s, beacon(1s, pending: [])) fails :time_went_back
}

// With a period of a minute, this clock's horizon is 25 minutes, less a little for rounding.
const drifter = Device { ..device, ppm: 1000 }
const drifter_horizon = 25m - 1ms
const all_day = Schedule { ..every_minute, lease: 24h }

test "a promise stops at the horizon, and is renewed halfway there" {
  var child = attached_child(drifter, all_day)
  expect child.schedule() == all_day
  renewal = silence(edit child, 0s, until: 0s)
  expect 749s < renewal.now < 750s
  expect renewal.polls.last()?.promise
    == Promise { schedule: all_day, until: ahead + drifter_horizon }
  expect silence(edit child, renewal.now, until: 1h).events
    == [(drifter_horizon + 1.5s - 1us, :lost)]
}

test "a lease that fits is promised whole, and only a renewal that doesn't is cut short" {
  var child = attached_child(drifter, Schedule { ..every_minute, lease: 24m })
  expect child.contact?.agreed?.until == ahead + 5ms + 24m
  renewal = silence(edit child, 0s, until: 0s)
  expect renewal.now == 12m and renewal.polls.last()?.promise?.until == ahead + drifter_horizon
}

test "an overtaken beacon sets the time only if that leaves each promise within its horizon" {
  (schedule, sent) = each((every_minute, ahead - 4ms), (all_day, ahead))
  var child = attached_child(drifter, schedule)
  _ = hear(edit child, 1ms, :beacon(Beacon { boot, sent: ahead - 4ms, pending: [] }))
  expect child.contact?.sync.sent == sent
}

test "a child whose time is too old for a new schedule renews the old one first" {
  var child = attached_child(drifter, all_day)
  every_second = Schedule { ..all_day, period: 1s }  // Its horizon is 25 seconds.
  child.reschedule(every_second)
  now = each(13s, 24.99s, 50s)
  expect poll_in(child.step(now))?.promise?.schedule == all_day

  offer = hear(edit child, now, :reply(reply(now, 2)))
  expect offer.events == [] and poll_in(offer)?.promise?.until == ahead + now + 25s - 1ms
  expect hear(edit child, now, :reply(reply(now, 3))).events == [:rescheduled(every_second)]
}

test "a new schedule that has to be cut short is promised only in the first half of its horizon" {
  var child = attached_child(drifter, all_day)
  every_second = Schedule { ..all_day, period: 1s }
  child.reschedule(every_second)
  halfway = (25s - 1ms) / 2
  (now, promised) = each((halfway, every_second), (halfway + 1us, all_day))
  expect poll_in(child.step(now))?.promise?.schedule == promised
}

test "on a very slow clock, a new schedule leaves a third of its horizon on the parent's" {
  var child = attached_child(Device { ..device, ppm: 500_000 }, all_day)
  brisk = Schedule { ..all_day, period: 3s }  // Its horizon is 30 seconds.
  child.reschedule(brisk)
  (now, promised) = each((10s, brisk), (10s + 1us, all_day))
  expect poll_in(child.step(now))?.promise?.schedule == promised
}

test "a new schedule whose whole lease ends just at its horizon is promised in its second half too" {
  var child = attached_child(drifter, all_day)

  // At 999 s, the parent's clock may have counted 1000 s and a transit.
  fitting = Schedule { ..all_day, lease: drifter_horizon - 1000s - 5ms }
  (lease, promised) = each((fitting.lease, fitting), (fitting.lease + 1us, all_day))
  child.reschedule(Schedule { ..all_day, lease })
  expect poll_in(child.step(999s))?.promise?.schedule == promised
}

test "a poll leaves out a promise that could run out on its way" {
  // At `last`, the parent's clock may read a transit and a microsecond short of the horizon.
  last = 1498s + 489_010us
  now = each(last, last + 1us)
  var child = attached_child(drifter, all_day)
  expect poll_in(child.step(now)) is some(poll) and (poll.promise is none) == (now > last)
}

test "a child whose jitter leaves nothing of its promise still rests for a reply wait" {
  var child = attached_child(Device { ..drifter, jitter: 30m }, all_day)
  expect child.schedule() == all_day
  expect child.step(30ms - 1us).frame is none
  expect child.step(30ms).frame is not none
}

test "a child sends no promise that may have run out, and reports the gap as its parent does" {
  var child = attached_child(drifter, all_day)
  now = drifter_horizon
  late = child.step(now)
  expect late.events == [] and poll_in(late) is some(poll) and poll.promise is none
  expect hear(edit child, now, :reply(reply(now, 2))).events == [:lost]
  expect hear(edit child, now, :reply(reply(now, 3))).events == [:attached(all_day)]
}

// Its second window closes at its time 80.02 s, and its renewal is due at 5 minutes.
const impatient = Device { ..device, patience: 2 }

fn next_call(edit child: Child, from: Time) -> Time { silence(edit child, from, until: from).now }

test "children call at different moments, spread over the half period after their patience ends" {
  var moments = Set<Int>(), by_second = List.filled(30, 0)
  for id in 0..600 {
    var child = attached_child(impatient)
    child.device.id = u16(id * 100)
    delay = next_call(edit child, 0s) - 80.02s
    expect 0s <= delay <= 30s and moments.add(delay.micros())
    by_second[delay.seconds()] += 1
  }

  expect by_second.all(count => 5 <= count <= 40)
}

test "any beacon that gives a child the time starts its count again" {
  var child = attached_child(impatient)
  (heard, closed) = each((20s - 1us, 80.02s), (20s, 140.02s), (80.02s, 200.02s))
  expect hear(edit child, heard, beacon(heard, pending: [2])).frame is none
  expect closed <= next_call(edit child, heard) <= closed + 30s
}

test "a beacon from another run of the parent doesn't start the count again" {
  var child = attached_child(impatient)
  child.receive(20s, :beacon(Beacon { boot: boot + 1, sent: ahead + 20s, pending: [] }))
  expect 80.02s <= next_call(edit child, 20s) <= 110.02s
}

test "a call for missed windows is an ordinary renewal, whose reply starts the count again" {
  var child = attached_child(impatient)
  Silence { now, polls, .. } = silence(edit child, 0s, until: 0s)
  expect polls.last()?.promise == Promise { ..first_promise, until: first_promise.until + now }
  answered = hear(edit child, now, :reply(reply(now, 2)))
  expect answered.events == [] and answered.frame is none
  expect 200.02s <= next_call(edit child, now) <= 230.02s
}

test "missed windows cut no pause short, and make a child lost no sooner" {
  var child = attached_child(impatient), events = List<(Time, Event)>(), limit = 30ms
  var now = next_call(edit child, 0s)
  while now < 1h {
    retry = silence(edit child, now + 30ms, until: now)
    expect limit / 2 <= retry.now - (now + 30ms) <= limit
    events.extend(retry.events)
    limit = min(2 * limit, device.longest_retry)
    now = retry.now
  }

  expect events == [(10m + 5ms, :lost)]
}

test "no patience puts off a renewal, or the call for a new schedule" {
  var child = attached_child(Device { ..device, patience: each(6, 1000, Int.max_value()) })
  is_rescheduled = each(false, true)
  if is_rescheduled { child.reschedule(later) }
  expect next_call(edit child, 0s) == if is_rescheduled { 0s } else { 5m }
}

test "a call for missed windows promises no less than is agreed, however poor the clock" {
  rapid = Schedule { period: 10ms, width: 6ms, lease: 300ms }
  var child = attached_child(Device { ..impatient, ppm: 500_000 }, rapid)

  // Its clock is fast, so the parent's has counted 80 ms. For all it knows, that could be 240.
  agreed = Promise { schedule: rapid, until: ahead + 245ms + 300ms }
  expect poll_in(child.step(120ms))?.promise == agreed
  child.receive(120ms, :reply(reply(80ms, 2)))
  call = silence(edit child, 120ms, until: 0s)
  expect 159ms <= call.now <= 164ms and call.polls.last()?.promise == agreed
}

const at_rest = ChildStep { events: [], frame: none, radio: :off_until(end_of_time) }
const parting = ChildStep { ..at_rest, events: [:left] }

fn goodbye(serial: Size) -> Poll {
  Poll { child: 1, serial, listens_for: 30ms, boot, is_goodbye: true }
}

test "a child that has never called leaves at its next step, and can still attach" {
  var child = Child(network, device, every_minute)
  child.leave()
  expect child.step(0s) == parting
  expect child.step(1s) == at_rest
  child.reschedule(every_minute)
  expect poll_in(child.step(2s)) == Poll { child: 1, serial: 0, listens_for: 30ms }
}

test "a child leaves when its goodbye is answered, and then ignores frames" {
  var child = attached_child()
  child.leave()
  expect poll_in(child.step(1s)) == goodbye(2) and child.schedule() == every_minute
  expect hear(edit child, 1s, :reply(reply(1s, 2))) == parting and child.schedule() is none

  child.leave()
  expect child.reschedule(Schedule { ..every_minute, width: 5ms }) fails :narrow_window
  expect hear(edit child, 1s, :reply(Reply { ..reply(1s, 2), mail: letter(0) })) == at_rest
  expect hear(edit child, 20s, beacon(20s, pending: [1])) == at_rest
  expect child.step(end_of_time) == at_rest
}

test "a child that's told to leave during a call says goodbye once that's answered or over" {
  var child = attached_child()
  Silence { now, polls, .. } = silence(edit child, 0s, until: 7m)
  serial = polls.last()?.serial else panic("no poll")
  child.leave()
  expect child.step(now).frame is none
  if each(true, false) {
    expect poll_in(hear(edit child, now, :reply(reply(now, serial)))) == goodbye(serial + 1)
  } else {
    expect child.step(now + 30ms).radio == :off_until(now + 60ms)
    expect poll_in(child.step(now + 60ms)) == goodbye(serial + 1)
  }
}

// Steps a leaving child that hears nothing, and returns when it left.
fn leave_unheard(edit child: Child, from: Time) -> Time {
  log = silence_through(edit child, from, (_, step) => step == parting)
  expect log.events == [(log.now, :left)] and log.polls.all(poll => poll.is_goodbye)
  log.now
}

test "a child whose goodbyes go unanswered leaves just when it would have been lost" {
  var child = attached_child(each(device, impatient))
  child.leave()
  expect leave_unheard(edit child, 1s) == 10m + 5ms
}

test "a child doesn't leave while its parent may hold a promise that was never confirmed" {
  var child = attached_child()
  child.reschedule(each(every_minute, later))
  expect poll_in(child.step(5m))?.promise?.until == ahead + 15m + 5ms
  child.leave()
  expect leave_unheard(edit child, 5m) == 15m + 5ms
}

test "a child that holds no promise leaves after one goodbye" {
  var (child, now) = if each(true, false) {
    lost_child()
  } else {
    (Child(network, device, later), 0s)
  }

  now = silence(edit child, now, until: 1h).now + 1s
  _ = child.step(now)
  child.leave()
  expect poll_in(child.step(now))?.is_goodbye == true
  expect leave_unheard(edit child, now) == now + 30ms

  // Its pauses start again when it comes back.
  child.reschedule(every_minute)
  expect pauses(edit child, now + 1s, count: 1)[0] <= 30ms
}

test "telling a child to leave again cuts no pause short" {
  var child = attached_child()
  child.leave()
  now = silence(edit child, 1s, until: 10s).now + 30ms
  pause = child.step(now)
  child.leave()
  expect child.step(now) == pause
}

test "a child that's given a schedule too late to stop its goodbye attaches again" {
  var child = attached_child()
  child.leave()
  _ = child.step(1s)
  if each(true, false) { child.reschedule(every_minute) }
  child.receive(1s, :reply(reply(1s, 2)))
  child.reschedule(every_minute)
  expect child.step(1s).events == [:lost]
  expect hear(edit child, 1s, :reply(reply(1s, 3))).events == [:attached(every_minute)]
}

test "a leaving child reports that its parent restarted only if it stays after all" {
  var child = renewing_child()
  if each(true, false) { child.leave() }
  child.receive(20s, :reply(Reply { ..reply(20s, 2), boot: boot + 1, mail: letter(0) }))
  child.leave()
  step = child.step(20s)
  expect step.events == [:mail(0, "hello".bytes)]
  expect poll_in(step) == Poll { ..goodbye(3), boot: boot + 1, received: 0 }

  stays = each(true, false)
  if stays { child.reschedule(every_minute) }
  expect child.step(20s + 30ms).events == if stays { [:lost] } else { [:left] }
}

test "a child whose confirmed promise ran out while it was leaving is lost if it stays" {
  var child = attached_child()
  _ = child.step(5m)
  child.leave()
  Silence { now, events, .. } = silence(edit child, 5m, until: 6m)
  expect events == [] and now < 11m and child.step(11m).events == []
  child.reschedule(every_minute)
  expect child.step(11m).events == [:lost]
}

test "a child that comes back still knows what it has received" {
  var child = renewing_child()
  child.receive(20s, :reply(Reply { ..reply(20s, 2), mail: letter(4) }))
  _ = child.step(20s)
  child.leave()
  _ = leave_unheard(edit child, 20s)
  child.reschedule(every_minute)
  expect poll_in(child.step(1h)) is some(hello) and hello.received == 4 and hello.boot == boot
  again = Reply { ..reply(1h, child.polls_sent - 1), mail: letter(4) }
  expect hear(edit child, 1h, :reply(again)).events == []
}
