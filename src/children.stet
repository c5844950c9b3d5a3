// A device that sleeps. Times here are on its own clock, unless they're in a frame or a promise.
// This file has its state and its step, and each part has one of its other jobs.

part children/hearing, children/leaving, children/patience, children/renewals

import random

import ./backoffs { Backoff }
import ./clocks { Length, Ppm, Sync, Time, Tolerance, end_of_time }
import ./frames { Beacon, Boot, ChildId, Frame, Mail, MessageId, Poll, Reply }
import ./networks { Network, Refusal }
import ./schedules { Promise, Schedule }
import ./wakes { Promises, fits, horizon }

// A count of windows. One would be too few, as a beacon that was overtaken can set a child's time
// back to before the window that it came in.
pub type Patience = Int where it >= 2

pub data Device {
  id: ChildId,
  ppm: Ppm,
  // How far off a measured length of time can be apart from drift, by the clock's tick for one.
  jitter: Time = 1ms,
  longest_retry: Length = 15m,  // The longest pause between polls that get no reply.
  patience: Patience? = none,   // It calls its parent once this many windows in a row were silent.
}

pub type Event =
  | attached(Schedule)
  | rescheduled(Schedule)
  | lost
  | left  // It has done as `leave` asked, and its power may be cut.
  | mail(MessageId, List<u8>)
  | proposed(Schedule)  // The parent would like this schedule. To agree, call `reschedule`.

// What to do with the receiver, and when to step again if no other call comes first.
pub type Radio = on_until(Duration) | off_until(Duration)

// Deal with the events, then send the frame, and then set the radio.
pub data ChildStep { events: List<Event>, frame: Frame?, radio: Radio }

pub type Child {
  internal readonly network: Network,
  internal readonly device: Device,
  wanted: Schedule,
  backoff: Backoff,
  presence: Presence = :staying,
  now: Time = 0s,
  internal readonly contact: Contact? = none,
  internal readonly polls_sent: Size = 0,
  internal readonly call: Call? = none,
  next_call: Duration = 0s,
  news: News = News {},
  owes_acknowledgment: Bool = false,
  internal readonly events: List<Event> = [],
}
  claim if @call is some(call) { call.serial + 1 == @polls_sent }
  claim @backoff.longest == @device.longest_retry and @wanted.lease > 2 * @network.reply_wait
  claim if @contact is some(contact) and contact.agreed is some(agreed) {
    not contact.is_lost and contact.lasts_until == agreed.until
  }

  // Until it has left, its next call is never further off than one pause or half a lease.
  claim @next_call <= @now + max(@device.longest_retry, @wanted.lease / 2)

  // One that's leaving rests only between retries, and one that has left is held to nothing.
  claim if @presence is :leaving and @backoff.last_limit is none { @next_call <= @now }
  claim if @presence is :gone and @contact is some(contact) {
    contact.is_lost and contact.agreed is none and contact.promises == Promises()
  }
  claim if @presence is :gone { @call is none }
  claim not @events.has(:left) and (@polls_sent > 0 or @contact is none)
  claim if @owes_acknowledgment { @call is none and @backoff.last_limit is none }

// A child is leaving from when it's told to, and gone from the step that reports `left`.
type Presence = staying | leaving | gone

// All that a child knows of one run of its parent.
internal data Contact {
  boot: Boot,
  sync: Sync,
  lasts_until: Time,        // Contact is lost when the parent's clock has surely reached this.
  agreed: Promise? = none,  // The last promise that the parent confirmed, until contact is lost.
  promises: Promises = Promises(),
  received: MessageId? = none,
  // This is kept, and not worked out each time, since a slow beacon can set the time back a little.
  is_lost: Bool = false,
}

// The last poll, while it's waiting for its reply.
internal data Call {
  serial: Size,
  promise: Promise?,
  is_cut_short: Bool,  // The promise is for less than a whole lease.
  until: Duration,
  sync: ProofOnly<Sync?>,  // The child's idea of the time when the poll left.
}

// The reasons to call that have come up since the last call left.
data News {
  named_at: Time? = none,  // When the newest beacon to name the child left, on the parent's clock.
  has_new_plan: Bool = false,  // It was given a schedule, or told to leave.
}

// The child starts to look for its parent at its first step.
pub fn Child.new(network: Network, device: Device, schedule: Schedule) -> Child fails Refusal {
  claim if succeeds { result.is_within_horizons() }
  claim if succeeds {
    result.network == network and result.device == device and result.wanted == schedule
  }

  claim if succeeds { result.presence is :staying and result.polls_sent == 0 }

  network.check(schedule)
  Child { network, device, wanted: schedule, backoff: Backoff(device.id, device.longest_retry) }
}

// Whether the child holds itself to listening at `parent_time`.
internal spec fn Child.has_promised(self, parent_time: Time) -> Bool {
  @contact is some(contact) and contact.promises.cover(parent_time)
}

// Whether the parent's clock could read `parent_time` when the child's reads `local`.
internal spec fn Child.could_read(self, local: Time, parent_time: Time) -> Bool {
  @contact is some(contact) and contact.sync.could_read(local, parent_time)
}

// Whether each promise that the child holds, or may have confirmed, ends within its horizon.
internal spec fn Child.is_within_horizons(self) -> Bool {
  contact = @contact else return true
  contact.sync.tolerance == @tolerance()
    and contact.promises.fit(contact.sync, @network.reply_wait)
    and (if contact.agreed is some(agreed) {
      contact.lasts_until == agreed.until and contact.promises.include(agreed)
    } else {
      true
    })
    and (if @call is some(call) and call.promise is some(promise) {
      call.sync is some(sync)
        and sync.tolerance == @tolerance()
        and fits(promise, sync, @network.reply_wait)
    } else {
      true
    })
}

spec fn Child.may_listen_until(self, end: Duration) -> Bool {
  @contact is some(contact)
    and contact.promises.next_wake(contact.sync, @now) is some(wake)
    and wake.start <= @now
    and end <= wake.end
    and contact.promises.justify(wake, contact.sync, @now, @network.reply_wait)
}

// Whether `wait` is just long enough for the parent's clock to count `length`.
spec fn Child.is_wait_for(self, wait: Duration, length: Time) -> Bool {
  Network { parent_ppm, transit, .. } = @network
  tolerance = Tolerance { parent_ppm, child_ppm: @device.ppm, jitter: @device.jitter, transit }
  tolerance.has_outlasted(wait, length) and not tolerance.has_outlasted(wait - 1us, length)
}

// The schedule that the parent last confirmed, or none if the child isn't attached.
pub fn Child.schedule(self) -> Schedule? { @contact?.agreed?.schedule }

// Asks for another schedule. Until the parent confirms it, the child wakes for both. Any schedule,
// even the old one, cancels a leaving or brings back a child that has left. Call `step` next.
pub fn Child.reschedule(edit self, schedule: Schedule) fails Refusal {
  claim fails == (schedule.width <= @network.transit or schedule.lease <= 2 * @network.reply_wait)
  claim if succeeds and (schedule != old @wanted or old @presence is not :staying) {
    @wanted == schedule
      and @presence is :staying
      and @next_call == @now
      and @news == News { ..old @news, has_new_plan: true }
  } else {
    identical(self, old self)
  }

  claim identical(@contact, old @contact) and @call == old @call and @events == old @events
  claim @backoff.last_limit == old @backoff.last_limit
    and @owes_acknowledgment == old @owes_acknowledgment
  claim if (old self).is_within_horizons() { @is_within_horizons() }

  @network.check(schedule)
  if schedule == @wanted and @presence is :staying { return }
  @wanted = schedule
  @presence = :staying
  @next_call = @now
  @news.has_new_plan = true
}

// Does what's due.
pub fn Child.step(edit self, now: Time) -> ChildStep fails Refusal {
  claim fails == (now < old @now)
  claim if fails { identical(self, old self) }

  // It leaves at the first step at which it's free to, and asks for a step by then.
  claim if succeeds {
    @presence == if (old self).is_free_to_go(now) { :gone } else { old @presence }
  }

  claim if succeeds {
    (:on_until(due) | :off_until(due)) = result.radio
    every time: Time {
      if now <= time < due { not @is_free_to_go(time) }
    }
  }

  // Until then, all that it sends is a goodbye, and after that it uses no radio.
  claim if succeeds and result.frame is some(:poll(poll)) {
    poll.is_goodbye == (@presence is :leaving) and (poll.listens_for > 0s or not poll.is_goodbye)
  }

  claim if succeeds and @presence is :gone {
    result.frame is none and result.radio == :off_until(end_of_time)
  }

  // The child keeps each promise that it sends, and drops none that could still be running.
  claim if succeeds and result.frame is some(:poll(poll)) and poll.promise is some(promise) {
    every time: Time {
      if promise.covers(time) { @has_promised(time) }
    }
  }

  claim every local: Time {
    every parent: Time {
      if local >= now and @could_read(local, parent) and (old self).has_promised(parent) {
        @has_promised(parent)
      }
    }
  }

  claim every parent: Time {
    every later: Time {
      if @could_read(now, parent) and later >= parent and (old self).has_promised(later) {
        @has_promised(later)
      }
    }
  }

  // It holds itself to nothing that it hasn't sent.
  claim every time: Time {
    if @has_promised(time) and not (old self).has_promised(time) {
      succeeds
        and result.frame is some(:poll(poll))
        and poll.promise is some(promise)
        and promise.covers(time)
    }
  }

  // A call promises only what it may, and an acknowledgment repeats what's agreed.
  claim @wanted == old @wanted
  claim if succeeds and result.frame is some(:poll(poll)) {
    if poll.listens_for == 0s {
      poll.promise == @contact?.agreed
    } else {
      (poll.promise.map(promise => @may_promise(promise, now)) else true)
        or (now < @next_call and poll.promise == @contact?.agreed)
    }
  }

  // A call for missed windows promises no less than is agreed.
  claim if succeeds and result.frame is some(:poll(poll)) and now < @next_call {
    (poll.promise?.until else 0s) >= (@contact?.agreed?.until else 0s)
  }

  // Whatever the clocks really read, it sleeps through no moment that it has promised.
  claim if succeeds and result.radio is :off_until(wake) {
    @call is none and every local: Time {
      every parent: Time {
        if now <= local < wake and @could_read(local, parent) { not @has_promised(parent) }
      }
    }
  }

  // It listens only for a reply, or in a wake that's within the limit on drift.
  claim if (old self).is_within_horizons() { @is_within_horizons() }
  claim if succeeds and result.radio is :on_until(end) and @call is none and @is_within_horizons() {
    @may_listen_until(end)
  }

  // Each poll has a new serial, and acknowledges only what the child has received.
  claim if succeeds and result.frame is some(frame) {
    frame is :poll(poll)
      and poll.child == @device.id
      and poll.serial == old @polls_sent
      and @polls_sent == poll.serial + 1
      and poll.boot == @contact?.boot
      and poll.received == @contact?.received
  } else {
    @polls_sent == old @polls_sent
  }

  claim if succeeds and old @owes_acknowledgment and old @call is none and @presence is not :gone {
    result.frame is not none
  }

  // It waits for a reply for as long as its poll said, with its radio on, and no longer.
  claim if succeeds and result.frame is some(:poll(poll)) and poll.listens_for > 0s {
    poll.listens_for == @network.reply_wait
      and @call is some(call)
      and @is_wait_for(call.until - now, poll.listens_for)
  }

  claim if succeeds and old @call is some(call) and now < call.until {
    @call == call and result.frame is none
  }

  claim if succeeds and @call is some(call) {
    now < call.until and result.radio == :on_until(call.until)
  }

  claim if succeeds and result.frame is some(:poll(poll)) and poll.listens_for == 0s {
    @call is none
  }

  // It pauses after a poll with no reply, but for a reply wait at most if it has news. It calls
  // when that's due and no sooner, and keeps its news until then.
  claim if @presence != old @presence {
    @backoff.last_limit is none
  } else if succeeds and old @call is some(call) and call.until <= now {
    pause = @next_call - now
    is_whole = @backoff.has_paused(pause, @network.reply_wait, old @backoff)
    @call is none
      and if @news == News {} {
        is_whole
      } else {
        pause == @network.reply_wait or (is_whole and pause < @network.reply_wait)
      }
  } else {
    @next_call == old @next_call and @backoff.last_limit == old @backoff.last_limit
  }

  claim if succeeds {
    is_calling = result.frame is some(:poll(poll)) and poll.listens_for > 0s
    is_calling == (@presence is not :gone and old @call is none and @time_to_call() <= now)
      and @news == if is_calling { News {} } else { old @news }
  }

  // Only missed windows bring a call forward, to within half a period of when its patience ends.
  claim if succeeds and old @call is none and @presence is not :gone {
    if result.frame is some(:poll(poll)) and poll.listens_for > 0s {
      old @next_call <= now or @may_call_by(now)
    } else {
      now < old @next_call and not @must_call_by(now)
    }
  }

  claim if succeeds and @call is none and @presence is not :gone {
    (:on_until(due) | :off_until(due)) = result.radio
    now < due <= @next_call and not @must_call_by(due - 1us)
  }

  // Once contact is lost, it promises no more. Nothing is lost or promised while it's leaving.
  claim if @presence is :leaving { identical(@contact, old @contact) }
  claim if succeeds and @presence is :staying and old @contact is some(before) {
    is_lost = before.is_lost or before.sync.parent_at_least(now) >= before.lasts_until
    @contact?.is_lost == is_lost
      and (is_lost or @contact?.agreed == before.agreed)
      and not (is_lost and result.frame is some(:poll(poll)) and poll.promise is not none)
  }

  // A reply can be matched only with the last poll.
  claim if succeeds and @call is some(call) {
    if result.frame is some(frame) {
      frame is :poll(poll)
        and call.serial == poll.serial
        and call.promise == poll.promise
        and call.sync == @contact?.sync
    } else {
      call == old @call
    }
  }

  // Each event is handed over once, except that `left` takes the place of `lost`.
  claim if succeeds and @presence is :staying {
    @events == [] and (result.events == old @events or result.events == old @events + [:lost])
  }

  claim if succeeds and @presence is not :staying {
    others = (old @events).filter(event => event is not :lost)
    result.events == (if @presence == old @presence { others } else { others + [:left] })
      and @events == if @presence is :leaving and (old @events).has(:lost) { [:lost] } else { [] }
  }

  claim if succeeds { result.events.has(:left) == (@presence != old @presence) }

  // What the child has heard stays as it was.
  claim @contact?.boot == old @contact?.boot and @contact?.sync == old @contact?.sync
  claim @contact?.received == old @contact?.received

  @advance(now)
  if @presence is :staying { @end_old_promises() }
  if @call is some(call) and call.until <= now { @give_up_call() }
  if @time_to_go() is some(time) and time <= now {
    @go()
    return ChildStep { events: @take_events() + [:left], frame: none, radio: @radio() }
  }

  frame = @poll().map(poll => Frame.poll(poll))
  ChildStep { events: @take_events(), frame, radio: @radio() }
}

// No reply has come, so the child pauses. With news to follow up, that's for a reply wait at most.
fn Child.give_up_call(edit self) {
  proved require @call is not none

  @call = none
  pause = @backoff.next_pause(@network.reply_wait)
  @next_call = @now + if @news == News {} { pause } else { min(pause, @network.reply_wait) }
}

fn Child.advance(edit self, now: Time) fails Refusal {
  if now < @now { fail :time_went_back }
  @now = now
}

fn Child.tolerance(self) -> Tolerance {
  Network { parent_ppm, transit, .. } = @network
  Tolerance { parent_ppm, child_ppm: @device.ppm, jitter: @device.jitter, transit }
}

// The poll that's due, if there is one. The last message of a burst is acknowledged by a poll that
// wants no reply, so that the child can sleep at once.
fn Child.poll(edit self) -> Poll? {
  claim if (old self).is_within_horizons() { @is_within_horizons() }

  if @presence is :gone { return none }
  is_calling = @time_to_call() <= @now
  if @call is not none or not (is_calling or @owes_acknowledgment) { return none }

  serial = @polls_sent
  is_goodbye = @presence is :leaving
  promise = if is_goodbye { none } else if is_calling { @renewal() } else { @contact?.agreed }
  listens_for = if is_calling { @network.reply_wait } else { 0s }
  if is_calling {
    is_cut_short = promise is some(made) and @is_cut_short(made)
    until = @now + @tolerance().outlast(listens_for)
    @call = Call { serial, promise, is_cut_short, until, sync: proof_only(@contact?.sync) }
    @news = News {}
  }

  if edit @contact is some(contact) and promise is some(made) { contact.promises.add(made) }
  @polls_sent += 1
  @owes_acknowledgment = false
  boot = @contact?.boot
  received = @contact?.received
  Poll { child: @device.id, serial, listens_for, boot, received, promise, is_goodbye }
}

fn Child.radio(self) -> Radio {
  claim if result is :on_until(end) and @call is none and @is_within_horizons() {
    @may_listen_until(end)
  }

  if @presence is :gone { return :off_until(end_of_time) }
  if @call is some(call) { return :on_until(call.until) }
  contact = @contact else return :off_until(@next_call)
  proof wakes.wakes_keep_the_limit(contact.promises, contact.sync, @now, @network.reply_wait)
  var due = @time_to_call()
  if @presence is :leaving {
    due = min(due, @time_to_go() else due)
  } else if contact.agreed is not none {
    due = min(due, contact.sync.latest(contact.lasts_until))
  }

  wake = contact.promises.next_wake(contact.sync, @now) else return :off_until(due)
  if wake.start <= @now { :on_until(min(wake.end, due)) } else { :off_until(min(wake.start, due)) }
}
