// What a child promises in each call, when it calls to promise more, and how it loses contact if
// that isn't confirmed in time.

part of children

// Whether a promise is of the wanted schedule or the agreed one, and ends within a lease of the
// latest that the parent's clock could read.
spec fn Child.may_promise(self, promise: Promise, now: Time) -> Bool {
  (promise.schedule == @wanted or promise.schedule == @schedule())
    and @contact is some(contact)
    and promise.until <= contact.sync.parent_at_most(now) + promise.schedule.lease
}

// The last moment at which the agreed promise surely has a reply wait left to run.
spec fn Child.last_time_to_renew(self) -> Duration? {
  contact = try @contact
  contact.sync.earliest(try Time.of((try contact.agreed).until - @network.reply_wait))
}

// A promise of the wanted schedule, or else of the agreed one, which keeps the child attached until
// the reply gives it the time. A child that has lost contact makes none, and just asks for the
// time.
fn Child.renewal(self) -> Promise? {
  contact = try @contact
  if contact.is_lost { return none }
  promise = @promise_of(@wanted, contact.sync) else @promise_of(try @schedule(), contact.sync)

  // On a very poor clock, a promise from a fresher time can end sooner than the agreed one. A call
  // that missed windows have brought forward mustn't cost the child that time.
  is_shorter = (promise?.until else 0s) < (contact.agreed?.until else 0s)
  if @now < @next_call and is_shorter { contact.agreed } else { promise }
}

// A promise for a whole lease, or up to the horizon if that's sooner. It's none if the sync is so
// old that too little would be left.
fn Child.promise_of(self, schedule: Schedule, sync: Sync) -> Promise? {
  parent_now = sync.parent_at_most(@now)
  reach = horizon(schedule.period, sync.tolerance, @network.reply_wait)
  whole = Promise { schedule, until: lease_end(schedule, parent_now) }
  until = sync.sent + reach
  if whole.until <= until { return whole }

  // A new schedule replaces what the parent holds, so it has to leave time to be renewed. The
  // agreed one only has to arrive before it runs out. On a very slow clock, half of the horizon
  // could be all of it on the parent's. Jitter is left out, or no sync might ever be recent enough.
  age = @now - sync.heard
  is_recent = age <= reach / 2 and sync.tolerance.stretch(age) <= reach * 2 / 3
  is_running = schedule == @schedule() and parent_now + @network.transit < until
  if is_recent or is_running { Promise { schedule, until } } else { none }
}

// Whether a promise that's made now is for less than a whole lease.
fn Child.is_cut_short(self, promise: Promise) -> Bool {
  contact = @contact else return false
  promise.until < lease_end(promise.schedule, contact.sync.parent_at_most(@now))
}

fn lease_end(schedule: Schedule, start: Duration) -> Time {
  min(start + schedule.lease, end_of_time)
}

// Half of the promise that has just been confirmed. Jitter could seem to leave nothing of one that
// was cut short, so the child rests for a reply wait at least, unless that would make it late.
fn Child.time_to_renewal(self, call: Call, contact: Contact) -> Duration {
  remaining = min(contact.sync.earliest(contact.lasts_until) - @now, @wanted.lease)

  // On a very slow clock, half of a lease could be most of it on the parent's, or more than all.
  half = if call.is_cut_short { remaining / 2 } else { min(@wanted.lease / 2, remaining * 3 / 4) }
  rest = max(half, @network.reply_wait)

  // Much of a short lease has gone by the time it's confirmed, and the renewal needs a reply too.
  spare = contact.sync.earliest(max(contact.lasts_until - @network.reply_wait, 0s)) - @now
  if spare > 0s { min(rest, spare) } else { rest }
}

// Drops the promises that have surely run out. Contact is lost with the last one to be confirmed.
fn Child.end_old_promises(edit self) {
  edit contact = @contact else return
  contact.promises.drop_ended(contact.sync.parent_at_least(@now))
  if contact.sync.latest(contact.lasts_until) <= @now {
    contact.is_lost = true
    if contact.agreed.take() is not none { @events.push(:lost) }
  }
}
