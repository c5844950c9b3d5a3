// What a child does with each frame that it hears.

part of children

// Takes a frame from the radio, whoever it was for. Call `step` next.
pub fn Child.receive(edit self, now: Time, frame: Frame) fails Refusal {
  // The frame, if the child takes it as the reply to its call.
  spec own_reply = if succeeds { (old self).own_reply_in(frame) } else { none }

  claim fails == (now < old @now)
  claim if fails { identical(self, old self) }

  // No frame, not even a proposal, chooses its schedule for it, or whether it leaves.
  claim @wanted == old @wanted and @presence == old @presence

  // One that has left ignores them all.
  claim if succeeds and @presence is :gone { identical(self, Child { ..old self, now }) }

  // The old schedule is honored until the reply to the last poll. That leaves the poll's promise,
  // unless the parent has restarted.
  claim every time: Time {
    if own_reply is some(reply) {
      @has_promised(time)
        == (old @contact?.boot == reply.boot
          and old @call?.promise is some(promise)
          and promise.covers(time))
    } else {
      @has_promised(time) == (old self).has_promised(time)
    }
  }

  // That promise is the one that contact lasts by.
  claim if own_reply is some(reply) {
    @contact?.agreed == if old @contact?.boot == reply.boot { old @call?.promise } else { none }
  } else {
    @contact?.agreed == old @contact?.agreed
  }

  // Its idea of the time comes from a frame of that same run, with the tolerances that it was
  // given.
  claim if @contact is some(contact) {
    Sync { sent, heard, tolerance } = contact.sync
    is_unchanged = old @contact?.sync == contact.sync and old @contact?.boot == contact.boot
    is_unchanged
      or (stamp_of(frame) == (contact.boot, sent)
        and heard == now
        and tolerance.parent_ppm == @network.parent_ppm
        and tolerance.child_ppm == @device.ppm
        and tolerance.transit == @network.transit
        and tolerance.jitter == @device.jitter)
  }

  // In one run of a parent, each message that's handed over has a higher id than the last.
  claim @events.starts_with(old @events)
  claim @events[(old @events).size..].count(event => event is :mail(_, _) | :proposed(_)) <= 1
  claim every event in @events[(old @events).size..] {
    if event is :mail(id, _) {
      @contact?.received == id and (old self).is_new(@contact?.boot, id)
    }
  }

  claim every event in @events[(old @events).size..] {
    if event is :proposed(_) {
      @contact?.received is some(id) and (old self).is_new(@contact?.boot, id)
    }
  }

  claim if old @contact?.boot == @contact?.boot and old @contact?.received is some(last) {
    @contact?.received is some(id) and id >= last
  }

  claim @contact?.boot == old @contact?.boot
    or (frame is :reply(reply) and @contact?.boot == reply.boot)

  // It hands over all new mail that's in its reply, and counts nothing else as received.
  claim if own_reply is some(reply) {
    @contact?.boot == reply.boot
      and if reply.mail is some(mail) and (old self).is_new(reply.boot, mail.id) {
        @contact?.received == mail.id
          and @events.size > (old @events).size
          and delivers(@events[@events.size - 1], mail)
      } else {
        @contact?.received
          == if old @contact?.boot == reply.boot { old @contact?.received } else { none }
      }
  } else {
    @contact?.received == old @contact?.received and @events == old @events
  }

  // All new mail is owed an acknowledgment.
  claim if own_reply is some(reply) {
    @owes_acknowledgment == (reply.mail is some(mail) and (old self).is_new(reply.boot, mail.id))
  } else {
    @owes_acknowledgment == old @owes_acknowledgment
  }

  // Only its own reply ends a wait, or a loss of contact. Then it rests unless it has more to ask.
  claim if own_reply is some(reply) {
    is_named_since = reply.sent < (@news.named_at else 0s)
    has_request = @schedule() != @wanted or @presence is :leaving
    @call is none
      and @backoff.last_limit is none
      and @backoff.rewound_at is none
      and if has_request or (@owes_acknowledgment and reply.more) or is_named_since {
        @next_call == now
      } else {
        0s < @next_call - now <= @wanted.lease / 2
          and (@next_call - now >= @network.reply_wait or @next_call == @last_time_to_renew())
      }
  } else {
    @call == old @call
      and @contact?.is_lost == old @contact?.is_lost
      and @next_call
        == if succeeds and (old self).is_called_by(frame) { now } else { old @next_call }
  }

  // Its own beacon shortens its pauses, and no frame but that or its reply does.
  claim if succeeds and (old self).is_own_beacon(frame) {
    period = (@schedule() else @wanted).period
    @backoff.has_shortened(now, @network.reply_wait, period, old @backoff)
  } else {
    identical(@backoff, old @backoff) or own_reply is not none
  }

  // If there's still time, it renews a whole reply wait before the promise could run out.
  claim if own_reply is not none {
    if @last_time_to_renew() is some(last) and now < last { @next_call <= last }
  }

  // It remembers the newest beacon that has named it, even while it waits for a reply.
  claim if succeeds and frame is :beacon(beacon) and @is_named_by(beacon) {
    @news == News { ..old @news, named_at: max(beacon.sent, old @news.named_at else 0s) }
  } else {
    @news == old @news
  }

  claim if (old self).is_within_horizons() and not (old self).is_backdated(frame) {
    @is_within_horizons()
  }

  @advance(now)
  if @presence is :gone { return }
  match frame {
    :beacon(beacon) => @hear_beacon(beacon)
    :reply(reply) => @hear_reply(reply)
    :poll(_) => {}
  }
}

fn Child.hear_beacon(edit self, beacon: Beacon) {
  sync = @sync_with(beacon.sent)
  edit contact = @contact else return
  if contact.boot != beacon.boot { return }

  // A beacon that was overtaken has an older time, which could leave a promise past its horizon.
  if sync.sent >= contact.sync.sent or contact.promises.fit(sync, @network.reply_wait) {
    contact.sync = sync
  }

  is_named = beacon.pending.has(@device.id)
  if is_named { @news.named_at = max(beacon.sent, @news.named_at else 0s) }

  // A beacon shows that the parent is in range, so it's also a good time to retry a renewal.
  is_own = is_named or contact.promises.has_window_at(beacon.sent)
  is_overdue = @backoff.is_retrying() and (is_own or contact.agreed is not none)
  if is_named or is_overdue { @next_call = @now }

  // That try may fail too, in a crowd or for a save. Its neighbors' beacons don't count here, since
  // it could overhear one in every wait.
  if is_own {
    @backoff.shorten(@now, @network.reply_wait, (@schedule() else @wanted).period)
  }
}

fn Child.hear_reply(edit self, reply: Reply) {
  call = @call else return
  if reply.child != @device.id or reply.serial != call.serial { return }

  // This comes first, since a child can't owe an acknowledgment while it's in a call.
  @end_call()
  has_new_mail = @has_new_mail_in(reply)
  @owes_acknowledgment = has_new_mail
  contact = @contact_after(call, reply, has_new_mail)
  confirmed = contact.agreed?.schedule

  // A change goes before mail, so that the app hears of a restart before the new run's message.
  if change_between(@schedule(), confirmed) is some(change) { @events.push(change) }
  if has_new_mail and reply.mail is some(mail) { @events.push(handing_over(mail)) }

  has_more = (has_new_mail and reply.more) or @news.has_overtaken(reply)
  may_rest = @presence is :staying and confirmed == @wanted and not has_more
  if may_rest { @next_call = @now + @time_to_renewal(call, contact) }

  // This comes last, since a restart, a change and new mail are all found from the old contact.
  @contact = contact
}

// The call has been answered. The next is due at once, unless the child is then found free to rest.
fn Child.end_call(edit self) {
  @call = none
  @next_call = @now
  @backoff.reset()
}

// A run of the parent sends mail in the order of its ids, so a lower one was handed over before.
fn Child.has_new_mail_in(self, reply: Reply) -> Bool {
  mail = reply.mail else return false
  last = @contact?.received else return true
  @contact?.boot != reply.boot or mail.id > last
}

// The parent has heard `call`, so it holds that promise and no other. If it has restarted, it took
// no promise from the poll, and what the child had from its earlier run no longer counts.
fn Child.contact_after(self, call: Call, reply: Reply, has_new_mail: Bool) -> Contact {
  has_restarted = @contact?.boot != reply.boot
  agreed = if has_restarted { none } else { call.promise }
  received_before = if has_restarted { none } else { @contact?.received }
  var promises = Promises()
  if agreed is some(promise) { promises.add(promise) }
  Contact {
    boot: reply.boot,
    sync: @sync_with(reply.sent),
    lasts_until: agreed?.until else lease_end(@wanted, reply.sent),
    agreed,
    promises,
    received: if has_new_mail { reply.mail?.id } else { received_before },
  }
}

// What to report when the confirmed schedule goes from `before` to `after`.
fn change_between(before: Schedule?, after: Schedule?) -> Event? {
  match (before, after) {
    (none, some(new)) => :attached(new)
    (some(held), some(new)) if held != new => :rescheduled(new)
    (some(_), none) => :lost
    else => none
  }
}

fn handing_over(mail: Mail) -> Event {
  match mail.body {
    :payload(bytes) => :mail(mail.id, bytes)
    :proposal(schedule) => :proposed(schedule)
  }
}

// Whether a beacon has told of mail that the parent may not have had when it sent `reply`.
fn News.has_overtaken(self, reply: Reply) -> Bool { @named_at is some(sent) and sent > reply.sent }

fn Child.sync_with(self, sent: Time) -> Sync { Sync { sent, heard: @now, tolerance: @tolerance() } }

internal spec fn Child.is_answered_by(self, reply: Reply) -> Bool {
  reply.child == @device.id and @call?.serial == reply.serial
}

spec fn Child.own_reply_in(self, frame: Frame) -> Reply? {
  if frame is :reply(reply) and @is_answered_by(reply) { reply } else { none }
}

// Whether a frame answers the last poll, but with an earlier time than the child had heard before
// it polled. No parent sends one, since its clock never goes back.
spec fn Child.is_backdated(self, frame: Frame) -> Bool {
  @own_reply_in(frame) is some(reply)
    and @contact?.boot == reply.boot
    and @call is some(call)
    and call.sync is some(sync)
    and reply.sent < sync.sent
}

// The run of the parent that sent a frame, and the time at which it did.
spec fn stamp_of(frame: Frame) -> (Boot, Time)? {
  match frame {
    :beacon(beacon) => (beacon.boot, beacon.sent)
    :reply(reply) => (reply.boot, reply.sent)
    :poll(_) => none
  }
}

// Whether a message is later than any that's been handed over from that run of the parent.
spec fn Child.is_new(self, boot: Boot?, id: MessageId) -> Bool {
  @contact?.boot != boot or id > (@contact?.received else -1)
}

// Whether an event is the handing over of `mail`.
spec fn delivers(event: Event, mail: Mail) -> Bool {
  match mail.body {
    :payload(bytes) => event is :mail(id, handed) and id == mail.id and handed == bytes
    :proposal(schedule) => event == :proposed(schedule)
  }
}

spec fn Child.is_named_by(self, beacon: Beacon) -> Bool {
  @presence is not :gone and @contact?.boot == beacon.boot and beacon.pending.has(@device.id)
}

// Whether a frame is a beacon that names the child, or left in a window that it has promised.
spec fn Child.is_own_beacon(self, frame: Frame) -> Bool {
  frame is :beacon(beacon)
    and @contact?.boot == beacon.boot
    and (@is_named_by(beacon) or @has_promised(beacon.sent))
}

// Whether a frame is a beacon that's a reason to poll at once.
spec fn Child.is_called_by(self, frame: Frame) -> Bool {
  frame is :beacon(beacon)
    and @presence is not :gone
    and @contact?.boot == beacon.boot
    and (beacon.pending.has(@device.id)
      or (@backoff.last_limit is not none and (@schedule() is not none or @is_own_beacon(frame))))
}
