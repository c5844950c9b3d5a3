// The device that's always listening, and holds mail for its children.

import ./agendas { Agenda }
import ./clocks { Time, end_of_time }
import ./frames { Beacon, Body, Boot, ChildId, Frame, MessageId, Poll, Reply }
import ./lines { Line }
import ./links { Link }
import ./mailrooms { Mailroom, Message, Occasion, Outcome, Topic, Waiting }
import ./networks { Network, Refusal }
import ./saves { Save }
import ./schedules { Promise, Schedule }

pub type Parent {
  internal readonly network: Network,
  internal readonly boot: Boot,
  now: Time = 0s,
  internal readonly mailroom: Mailroom = Mailroom(),
  internal readonly links: Map<ChildId, Link> = Map(),
  callers: Deque<ChildId> = Deque(),  // Those whose polls are still to be answered.
  waits_end: Duration = 0s,           // No child waits for a reply from this time on.
  last_beacon: LastBeacon? = none,    // It's none unless the last step sent a beacon.
  agenda: Agenda = Agenda(),          // When each attached child next needs a beacon, or is lost.
  line: Line = Line(),                // Those for which that time has come.
  changes: List<Change> = [],
  internal readonly has_new_mail: Bool = false,  // A message was accepted since the last step.
  // The last step's reply had a message that this run hadn't sent before. That's a reason to save,
  // and for a `Saver` to hold the reply back.
  internal readonly was_first_sending: Bool = false,
}
  // No child that's waiting for a reply is forgotten.
  claim every child, link in @links {
    if link.awaits_reply(@now) {
      any caller in @callers { caller == child }
    }
  }
  // Nor is any window that's still to have its beacon.
  claim every child, link in @links {
    @line.has(child) or link.can_wait(@agenda.time_of(child), @now, @network.transit)
  }
  claim every _, link in @links { link.awaits_reply_until <= max(@waits_end, 0s) }

data LastBeacon {
  sent: Time,
  // Who was waiting for a reply then, among those whose links have had a newer poll since.
  was_waiting: Map<ChildId, Bool> = Map(),
}

// A child is attached for as long as the parent holds a promise from it.
pub type Change =
  | attached(ChildId, Schedule)
  | rescheduled(ChildId, Schedule)
  | lost(ChildId)
  | left(ChildId)

// A frame to send at once, and the children that it's for. All of them are listening.
pub data Transmission { to: List<ChildId>, frame: Frame }

// Whether `to` has every child that the frame names.
spec fn Transmission.is_addressed(self) -> Bool {
  match @frame {
    :beacon(beacon) => every child in beacon.pending { @to.has(child) }
    :reply(reply) => @to == [reply.child]
    :poll(_) => false
  }
}

pub data ParentStep {
  transmission: Transmission?,
  outcomes: List<Outcome>,
  changes: List<Change>,
  // When to step again, if no other call comes first. It's now if there's more to send.
  due: Time?,
  // If so, store `save()` together with these outcomes. Do that before the frame is sent if this is
  // a `Parent`'s step, and after it if it's a `Saver`'s.
  should_save: Bool,
}

// `boot` has to differ each time that the parent starts, so count its starts or draw it at random.
pub fn Parent.new(network: Network, boot: Boot) -> Parent {
  claim result.links.is_empty() and result.last_beacon is none and not result.has_new_mail

  Parent { network, boot }
}

// Why a parent wasn't restored from a save.
pub type Unrestorable = damaged | same_boot | refused(MessageId, Refusal)

Unrestorable is Shown {
  fn text(self) -> Text {
    match self {
      :damaged => "the save has been cut short, added to or damaged"
      :same_boot => "the boot is that of the run that made the save"
      :refused(id, refusal) => "the network refuses saved message {id}: {refusal}"
    }
  }
}

// Starts a parent with the mail in a save, and no children. Its clock reads `now`, and `age` has
// passed since the last call before the save was taken. `boot` has to differ from every earlier
// run's, and not just from that of the save. Call `step` next.
pub fn Parent.restore(save: [u8], network: Network, boot: Boot, now: Time, age: Time) -> Parent
    fails Unrestorable {
  claim succeeds == (saves.decode(save) is some(saved) and can_restore(saved, network, boot))
  claim if succeeds {
    result.network == network and result.boot == boot and result.now == now
  }

  claim if succeeds {
    result.links.is_empty() and result.last_beacon is none and not result.has_new_mail
  }

  claim if succeeds and saves.decode(save) is some(saved) {
    result.mailroom.resumes(saved.backlog, saved.next_id, saved.now + age, now)
  }

  saved = saves.decode(save) else fail :damaged
  mailroom = Mailroom.resume(saved.backlog, saved.next_id, saved.now + age, now) else fail :damaged
  if boot == saved.boot { fail :same_boot }
  for id, waiting in saved.backlog.waiting {
    network.check_body(waiting.message.body) catch refusal { fail :refused(id, refusal) }
  }

  Parent { network, boot, now, mailroom }
}

spec fn can_restore(save: Save, network: Network, boot: Boot) -> Bool {
  save.backlog.is_consistent(save.next_id)
    and boot != save.boot
    and every _, waiting in save.backlog.waiting { network.can_carry(waiting.message.body) }
}

// The bytes to store for `restore`. They hold the waiting mail, the outcomes that no step has
// returned, and the next id.
pub fn Parent.save(self) -> List<u8> {
  claim saves.decode(result)
    == Save { boot: @boot, now: @now, next_id: @mailroom.next_id, backlog: @mailroom.backlog() }

  saves.encode(Save {
    boot: @boot,
    now: @now,
    next_id: @mailroom.next_id,
    backlog: @mailroom.backlog(),
  })
}

// Whether the parent has a child's word that it's listening at `time`.
internal spec fn Parent.has_word(self, child: ChildId, time: Time) -> Bool {
  @links.get(child) is some(link) and (link.is_in_window(time) or link.awaits_reply(time))
}

// Whether a child's word covers the whole flight of a frame that leaves at `now`.
spec fn Parent.can_reach(self, child: ChildId, now: Time) -> Bool {
  every time: Time {
    if now <= time <= now + @network.transit { @has_word(child, time) }
  }
}

// Whether a poll is to be taken. One that isn't was doubled or overtaken, or is from a child that
// restarted while a reply may have been on its way.
spec fn Parent.is_fresh(self, now: Time, poll: Poll) -> Bool {
  link = @links.get(poll.child) else return true
  heard = link.heard else return true
  has_landed = link.replied.map(sent => now - sent > 2 * @network.transit) else true
  poll.serial > link.serial or (now - heard > @network.transit and has_landed)
}

// Whether all that the parent holds of a child's word is what it said in a poll that came at `now`.
spec fn Parent.has_taken(self, now: Time, poll: Poll) -> Bool {
  @links.get(poll.child) is some(link)
    and link.serial == poll.serial
    and link.heard == now
    and link.has_left == poll.is_goodbye
    and link.promise == (if poll.boot == @boot { poll.promise } else { none })
    and every time: Time {
      link.awaits_reply(time) == (time < now - @network.transit + poll.listens_for)
    }
}

// Whether a reply that leaves at `now` is sure to find a child waiting.
spec fn Parent.owes_reply(self, child: ChildId, now: Time) -> Bool {
  @links.get(child) is some(link)
    and Time.of(now + @network.transit) is some(arrival)
    and link.awaits_reply(arrival)
}

spec fn Parent.owes_beacon(self, child: ChildId, now: Time) -> Bool {
  @links.get(child) is some(link) and link.is_owed_beacon(now, @network.transit)
}

// Whether a child that waited through the last beacon can still be answered.
spec fn Parent.owes_reply_first(self, now: Time) -> Bool {
  any child, _ in @links { @has_passed_over(child) and @owes_reply(child, now) }
}

// Whether, of the windows that had had no beacon `before`, only those that are open now for the
// children in `to` count as having had one.
internal spec fn Parent.has_served(self, to: [ChildId], before: Parent) -> Bool {
  every child, link in @links {
    if to.has(child) {
      link.is_served_at(@now)
    } else {
      link.promise is none or link.served_until == before.links.get(child)?.served_until
    }
  }
}

internal spec fn beacon_to(transmission: Transmission?) -> [ChildId] {
  if transmission is some(sent) and sent.frame is :beacon(_) { sent.to } else { [] }
}

spec fn named_in(transmission: Transmission?) -> [ChildId] {
  if transmission?.frame is some(:beacon(beacon)) { beacon.pending } else { [] }
}

// Whether just the children in `named` have had a turn since `before`, and each of them had gone as
// long without one as any child that was owed a beacon and isn't in `to`.
spec fn Parent.has_named_in_turn(self, to: [ChildId], named: [ChildId], before: Parent) -> Bool {
  @line.turns >= before.line.turns and every child: ChildId {
    last_turn = before.line.last_turn(child)
    is_left_out = before.owes_beacon(child, @now) and not to.has(child)
    (not is_left_out or every other in named { before.line.last_turn(other) <= last_turn })
      and if named.has(child) {
        @line.last_turn(child) > before.line.turns
      } else {
        @line.last_turn(child) == last_turn
      }
  }
}

// Whether a child's last reply counts as sent now if it's `frame`, and otherwise as it did
// `before`.
spec fn Parent.has_timed_replies(self, frame: Frame?, before: Parent) -> Bool {
  every child, link in @links {
    is_answered = frame is some(:reply(reply)) and reply.child == child
    link.replied == if is_answered { @now } else { before.links.get(child)?.replied }
  }
}

spec fn Parent.is_full_beacon(self, transmission: Transmission?) -> Bool {
  transmission?.frame is some(:beacon(beacon)) and beacon.pending.size == @network.max_pending()
}

// Whether a step at `due` is soon enough for every beacon, deadline and end of a promise.
spec fn Parent.can_wait(self, due: Time?) -> Bool {
  @mailroom.can_wait(due)
    and every _, link in @links { due == @now or link.can_wait(due, @now, @network.transit) }
}

// Whether a frame has this run's boot and time. A reply has to have the serial of the poll that the
// child's promise was taken from, and to be the only one that this poll gets.
spec fn Parent.has_signed(self, frame: Frame) -> Bool {
  match frame {
    :beacon(beacon) => beacon.boot == @boot and beacon.sent == @now
    :reply(reply) => reply.boot == @boot
      and reply.sent == @now
      and @links.get(reply.child) is some(link)
      and link.serial == reply.serial
      and every time: Time { not link.awaits_reply(time) }
    :poll(_) => false
  }
}

// Whether the parent has made up no promise since `before`, and dropped none that's still running.
spec fn Parent.keeps_to(self, before: Parent, now: Time) -> Bool {
  @network == before.network and @boot == before.boot and every child: ChildId {
    match (before.links.get(child), @links.get(child)) {
      (some(was), some(link)) => link.keeps_to(was, now)
      (none, none) => true
      else => false
    }
  }
}

// Whether `message` is the only one that's new since `before`, and no outcome has been taken. The
// only others to end were out of time, or were for its child and on its topic.
spec fn Parent.has_posted(
  self,
  id: MessageId,
  message: Message,
  before: Parent,
  now: Time,
) -> Bool {
  occasion: Occasion = match message.topic {
    some(topic) => :successor(message.child, topic)
    none => :nothing
  }

  id == before.mailroom.next_id
    and @has_new_mail
    and @mailroom.next_id == id + 1
    and @mailroom.held(id) == Waiting { message }
    and @mailroom.reported() == before.mailroom.reported()
    and @mailroom.follows(before.mailroom, now, occasion)
}

// The acknowledgment in a frame, if that's a fresh poll.
spec fn Parent.receipt_in(self, now: Time, frame: Frame) -> Occasion {
  :poll(poll) = frame else return :nothing
  id = poll.received else return :nothing
  boot = poll.boot else return :nothing
  if @is_fresh(now, poll) { :receipt(poll.child, boot, id) } else { :nothing }
}

// The message that a step sends, if any.
spec fn sending_in(transmission: Transmission?) -> Occasion {
  if transmission?.frame is some(:reply(reply)) and reply.mail is some(mail) {
    :sending(reply.boot, mail.id)
  } else {
    :nothing
  }
}

// Whether a transmission carries a message that this run hasn't sent yet.
spec fn Parent.is_first_sending(self, transmission: Transmission?) -> Bool {
  sending_in(transmission) is :sending(_, id) and @mailroom.held(id)?.sent_in != @boot
}

// Whether a reply's mail is a waiting message for that child, whole, marked as sent in this run,
// and sure to come in time. A goodbye fetches none.
internal spec fn Parent.may_carry(self, reply: Reply) -> Bool {
  mail = reply.mail else return true
  @mailroom.held(mail.id)?.message is some(message)
    and message.child == reply.child
    and message.body == mail.body
    and @mailroom.held(mail.id)?.sent_in == reply.boot
    and reply.sent + @network.transit < message.deadline
    and not @has_seen_off(reply.child)
}

// Whether the last poll that was taken from a child was a goodbye.
spec fn Parent.has_seen_off(self, child: ChildId) -> Bool { @links.get(child)?.has_left == true }

// Whether a transmission holds back no mail that could come in time. A beacon names each of its
// children that has some, and a reply has the oldest, and says so if there's more, unless it
// answers a goodbye.
spec fn Parent.holds_nothing_back(self, sent: Transmission) -> Bool {
  arrival = @now + @network.transit
  every child in sent.to {
    every id: MessageId {
      if @mailroom.offers(child, id, arrival) {
        match sent.frame {
          :beacon(beacon) => beacon.pending.has(child)
          :reply(reply) => @has_seen_off(child)
            or (reply.mail is some(mail) and (id == mail.id or (id > mail.id and reply.more)))
          :poll(_) => false
        }
      }
    }
  }
}

// Holds a message for a child, attached or not, until `deadline`. If it has a topic, it replaces
// the message that's waiting for that child on that topic. Call `step` next.
pub fn Parent.send(
  edit self,
  now: Time,
  child: ChildId,
  payload: [u8],
  deadline: Time,
  topic: Str? = none,
) -> MessageId fails Refusal {
  claim fails == (now < old @now or payload.size > @network.max_payload())
  claim if fails { identical(self, old self) }
  claim identical(@links, old @links) and identical(@last_beacon, old @last_beacon)
  claim if succeeds {
    named = topic.map(name => Topic.named(name))
    message = Message { child, body: :payload(payload), deadline, topic: named }
    @has_posted(result, message, old self, now)
  }

  body = Body.payload(payload)
  @accept(now, Message { child, body, deadline, topic: topic.map(name => Topic.named(name)) })
}

// Sends a child a schedule to consider, as a message that replaces any earlier proposal. Its being
// acknowledged means that it arrived. If the child takes it up, a `rescheduled` change follows.
pub fn Parent.propose(
  edit self,
  now: Time,
  child: ChildId,
  schedule: Schedule,
  deadline: Time,
) -> MessageId fails Refusal {
  claim fails
    == (now < old @now
      or schedule.width <= @network.transit
      or schedule.lease <= 2 * @network.reply_wait)
  claim if fails { identical(self, old self) }
  claim identical(@links, old @links) and identical(@last_beacon, old @last_beacon)
  claim if succeeds {
    message = Message { child, body: :proposal(schedule), deadline, topic: :schedule }
    @has_posted(result, message, old self, now)
  }

  @accept(now, Message { child, body: :proposal(schedule), deadline, topic: :schedule })
}

// Takes a frame from the radio. Call `step` next.
pub fn Parent.receive(edit self, now: Time, frame: Frame) fails Refusal {
  claim fails == (now < old @now)
  claim if fails { identical(self, old self) }
  claim @mailroom.is_level_with(old @mailroom) and @has_new_mail == old @has_new_mail
  claim @mailroom.has_ended_mail() or identical(@mailroom, old @mailroom)
  claim if succeeds {
    @mailroom.follows(old @mailroom, now, (old self).receipt_in(now, frame))
  }

  // Every fresh poll is taken, and no other frame changes what the parent holds of any child.
  claim every child: ChildId {
    if succeeds
        and frame is :poll(poll)
        and poll.child == child
        and (old self).is_fresh(now, poll) {
      @has_taken(now, poll)
    } else {
      identical(@links.get(child), (old @links).get(child))
    }
  }

  claim @has_timed_replies(none, old self)

  // A caller can still be answered after the frame that's being sent and one beacon.
  claim if succeeds
      and frame is :poll(poll)
      and (old self).is_fresh(now, poll)
      and poll.listens_for == @network.reply_wait
      and now + 3 * @network.transit <= end_of_time {
    @owes_reply(poll.child, now + 2 * @network.transit)
  }

  // A goodbye is reported just if its child was attached, and nothing else is reported as one.
  claim if succeeds
      and frame is :poll(poll)
      and poll.is_goodbye
      and (old self).is_fresh(now, poll) {
    was_attached = (old self).schedule_of(poll.child) is not none
    @schedule_of(poll.child) is none
      and @changes == if was_attached { old @changes + [:left(poll.child)] } else { old @changes }
  } else {
    @changes.count(change => change is :left(_))
      == (old @changes).count(change => change is :left(_))
  }

  // No poll changes who waited through the last beacon.
  claim every child: ChildId { @has_passed_over(child) == (old self).has_passed_over(child) }

  // A beacon for the old schedule doesn't count for the new one.
  claim every child, link in @links {
    was = (old @links).get(child) else Link()
    link.served_until
      == if link.promise?.schedule == was.promise?.schedule { was.served_until } else { 0s }
  }

  @advance(now)
  if frame is :poll(poll) { @hear(poll) }
}

// Does what's due. It returns one frame at most, so call it when the radio is free to send.
pub fn Parent.step(edit self, now: Time) -> ParentStep fails Refusal {
  claim fails == (now < old @now)

  // The parent transmits to a child only while that child has promised to listen.
  claim if succeeds and result.transmission is some(sent) {
    sent.is_addressed() and every child in sent.to { (old self).can_reach(child, now) }
  }

  claim @keeps_to(old self, now)
  claim if succeeds and result.transmission is some(sent) {
    @now == now and @has_signed(sent.frame)
  }

  // A window is no reason for a reply, so a poll that has had one gets no other.
  claim if succeeds and result.transmission?.frame is some(:reply(reply)) {
    (old @links).get(reply.child) is some(link) and link.awaits_reply(now)
  }

  claim if succeeds { @has_timed_replies(result.transmission?.frame, old self) }

  // While a child can be answered, the parent sends something, and asks for another step at once
  // unless it was that child's reply.
  claim every child: ChildId {
    if succeeds and (old self).owes_reply(child, now) {
      result.transmission is some(sent)
        and ((sent.frame is :reply(reply) and reply.child == child)
          or (@owes_reply(child, now) and result.due == now))
    }
  }

  // A beacon passes over just the children that are waiting, and only until the next step. While
  // one of them can be answered, that step sends a reply.
  claim every child: ChildId {
    if succeeds {
      @has_passed_over(child)
        == (result.transmission?.frame is some(:beacon(_))
          and (old @links).get(child) is some(link)
          and link.awaits_reply(now))
    }
  }

  claim if succeeds and (old self).owes_reply_first(now) {
    result.transmission?.frame is some(:reply(_))
  }

  // Each promised window gets its beacon, from a caller that steps when it's told to. One that
  // gives way to such a reply is still due.
  claim every child: ChildId {
    if succeeds and (old self).owes_beacon(child, now) {
      if (old self).owes_reply_first(now) {
        @owes_beacon(child, now) and result.due == now
      } else {
        beacon_to(result.transmission).has(child) or @is_full_beacon(result.transmission)
      }
    }
  }

  claim if succeeds {
    @has_served(beacon_to(result.transmission), old self) and @can_wait(result.due)
  }

  // A child that's left out of a beacon comes before all those that it named.
  claim if succeeds {
    @has_named_in_turn(beacon_to(result.transmission), named_in(result.transmission), old self)
  }

  // Every message ends exactly once, and the caller hears of it by its deadline.
  claim @mailroom.next_id == old @mailroom.next_id
  claim if succeeds {
    @mailroom.reported() == (old @mailroom).reported() + result.outcomes
      and @mailroom.is_settled(now)
      and not @mailroom.has_ended_mail()
      and @mailroom.follows(old @mailroom, now, sending_in(result.transmission))
  }

  claim if succeeds and result.transmission?.frame is some(:reply(reply)) { @may_carry(reply) }
  claim if succeeds and result.transmission is some(sent) { @holds_nothing_back(sent) }
  claim if fails { identical(self, old self) }

  // It asks for a save exactly when it has one of these three reasons to.
  claim if succeeds {
    not @has_new_mail
      and @was_first_sending == (old self).is_first_sending(result.transmission)
      and result.should_save == (old @has_new_mail or result.outcomes != [] or @was_first_sending)
  }

  @advance(now)
  @was_first_sending = false

  // A missed beacon costs a whole period, and a missed reply only a retry, so a beacon goes first
  // unless that would make a child wait through two.
  transmission = @beacon(gives_way: @is_reply_first()) else @reply()
  prove @was_first_sending == (old self).is_first_sending(transmission)
  @last_beacon = if transmission?.frame is some(:beacon(_)) {
    LastBeacon { sent: now }
  } else {
    none
  }

  prove every child: ChildId {
    if @owes_reply(child, now) { not @callers.is_empty() }
  }

  outcomes = @mailroom.take_outcomes()
  changes = replace(edit @changes, [])
  should_save = replace(edit @has_new_mail, false) or not outcomes.is_empty() or @was_first_sending
  ParentStep { transmission, outcomes, changes, due: @next_due(), should_save }
}

// The schedule that the parent is following for a child, or none if that isn't attached.
pub fn Parent.schedule_of(self, child: ChildId) -> Schedule? {
  @links.get(child)?.promise?.schedule
}

// Whether no child is owed a beacon from now until `end`.
internal spec fn Parent.is_free_until(self, end: Duration) -> Bool {
  every child: ChildId {
    every time: Time {
      if @now <= time < end { not @owes_beacon(child, time) }
    }
  }
}

// When a beacon is next due, or a promise runs out if that's sooner.
internal fn Parent.next_beacon_or_promise_end(self) -> Time? {
  claim @is_free_until(result else end_of_time + 1us)

  if @line.first() is none { @agenda.next_time() } else { @now }
}

// Whether the last step sent a beacon while `child` was waiting for a reply.
fn Parent.has_passed_over(self, child: ChildId) -> Bool {
  beacon = @last_beacon else return false
  beacon.was_waiting.get(child) else (beacon.sent < (@links.get(child)?.awaits_reply_until else 0s))
}

fn Parent.is_reply_first(self) -> Bool {
  claim result == @owes_reply_first(@now)

  arrival = Time.of(@now + @network.transit) else return false

  // Callers stay queued through a run of beacons, which mustn't search stale ones at each step.
  if @last_beacon is none or arrival >= @waits_end { return false }
  @callers.any(child => @has_passed_over(child) and arrival < @links[child].awaits_reply_until)
}

fn Parent.next_due(self) -> Time? {
  if not @callers.is_empty() { return @now }
  soonest =
    try [@next_beacon_or_promise_end(), @mailroom.next_deadline()].filter_map(time => time).min()
  max(soonest, @now)
}

fn Parent.advance(edit self, now: Time) fails Refusal {
  if now < @now { fail :time_went_back }
  @now = now
  @mailroom.expire(now)
}

fn Parent.accept(edit self, now: Time, take message: Message) -> MessageId fails Refusal {
  claim fails == (now < old @now or not @network.can_carry((old message).body))
  claim if fails {
    identical(self, old self)
  } else {
    @has_posted(result, old message, old self, now)
  }

  @network.check_body(message.body)
  @advance(now)
  @has_new_mail = true
  @mailroom.post(message)
}

fn Parent.hear(edit self, poll: Poll) {
  was_waiting = @has_passed_over(poll.child)
  edit link = @links.get_or_insert(poll.child, Link())
  if not link.is_news(@now, poll, @network.transit) { return }
  if edit @last_beacon is some(beacon) { beacon.was_waiting[poll.child] = was_waiting }
  link.hear(@now, poll, @network.transit)
  @waits_end = max(@waits_end, link.awaits_reply_until)
  if poll.listens_for > 0s { @callers.push_back(poll.child) }
  if poll.boot is some(boot) and poll.received is some(id) {
    @mailroom.acknowledge(poll.child, boot, id)
  }

  // Times from before a restart mean nothing now. The reply will tell the child so.
  @hold(poll.child, if poll.boot == @boot { poll.promise } else { none })
}

fn Parent.hold(edit self, child: ChildId, promise: Promise?) {
  edit link = @links[child]
  match (link.promise?.schedule, promise?.schedule) {
    (none, some(new)) => @changes.push(:attached(child, new))
    (some(held), some(new)) if held != new => @changes.push(:rescheduled(child, new))
    (some(_), none) => @changes.push(if link.has_left { :left(child) } else { :lost(child) })
    else => {}
  }

  link.hold(promise)
  @agenda.set(child, link.next_due(@now, @network.transit))
}

// Deals with each child whose time has come. It's lost, or else goes in line for a beacon.
fn Parent.line_up(edit self) {
  claim @now == old @now and @keeps_to(old self, @now) and identical(@mailroom, old @mailroom)
  claim @has_served([], old self) and @has_timed_replies(none, old self)
  claim @has_named_in_turn([], [], old self)
  claim every child: ChildId {
    @owes_reply(child, @now) == (old self).owes_reply(child, @now)
  }

  claim every child: ChildId {
    if (old self).owes_beacon(child, @now) { @owes_beacon(child, @now) and @line.has(child) }
  }

  while @agenda.first_due(@now) is some(child) {
    invariant @now == old @now and @keeps_to(old self, @now) and identical(@mailroom, old @mailroom)
    invariant @has_served([], old self) and @has_timed_replies(none, old self)
    invariant @has_named_in_turn([], [], old self)

    if @links[child].promise is some(promise) and promise.until <= @now {
      @hold(child, none)
    } else {
      @line.join(child)
      @agenda.set(child, none)
    }
  }
}

// One beacon serves all the children whose windows are open, unless too many of them have mail.
// Then the rest stay in line. If it gives way, they all do.
fn Parent.beacon(edit self, gives_way: Bool) -> Transmission? {
  claim @now == old @now and @keeps_to(old self, @now) and identical(@mailroom, old @mailroom)
  claim every child: ChildId {
    @owes_reply(child, @now) == (old self).owes_reply(child, @now)
  }

  claim if result is some(sent) { sent.frame is :beacon(_) and @has_signed(sent.frame) }
  claim if result is some(sent) {
    sent.is_addressed() and every child in sent.to { (old self).can_reach(child, @now) }
  }

  claim if result is some(sent) { @holds_nothing_back(sent) }
  claim @has_served(beacon_to(result), old self) and @has_timed_replies(none, old self)
  claim every child: ChildId {
    if (old self).owes_beacon(child, @now) and not gives_way {
      beacon_to(result).has(child) or @is_full_beacon(result)
    }
  }

  claim @has_named_in_turn(beacon_to(result), named_in(result), old self)
  claim if gives_way { result is none }

  @line_up()
  if gives_way { return none }

  transit = @network.transit
  var to = List<ChildId>(), pending = List<ChildId>()
  while pending.size < @network.max_pending() and @line.first() is some(child) {
    invariant @now == old @now and @keeps_to(old self, @now) and identical(@mailroom, old @mailroom)
    invariant @has_served(to, old self) and pending.size <= @network.max_pending()
    invariant pending.size <= to.size and @has_timed_replies(none, old self)
    invariant @has_named_in_turn(to, pending, old self) and every named in pending { to.has(named) }

    // Each child that's taken is listening, and each that was owed a beacon is taken or still owed.
    invariant every served in to { (old self).can_reach(served, @now) }
    invariant every other: ChildId {
      if (old self).owes_beacon(other, @now) {
        to.has(other) or (@owes_beacon(other, @now) and @line.has(other))
      }
    }

    edit link = @links[child]
    is_served = link.use_window(@now, transit)
    is_named = is_served and @mailroom.next_for(child, @now + transit) is not none
    if is_served { to.push(child) }
    if is_named { pending.push(child) }
    @agenda.set(child, link.next_due(@now, transit))
    @line.leave(child, is_named)
  }

  if to.is_empty() { return none }
  Transmission { to, frame: :beacon(Beacon { boot: @boot, sent: @now, pending }) }
}

// Answers the earliest caller that's still waiting.
fn Parent.reply(edit self) -> Transmission? {
  claim @was_first_sending == (old @was_first_sending or (old self).is_first_sending(result))
  claim @now == old @now and @keeps_to(old self, @now) and @mailroom.is_level_with(old @mailroom)
  claim if (old @mailroom).is_in_time(@now) {
    @mailroom.is_in_time(@now) and @mailroom.follows(old @mailroom, @now, sending_in(result))
  }

  claim if result?.frame is some(:reply(reply)) {
    @may_carry(reply) and (old @links).get(reply.child) is some(link) and link.awaits_reply(@now)
  }

  claim if result is some(sent) {
    sent.is_addressed() and every child in sent.to { (old self).can_reach(child, @now) }
  }

  claim if result is some(sent) { @holds_nothing_back(sent) }
  claim @has_served([], old self) and @has_timed_replies(result?.frame, old self)
  claim if result is some(sent) { sent.frame is :reply(_) and @has_signed(sent.frame) }
  claim every child: ChildId {
    if (old self).owes_reply(child, @now) {
      result is some(sent) and (sent.to == [child] or @owes_reply(child, @now))
    }
  }

  while @callers.pop_front() is some(child) {
    invariant @has_served([], old self) and @has_timed_replies(none, old self)
    invariant @now == old @now and @keeps_to(old self, @now) and identical(@mailroom, old @mailroom)
    invariant every other: ChildId {
      @owes_reply(other, @now) == (old self).owes_reply(other, @now)
    }

    if not @links[child].use_wait(@now, @network.transit) { continue }
    var reply = Reply { child, serial: @links[child].serial, boot: @boot, sent: @now }
    arrival = @now + @network.transit
    if not @links[child].has_left and @mailroom.next_for(child, arrival) is some(id) {
      if @mailroom.sent_in(id) != @boot { @was_first_sending = true }
      reply.mail = @mailroom.dispatch(@boot, id)
      reply.more = @mailroom.next_for(child, arrival, from: id + 1) is not none
    }

    return Transmission { to: [child], frame: :reply(reply) }
  }

  none
}
