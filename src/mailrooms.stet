// A parent's messages, from when it's given them until each has ended.

import bytes { Bytes }
import sorted { SortedMap }

import ./clocks { Time, end_of_time }
import ./frames { Body, Boot, ChildId, Mail, MessageId }

pub type Ending = acknowledged | replaced | expired

// How a message ended. One that was replaced or expired after it `was_sent` may have reached the
// child all the same. One that wasn't sent didn't.
pub data Outcome { id: MessageId, child: ChildId, ending: Ending, was_sent: Bool }

// A message replaces the one that's waiting for the same child on the same topic.
pub type Topic = named(Text) | schedule

pub data Message { child: ChildId, body: Body, deadline: Time, topic: Topic? = none }

// `sent_in` is the run of the parent that last sent it. No earlier one matters, since a run sends
// it only in reply to a poll, which would have acknowledged it if it had come before.
pub data Waiting { message: Message, sent_in: Boot? = none }

fn Waiting.outcome(self, id: MessageId, ending: Ending) -> Outcome {
  claim result.id == id and result.child == @message.child and result.ending == ending
  claim result.was_sent == (@sent_in is not none)

  Outcome { id, child: @message.child, ending, was_sent: @sent_in is not none }
}

// What a call does to the mail, besides letting time pass.
pub spec type Occasion =
  | nothing
  | sending(Boot, MessageId)
  | receipt(ChildId, Boot, MessageId)
  | successor(ChildId, Topic)

// How the message `id` has to end in a call at `now`, or none if it has to go on waiting.
spec fn Waiting.ending(self, id: MessageId, now: Time, occasion: Occasion) -> Ending? {
  if @message.deadline <= now { return :expired }
  match occasion {
    :receipt(child, boot, got) if child == @message.child and got == id and @sent_in == boot =>
      :acknowledged
    :successor(child, topic) if child == @message.child and @message.topic == topic => :replaced
    else => none
  }
}

// The mail that one run leaves for the next.
pub data Backlog { waiting: Map<MessageId, Waiting> = Map(), ended: List<Outcome> = [] }

pub Backlog is Bytes

// How many times the message `id` is here, whether it's waiting or has ended.
pub spec fn Backlog.count(self, id: MessageId) -> Int {
  @ended.count(outcome => outcome.id == id) + if @waiting.has(id) { 1 } else { 0 }
}

// Whether a mailroom could have left this. It gives no id twice, and keeps one message on a topic.
pub spec fn Backlog.is_consistent(self, next_id: MessageId) -> Bool {
  (every id: MessageId {
    @count(id) <= if id < next_id { 1 } else { 0 }
  })
    and every id, one in @waiting {
      every other_id, other in @waiting {
        id == other_id
          or one.message.topic is none
          or one.message.topic != other.message.topic
          or one.message.child != other.message.child
      }
    }
}

fn Backlog.has_valid_ids(self, next_id: MessageId) -> Bool {
  claim result == every id: MessageId {
    @count(id) <= if id < next_id { 1 } else { 0 }
  }

  var seen = Set<MessageId>()
  for at, outcome in @ended {
    invariant every id: MessageId {
      @ended[..at].count(earlier => earlier.id == id) == if seen.has(id) { 1 } else { 0 }
    }

    invariant every id in seen { id < next_id and not @waiting.has(id) }

    id = outcome.id
    if id >= next_id or @waiting.has(id) or not seen.add(id) { return false }
  }

  @waiting.all((id, _) => id < next_id)
}

// The same message by a new clock, which reads `now` when the old one would have read `then`.
pub fn Waiting.carried_over(self, then: Duration, now: Time) -> Waiting {
  claim result
    == Waiting { ..self, message: Message { ..@message, deadline: result.message.deadline } }
  claim every time: Time {
    (result.message.deadline <= time)
      == (time == end_of_time or (now <= time and @message.deadline - then <= time - now))
  }

  deadline = min(now + max(@message.deadline - then, 0s), end_of_time)
  Waiting { ..self, message: Message { ..@message, deadline } }
}

pub type Mailroom {
  pub readonly next_id: MessageId = 0,
  waiting: Map<MessageId, Waiting> = Map(),
  ended: List<Outcome> = [],  // These haven't been taken yet.
  taken: ProofOnly<List<Outcome>> = proof_only([]),
  by_child: SortedMap<(ChildId, MessageId), ()> = SortedMap.new(),
  by_deadline: SortedMap<(Time, MessageId), ()> = SortedMap.new(),
  by_topic: Map<(ChildId, Topic), MessageId> = Map(),
  // What it was resumed with.
  first_id: ProofOnly<MessageId> = proof_only(0),
  inherited: ProofOnly<Backlog> = proof_only(Backlog {}),
}
  // Each message that was ever posted is either still waiting, or has exactly one outcome.
  claim every id: MessageId {
    (@taken + @ended).count(outcome => outcome.id == id) + @earlier_outcomes(id)
      == if id < @next_id and not @waiting.has(id) { 1 } else { 0 }
  }
  claim every id, _ in @waiting { id < @next_id }

  // The indexes agree with what's waiting.
  claim @by_child.is_valid() and @by_deadline.is_valid()
  claim every id, waiting in @waiting {
    @by_child.has((waiting.message.child, id)) and @by_deadline.has((waiting.message.deadline, id))
  }
  claim every entry in @by_child.entries() {
    @waiting.get(entry.key.1)?.message.child == entry.key.0
  }
  claim every entry in @by_deadline.entries() {
    @waiting.get(entry.key.1)?.message.deadline == entry.key.0
  }
  claim every id, waiting in @waiting {
    if waiting.message.topic is some(topic) { @by_topic.get((waiting.message.child, topic)) == id }
  }
  claim every key, id in @by_topic {
    @waiting.get(id) is some(waiting)
      and waiting.message.child == key.0
      and waiting.message.topic == key.1
  }

pub fn Mailroom.new() -> Mailroom { Mailroom {} }

// Goes on from a backlog, by a clock that reads `now` when the backlog's would have read `then`.
// It's none if no mailroom could have left that backlog.
pub fn Mailroom.resume(
  backlog: Backlog,
  next_id: MessageId,
  then: Duration,
  now: Time,
) -> Mailroom? {
  claim (result is not none) == backlog.is_consistent(next_id)
  claim if result is some(room) { room.resumes(backlog, next_id, then, now) }

  if not backlog.has_valid_ids(next_id) { return none }
  var waiting = Map<MessageId, Waiting>()
  var by_child = SortedMap<(ChildId, MessageId), ()>.new()
  var by_deadline = SortedMap<(Time, MessageId), ()>.new()
  var by_topic = Map<(ChildId, Topic), MessageId>()
  for id, saved in backlog.waiting {
    invariant every other: MessageId {
      waiting.get(other)
        == if _rest.has(other) { none } else { backlog.waiting.get(other)?.carried_over(then, now) }
    }

    invariant every other, filed in backlog.waiting {
      if not _rest.has(other) and filed.message.topic is some(topic) {
        by_topic.get((filed.message.child, topic)) == other
      }
    }

    carried = saved.carried_over(then, now)
    message = carried.message
    if message.topic is some(topic) {
      if by_topic.has((message.child, topic)) { return none }
      by_topic[(message.child, topic)] = id
    }

    _ = by_child.put((message.child, id), ())
    _ = by_deadline.put((message.deadline, id), ())
    waiting[id] = carried
  }

  Mailroom {
    next_id,
    waiting,
    ended: backlog.ended,
    first_id: proof_only(next_id),
    inherited: proof_only(backlog),
    by_child,
    by_deadline,
    by_topic,
  }
}

// Whether it holds all of a backlog and nothing else, and has had none of its outcomes taken.
pub spec fn Mailroom.resumes(
  self,
  backlog: Backlog,
  next_id: MessageId,
  then: Duration,
  now: Time,
) -> Bool {
  @next_id == next_id and @ended == backlog.ended and @taken == [] and every id: MessageId {
    @waiting.get(id) == backlog.waiting.get(id)?.carried_over(then, now)
  }
}

pub fn Mailroom.backlog(self) -> Backlog {
  claim result.is_consistent(@next_id)

  // It has each message whose outcome hasn't been taken, in this run or an earlier one.
  claim every id: MessageId {
    result.count(id) + @times_reported(id) == if id < @next_id { 1 } else { 0 }
  }

  Backlog { waiting: @waiting, ended: @ended }
}

// One if the message `id` was finished with before this mailroom was resumed, and otherwise zero.
spec fn Mailroom.earlier_outcomes(self, id: MessageId) -> Int {
  if id < @first_id and @inherited.count(id) == 0 { 1 } else { 0 }
}

// How many outcomes have been taken for the message `id`, in this run and those that led to it.
pub spec fn Mailroom.times_reported(self, id: MessageId) -> Int {
  @earlier_outcomes(id) + @taken.count(outcome => outcome.id == id)
}

// Every outcome that's been taken in this run.
pub spec fn Mailroom.reported(self) -> [Outcome] { @taken }

// Whether any outcome is yet to be taken.
pub spec fn Mailroom.has_ended_mail(self) -> Bool { @ended.size > 0 }

// Whether a message has ended in just this way, taken or not.
pub spec fn Mailroom.has_outcome(self, outcome: Outcome) -> Bool {
  (any told in @taken { told == outcome }) or @ended.has(outcome)
}

spec fn Mailroom.keeps_outcomes(self, before: Mailroom) -> Bool {
  @first_id == before.first_id
    and identical(@inherited, before.inherited)
    and every outcome: Outcome {
      if before.has_outcome(outcome) { @has_outcome(outcome) }
    }
}

// The message `id`, if it hasn't ended.
pub spec fn Mailroom.held(self, id: MessageId) -> Waiting? { @waiting.get(id) }

// Whether each message that was waiting `before` has ended if it had cause to, with that cause as
// its outcome, and is otherwise waiting still. No earlier outcome has changed, and no message that
// had ended is waiting again.
pub spec fn Mailroom.follows(self, before: Mailroom, now: Time, occasion: Occasion) -> Bool {
  @keeps_outcomes(before)
    and (every id, _ in @waiting { id >= before.next_id or before.waiting.has(id) })
    and every id, waiting in before.waiting {
      match waiting.ending(id, now, occasion) {
        some(ending) => @has_outcome(waiting.outcome(id, ending))
        none => @waiting.get(id)
          == if occasion is :sending(boot, sent) and sent == id {
            Waiting { ..waiting, sent_in: boot }
          } else {
            waiting
          }
      }
    }
}

// Whether each message has had just one outcome taken, or else none and still has time.
pub spec fn Mailroom.is_settled(self, now: Time) -> Bool {
  every id: MessageId {
    times = @times_reported(id)
    if @waiting.get(id) is some(waiting) {
      times == 0 and now < waiting.message.deadline
    } else {
      times == if id < @next_id { 1 } else { 0 }
    }
  }
}

// Whether it has been given the same messages as `before`, and had the same outcomes taken.
pub spec fn Mailroom.is_level_with(self, before: Mailroom) -> Bool {
  @next_id == before.next_id and @taken == before.taken
}

pub spec fn Mailroom.is_in_time(self, now: Time) -> Bool {
  every _, waiting in @waiting { now < waiting.message.deadline }
}

// Whether the message `id` is waiting for `child`, and would be in time if it came at `arrival`.
pub spec fn Mailroom.offers(self, child: ChildId, id: MessageId, arrival: Duration) -> Bool {
  @waiting.get(id)?.message is some(message)
    and message.child == child
    and arrival < message.deadline
}

// Whether a step at `due` is soon enough for every deadline.
pub spec fn Mailroom.can_wait(self, due: Time?) -> Bool {
  every _, waiting in @waiting { due is some(next) and next <= waiting.message.deadline }
}

pub fn Mailroom.post(edit self, take message: Message) -> MessageId {
  claim result == old @next_id and @next_id == result + 1 and @taken == old @taken
  claim @waiting.get(result) == Waiting { message: old message }
  claim @keeps_outcomes(old self)
  claim every id, _ in @waiting { id == result or (old @waiting).has(id) }
  claim every id, waiting in old @waiting {
    Message { child, topic, .. } = old message
    if topic is not none and waiting.message.topic == topic and waiting.message.child == child {
      @has_outcome(waiting.outcome(id, :replaced))
    } else {
      @waiting.get(id) == waiting
    }
  }

  id = @next_id
  if message.topic is some(topic) {
    if @by_topic.get((message.child, topic)) is some(earlier) { @end(earlier, :replaced) }
    @by_topic[(message.child, topic)] = id
  }

  _ = @by_child.put((message.child, id), ())
  _ = @by_deadline.put((message.deadline, id), ())
  @waiting[id] = Waiting { message }
  @next_id += 1
  id
}

// Takes a child's word that it got a message from the run `boot`. That counts only for one that
// this run sent it, since the id may have been another message's in any other.
pub fn Mailroom.acknowledge(edit self, child: ChildId, boot: Boot, id: MessageId) {
  claim if (old @waiting).get(id) is some(sent)
      and sent.sent_in == boot
      and sent.message.child == child {
    @ended == old @ended + [Outcome { id, child, ending: :acknowledged, was_sent: true }]
  } else {
    identical(self, old self)
  }

  waiting = @waiting.get(id) else return
  if waiting.message.child == child and waiting.sent_in == boot { @end(id, :acknowledged) }
}

// Ends each message whose deadline has come.
pub fn Mailroom.expire(edit self, now: Time) {
  claim @is_in_time(now) and @is_level_with(old self)
  claim every id, waiting in old @waiting {
    if now < waiting.message.deadline { @waiting.get(id) == waiting }
  }

  claim every id, waiting in @waiting { (old @waiting).get(id) == waiting }
  claim @follows(old self, now, :nothing)
  claim @has_ended_mail() or identical(self, old self)

  while @by_deadline.first() is some(entry) and entry.key.0 <= now {
    invariant @keeps_outcomes(old self)
    invariant every id, waiting in @waiting { (old @waiting).get(id) == waiting }
    invariant every id, waiting in old @waiting {
      @waiting.has(id)
        or (waiting.message.deadline <= now and @has_outcome(waiting.outcome(id, :expired)))
    }

    @end(entry.key.1, :expired)
  }
}

pub fn Mailroom.next_deadline(self) -> Time? {
  claim @can_wait(result)

  @by_deadline.first()?.key.0
}

// A child's oldest message, from the id `from` on, that would be in time if it came at `arrival`.
pub fn Mailroom.next_for(
  self,
  child: ChildId,
  arrival: Duration,
  from: MessageId = 0,
) -> MessageId? {
  claim if result is some(id) {
    @waiting.get(id) is some(found)
      and found.message.child == child
      and arrival < found.message.deadline
  }

  claim if result is some(id) { id >= from }
  claim every id: MessageId {
    if id >= from and @offers(child, id, arrival) { result is some(oldest) and oldest <= id }
  }

  for entry in @by_child.iter().at_least((child, from)) {
    (owner, id) = entry.key
    if owner != child { break }
    if arrival < @waiting[id].message.deadline { return id }
  }

  none
}

pub fn Mailroom.sent_in(self, id: MessageId) -> Boot? { @waiting[id].sent_in }

// Copies a message for the run `boot` to send. It goes on waiting, in case the copy is lost.
pub fn Mailroom.dispatch(edit self, boot: Boot, id: MessageId) -> Mail {
  edit waiting = @waiting[id]
  waiting.sent_in = boot
  Mail { id, body: waiting.message.body }
}

// The outcomes since the last call, oldest first.
pub fn Mailroom.take_outcomes(edit self) -> List<Outcome> {
  claim @taken == old @taken + result and @ended.is_empty()

  @taken = proof_only(@taken + @ended)
  replace(edit @ended, [])
}

fn Mailroom.end(edit self, id: MessageId, ending: Ending) {
  waiting = @waiting.swap_remove(id) else panic("only waiting mail can end")
  message = waiting.message
  _ = @by_child.remove((message.child, id))
  _ = @by_deadline.remove((message.deadline, id))
  if message.topic is some(topic) { _ = @by_topic.swap_remove((message.child, topic)) }
  @ended.push(waiting.outcome(id, ending))
}
