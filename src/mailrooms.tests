const run: Boot = 7

fn note(child: ChildId, deadline: Time, topic: Topic? = none) -> Message {
  Message { child, body: :payload("hello".bytes), deadline, topic }
}

test "a message waits until its child acknowledges it" {
  var room = Mailroom()
  id = room.post(note(1, 10s))
  expect room.dispatch(run, id) == Mail { id, body: :payload("hello".bytes) }
  expect room.next_for(1, 0s) == id and room.take_outcomes() == []

  room.acknowledge(1, run, id)
  room.acknowledge(1, run, id)
  room.expire(10s)
  expect room.take_outcomes() == [Outcome { id, child: 1, ending: :acknowledged, was_sent: true }]
  expect room.next_for(1, 0s) is none and room.next_deadline() is none
}

test "an acknowledgment counts only from a child that was sent the message" {
  var room = Mailroom()
  id = room.post(note(1, 10s))
  room.acknowledge(1, run, id)
  _ = room.dispatch(run, id)
  room.acknowledge(2, run, id)
  expect room.take_outcomes() == []
}

test "an acknowledgment counts only for the run that last sent the message" {
  var room = Mailroom()
  id = room.post(note(1, 10s))
  _ = room.dispatch(run, id)
  _ = room.dispatch(run + 1, id)
  named = each(run, run + 1, run + 2)
  room.acknowledge(1, named, id)
  expect room.take_outcomes().size == if named == run + 1 { 1 } else { 0 }
}

test "a message expires at its deadline, and isn't offered if it could come that late" {
  var room = Mailroom()
  hasty = room.post(note(1, 10s))
  patient = room.post(note(1, 20s))
  expect room.next_for(1, 10s - 1us) == hasty and room.next_for(1, 10s) == patient

  room.expire(10s - 1us)
  expect room.take_outcomes() == []
  room.expire(10s)
  expect room.take_outcomes()
    == [Outcome { id: hasty, child: 1, ending: :expired, was_sent: false }]
}

test "a message replaces only the one for the same child and topic" {
  var room = Mailroom()
  first = room.post(note(1, 10s, :named("heat")))
  _ = room.post(note(2, 10s, :named("heat")))
  _ = room.post(note(1, 10s, :named("schedule")))
  _ = room.post(note(1, 10s, :schedule))
  _ = room.post(note(1, 10s))
  _ = room.post(note(1, 10s))
  expect room.take_outcomes() == []

  _ = room.dispatch(run, first)
  _ = room.post(note(1, 10s, :named("heat")))
  room.acknowledge(1, run, first)
  expect room.take_outcomes()
    == [Outcome { id: first, child: 1, ending: :replaced, was_sent: true }]
}

test "a resumed message has the time that it had left, up to the end of time" {
  var before = Mailroom()
  _ = before.post(note(1, 10s))
  (then, now, deadline) = each(
    (4s, 0s, 6s),
    (4s, 1h, 1h + 6s),
    (10s - 1us, 5s, 5s + 1us),
    (10s, 5s, 5s),
    (2 * end_of_time, 0s, 0s),
    (4s, end_of_time - 1s, end_of_time),
  )

  expect Mailroom.resume(before.backlog(), 1, then, now)?.next_deadline() == deadline
}

test "a backlog that no mailroom could have left isn't resumed" {
  heat = Waiting { message: note(1, 10s, :named("heat")) }
  ended = heat.outcome(0, :expired)
  backlog = each(
    Backlog { waiting: Map.of_pairs([(2, heat)]) },
    Backlog { ended: [Outcome { ..ended, id: 2 }] },
    Backlog { ended: [ended, ended] },
    Backlog { waiting: Map.of_pairs([(0, heat)]), ended: [ended] },
    Backlog { waiting: Map.of_pairs([(0, heat), (1, heat)]) },
  )

  expect Mailroom.resume(backlog, next_id: 2, 0s, 0s) is none
}

type Few = Int where 0 <= it <= 2
type Second = Int where 0 <= it <= 9

type Action =
  | post(Few, Second, Few?)
  | dispatch(Few, Second)
  | acknowledge(Few, Second)
  | expire(Second)
  | resume

// The model keeps every message for ever, and searches them all.
data Entry {
  child: Int,
  deadline: Int,
  topic: Int?,
  was_sent: Bool = false,
  ending: Ending? = none,
}

test "a mailroom ends its messages as a plain list of them would" (actions: List<Action>) {
  var room = Mailroom(), model = List<Entry>(), outcomes = List<Outcome>()
  for action in actions + [:expire(9)] {
    match action {
      :post(child, deadline, topic) => {
        for edit entry in model {
          is_same = entry.child == child and topic is not none and entry.topic == topic
          if entry.ending is none and is_same { entry.ending = :replaced }
        }

        message = note(u16(child), deadline * 1s, topic.map(n => Topic.named("{n}")))
        expect room.post(message) == model.size
        model.push(Entry { child, deadline, topic })
      }
      :dispatch(child, arrival) => {
        next = model.find_where(e => e.ending is none and e.child == child and arrival < e.deadline)
        expect room.next_for(u16(child), arrival * 1s) == next
        if next is some(id) {
          _ = room.dispatch(run, id)
          model[id].was_sent = true
        }
      }
      :acknowledge(child, id) => {
        room.acknowledge(u16(child), run, id)
        if edit model.get(id) is some(e) and e.ending is none and e.child == child and e.was_sent {
          e.ending = :acknowledged
        }
      }
      :resume => {
        room = Mailroom.resume(room.backlog(), room.next_id, 0s, 0s) else panic("not resumed")
      }
      :expire(now) => {
        room.expire(now * 1s)
        for edit entry in model {
          if entry.ending is none and entry.deadline <= now { entry.ending = :expired }
        }
      }
    }

    outcomes += room.take_outcomes()
    for id, entry in model {
      told = outcomes.filter(outcome => outcome.id == id)
      ending = entry.ending else {
        expect told == []
        continue
      }

      expect told == [Outcome { id, child: u16(entry.child), ending, was_sent: entry.was_sent }]
    }
  }

  expect outcomes.size == model.size
}
