// One time for each child, kept in order, so that a step needn't look at every child.

import sorted { SortedMap }

import ./clocks { Time }
import ./frames { ChildId }

pub type Agenda {
  times: Map<ChildId, Time> = Map(),
  in_order: SortedMap<(Time, ChildId), ()> = SortedMap.new(),
}
  claim @in_order.is_valid()
  claim every child, time in @times { @in_order.has((time, child)) }
  claim every entry in @in_order.entries() { @times.get(entry.key.1) == entry.key.0 }

pub spec fn Agenda.time_of(self, child: ChildId) -> Time? { @times.get(child) }

pub fn Agenda.new() -> Agenda { Agenda {} }

// Replaces a child's time, or drops it.
pub fn Agenda.set(edit self, child: ChildId, time: Time?) {
  claim every other: ChildId {
    @time_of(other) == if other == child { time } else { (old self).time_of(other) }
  }

  if @times.swap_remove(child) is some(earlier) { _ = @in_order.remove((earlier, child)) }
  due = time else return
  @times[child] = due
  _ = @in_order.put((due, child), ())
}

pub fn Agenda.next_time(self) -> Time? {
  claim every child: ChildId {
    if @time_of(child) is some(time) { result is some(next) and next <= time }
  }

  @in_order.first()?.key.0
}

// The child with the earliest time, if that has come.
pub fn Agenda.first_due(self, now: Time) -> ChildId? {
  claim every child: ChildId {
    if @time_of(child) is some(time) and time <= now { result is not none }
  }

  (time, child) = (try @in_order.first()).key
  if time <= now { child } else { none }
}
