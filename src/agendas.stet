// One time for each child, kept in order, so that a step needn't look at every child.

import sorted { SortedMap }

import ./clocks { Time }
import ./frames { ChildId }

pub type Agenda {
  times: Map<ChildId, Time> = Map(),
  in_order: SortedMap<(Time, ChildId), ()> = SortedMap.new(),
}

pub fn Agenda.new() -> Agenda { Agenda {} }

// Replaces a child's time, or drops it.
pub fn Agenda.set(edit self, child: ChildId, time: Time?) {
  if @times.swap_remove(child) is some(earlier) { _ = @in_order.remove((earlier, child)) }
  due = time else return
  @times[child] = due
  _ = @in_order.put((due, child), ())
}

pub fn Agenda.next_time(self) -> Time? { @in_order.first()?.key.0 }

// The child with the earliest time, if that has come.
pub fn Agenda.first_due(self, now: Time) -> ChildId? {
  (time, child) = (try @in_order.first()).key
  if time <= now { child } else { none }
}
