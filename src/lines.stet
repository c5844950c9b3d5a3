// The children whose windows have opened, in line for a beacon. Only a name takes up room in one,
// so the first in line is the child that has gone longest without being named.

import sorted { SortedMap }

import ./frames { ChildId }

pub type Line {
  pub readonly turns: Size = 0,  // How many times any child has been named.
  last_turns: Map<ChildId, Size> = Map(),
  waiting: SortedMap<(Size, ChildId), ()> = SortedMap.new(),
}
  claim @waiting.is_valid()
  claim every _, turn in @last_turns { turn <= @turns }
  claim every entry in @waiting.entries() { entry.key.0 == (@last_turns.get(entry.key.1) else 0) }

pub fn Line.new() -> Line { Line {} }

// Turns count from 1, so it's 0 for a child that has never been named.
pub fn Line.last_turn(self, child: ChildId) -> Size { @last_turns.get(child) else 0 }

pub spec fn Line.has(self, child: ChildId) -> Bool { @waiting.has((@last_turn(child), child)) }

pub fn Line.first(self) -> ChildId? {
  claim every child: ChildId {
    if @has(child) {
      result is some(first) and @last_turn(first) <= @last_turn(child)
    }
  }

  @waiting.first()?.key.1
}

pub fn Line.join(edit self, child: ChildId) {
  claim every other: ChildId { @has(other) == (other == child or (old self).has(other)) }

  _ = @waiting.put((@last_turn(child), child), ())
}

// A child that `is_named` comes after all the others when it next joins.
pub fn Line.leave(edit self, child: ChildId, is_named: Bool) {
  claim every other: ChildId { @has(other) == (other != child and (old self).has(other)) }
  claim @turns >= old @turns and every other: ChildId {
    if is_named and other == child {
      @last_turn(other) > old @turns
    } else {
      @last_turn(other) == (old self).last_turn(other)
    }
  }

  _ = @waiting.remove((@last_turn(child), child))
  if not is_named { return }
  @turns += 1
  @last_turns[child] = @turns
}
