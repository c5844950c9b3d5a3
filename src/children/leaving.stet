// How a child says goodbye, and when it's free to turn its radio off for good.

part of children

internal spec fn Child.has_left(self) -> Bool { @presence is :gone }

// Whether a leaving child has never called, or else has said goodbye, and its wait for a reply and
// all of its promises are surely over by `time`.
spec fn Child.is_free_to_go(self, time: Time) -> Bool {
  if @presence is not :leaving { return false }
  if @polls_sent == 0 { return true }
  if @news.has_new_plan or (@call is some(call) and time < call.until) { return false }
  contact = @contact else return true
  contact.promises.have_ended(contact.sync.parent_at_least(time))
}

// Has the child say goodbye. It keeps its promises until that's answered or they've run out, and
// then reports `left`. Call `step` next.
pub fn Child.leave(edit self) {
  claim if old @presence is :staying {
    @presence is :leaving
      and @next_call == @now
      and @news == News { ..old @news, has_new_plan: true }
  } else {
    identical(self, old self)
  }

  claim identical(@contact, old @contact) and @call == old @call and @events == old @events

  if @presence is not :staying { return }
  @presence = :leaving
  @next_call = @now
  @news.has_new_plan = true
}

// When the parent can no longer hold a leaving child to anything. It's none while the child has
// yet to say goodbye, or is waiting for a reply.
fn Child.time_to_go(self) -> Duration? {
  if @presence is not :leaving or @call is not none { return none }
  if @news.has_new_plan and @polls_sent > 0 { return none }
  contact = @contact else return @now
  contact.promises.end().map(end => contact.sync.latest(end)) else @now
}

// It keeps its serials and what it has received, so that it can come back as a lost child would.
fn Child.go(edit self) {
  require @call is none

  if edit @contact is some(contact) {
    contact.agreed = none
    contact.promises = Promises()
    contact.is_lost = true
  }

  @backoff.reset()
  @presence = :gone
}

// A child that's leaving holds a `lost` back, in case it's given a schedule before it has left.
fn Child.take_events(edit self) -> List<Event> {
  var events = replace(edit @events, [])
  if @presence is :leaving and events.has(:lost) { @events.push(:lost) }
  if @presence is not :staying { events.retain(event => event is not :lost) }
  events
}
