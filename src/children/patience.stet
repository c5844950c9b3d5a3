// When a child calls early, because it has heard nothing in several windows in a row.

part of children

// When, on its own clock, as many windows as its patience have surely closed since the frame that
// it has its time from. It's none for a child that isn't attached, or is retrying a call.
spec fn Child.end_of_patience(self) -> Duration? {
  if @backoff.last_limit is not none { return none }
  sync = (try @contact).sync
  sync.latest(try (try @schedule()).end_of_windows(sync.sent, try @device.patience))
}

// Whether its patience has run out by `time`.
spec fn Child.may_call_by(self, time: Duration) -> Bool {
  @end_of_patience() is some(end) and end <= time
}

// Whether its patience ran out half a period or more before `time`.
spec fn Child.must_call_by(self, time: Duration) -> Bool {
  @schedule() is some(schedule) and @may_call_by(time - schedule.period / 2)
}

// Missed windows can bring the next call forward, but they cut no pause short.
fn Child.time_to_call(self) -> Duration {
  claim result == @next_call or (result < @next_call and @may_call_by(result))
  claim not @must_call_by(result - 1us)

  if @backoff.is_retrying() { return @next_call }
  min(@next_call, @time_to_break_silence() else @next_call)
}

// When an attached child calls, if it doesn't take the time again first. Those that share an offset
// all miss the same windows, so each draws its own moment in the half period after them.
fn Child.time_to_break_silence(self) -> Duration? {
  patience = try @device.patience
  schedule = try @schedule()
  sync = (try @contact).sync
  closed = try schedule.end_of_windows(sync.sent, patience)
  var rng = random.stream(@device.id, closed.micros())
  sync.latest(closed) + rng.below(schedule.period.micros() / 2 + 1) * 1us
}
