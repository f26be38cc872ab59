// The time that one turn has. It goes by the wall clock, so it runs on while the referee is
// stopped.
import ./time_limit { TimeLimit }

// A turn's reminder goes through these in order, and nothing else says whether it's owed.
pub type Reminder =
  | not_yet
  | owed(Moment)  // It isn't known to be in the outgoing mailbox, and was last tried at this time.
  | sent(Moment)  // It was in that mailbox by this time.

pub data Timer { started_at: Moment, reminder: Reminder = :not_yet }

// The players are told it to the second, so it's rounded up to one.
pub fn Timer.deadline(self, limit: TimeLimit) -> Moment {
  claim result >= @started_at + limit.duration()
  claim if @reminder is :owed(at) | :sent(at) { result >= at + limit.duration() / 2 }

  planned = @started_at + limit.duration()
  exact = match @reminder {
    :not_yet => planned
    :owed(at) | :sent(at) => max(planned, at + limit.duration() / 2)
  }

  exact.round_up(1s)
}

pub fn Timer.is_reminder_due(self, limit: TimeLimit, now: Moment) -> Bool {
  @reminder is :not_yet and now >= @started_at + limit.duration() / 2
}

pub fn Timer.owe_reminder(edit self, now: Moment) {
  if @reminder_time(now) is some(at) { @reminder = :owed(at) }
}

pub fn Timer.mark_reminder_sent(edit self, now: Moment) {
  if @reminder_time(now) is some(at) { @reminder = :sent(at) }
}

// When the reminder would count from, unless it has been sent. The clock may have been set back
// since the last try.
fn Timer.reminder_time(self, now: Moment) -> Moment? {
  match @reminder {
    :not_yet => now
    :owed(earlier) => max(earlier, now)
    :sent(_) => none
  }
}

pub fn Timer.has_run_out(self, limit: TimeLimit, now: Moment) -> Bool {
  @reminder is :sent(_) and now >= @deadline(limit)
}
