// The time that one turn has. It goes by the wall clock, so it runs on while the referee is
// stopped.
import ./time_limit { TimeLimit }

// A reminder is owed until it's known to be in the outgoing mailbox. The moment is the latest at
// which it was tried, or by which it was in.
pub type Reminder = not_yet | owed(Moment) | sent(Moment)

pub data Timer { started_at: Moment, reminder: Reminder = :not_yet }

// The players are told it to the second, so it's rounded up to one.
pub fn Timer.deadline(self, limit: TimeLimit) -> Moment {
  claim result >= @started_at + limit.duration()
  claim if @reminder is :owed(at) | :sent(at) { result >= at + limit.duration() / 2 }

  planned = @started_at + limit.duration()
  exact = match @reminder {
    :not_yet => planned
    :owed(at) | :sent(at) => max(planned, at + limit.duration() / 2)
  }

  exact.round_up(1s)
}

pub fn Timer.is_reminder_due(self, limit: TimeLimit, now: Moment) -> Bool {
  @reminder is :not_yet and now >= @started_at + limit.duration() / 2
}

// The clock may have been set back since the last try.
pub fn Timer.after_reminding(self, now: Moment, is_sent: Bool) -> Timer {
  at = match @reminder {
    :not_yet => now
    :owed(earlier) => max(earlier, now)
    :sent(_) => return self
  }

  Timer { ..self, reminder: if is_sent { :sent(at) } else { :owed(at) } }
}

pub fn Timer.has_run_out(self, limit: TimeLimit, now: Moment) -> Bool {
  @reminder is :sent(_) and now >= @deadline(limit)
}
