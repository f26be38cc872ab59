// The time that one turn has. It goes by the wall clock, so it runs on while the referee is
// stopped.
import ./time_limit { TimeLimit }

pub data Timer { started_at: Moment }

// The players are told it to the second, so it's rounded up to one.
pub fn Timer.deadline(self, limit: TimeLimit) -> Moment {
  (@started_at + limit.duration()).round_up(1s)
}
