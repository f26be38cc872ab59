// A game's clock, which has a timer for the current turn if that turn has a deadline.
import ./game { Game }
import ./time_limit { TimeLimit }
import ./timer { Timer }

pub type TurnClock {
  pub readonly limit: TimeLimit?,
  pub readonly timer: Timer?,           // none until a new game is first run
  pub readonly first_turn_at: Moment?,  // when the first timer started, which the log doesn't say
}

pub fn TurnClock.new(limit: TimeLimit?) -> TurnClock {
  TurnClock { limit, timer: none, first_turn_at: none }
}

pub fn TurnClock.is_timing(self, game: Game) -> Bool {
  @limit is not none and game.current().turn is not none
}

pub fn TurnClock.new_timer(self, game: Game, now: Moment) -> Timer? {
  claim (result is none) == (@limit is none or game.current().turn is none)
  claim if result is some(timer) { timer.started_at == now and timer.reminder is :not_yet }

  if @is_timing(game) { Timer { started_at: now } } else { none }
}

// Carries on with the turn's time as it was saved, or starts it if this is the game's first run.
pub fn TurnClock.start(edit self, game: Game, saved: Timer?, now: Moment, first_turn_at: Moment?) {
  if @is_timing(game) { @timer = saved else Timer { started_at: now } }
  @first_turn_at = if game.version() == 0 { @timer?.started_at } else { first_turn_at }
}

pub fn TurnClock.start_turn(edit self, game: Game, now: Moment) { @timer = @new_timer(game, now) }

pub fn TurnClock.deadline(self) -> Moment? { (try @timer).deadline(try @limit) }

pub fn TurnClock.is_overdue(self, now: Moment) -> Bool {
  claim result == (@timer?.reminder is some(:sent(_)) and @deadline() is some(end) and now >= end)

  // The player has had the whole time, and half of it since their reminder.
  claim if result {
    @limit is some(limit)
      and @timer is some(Timer { started_at, reminder: :sent(reminded_at) })
      and now >= started_at + limit.duration()
      and now >= reminded_at + limit.duration() / 2
  }

  @timer is some(timer) and @limit is some(limit) and timer.has_run_out(limit, now)
}

pub fn TurnClock.is_reminder_due(self, now: Moment) -> Bool {
  @timer is some(timer) and @limit is some(limit) and timer.is_reminder_due(limit, now)
}

pub fn TurnClock.owes_reminder(self) -> Bool { @timer?.reminder is some(:owed(_)) }

pub fn TurnClock.owe_reminder(edit self, now: Moment) {
  if edit @timer is some(timer) { timer.owe_reminder(now) }
}

pub fn TurnClock.mark_reminder_sent(edit self, now: Moment) {
  if edit @timer is some(timer) { timer.mark_reminder_sent(now) }
}

pub spec fn TurnClock.ends_no_earlier_than(self, other: TurnClock) -> Bool {
  if other.deadline() is some(before) { @deadline() is some(after) and after >= before }
}
