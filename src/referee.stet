// Rules on each letter, and keeps the log of those rulings. Nothing here reads or writes a file.
part proofs/answering, proofs/restoring

import ./game { Game, Move, same_moves_same_game }
import ./identity { JudgedKeys }
import ./letter { Letter }
import ./log_entry { Entry, Verdict, excerpt, moves_in }
import ./mail_id { MailId, turn_id }
import ./mailed_versions { MailedVersions, mails_of }
import ./request { Request }
import ./ruling
import ./setup { Setup, have_own_addresses }
import ./timer { Timer }
import ./turn_clock { TurnClock }

pub type Referee {
  pub readonly setup: Setup,
  pub readonly game: Game,
  pub readonly log: List<Entry>,
  pub readonly clock: TurnClock,
  judged: JudgedKeys,
  mailed_versions: MailedVersions,
}
  claim have_own_addresses(@setup.players)

  // No message is ruled on twice.
  claim every entry in @log {
    if entry.key is some(key) { @judged.keys.has(key) }
  }
  claim every key in @judged.keys { @log.count(entry => entry.key == key) == 1 }

  // The game has exactly the moves that the log shows as accepted.
  claim @game.moves == moves_in(@log)
  claim @game.side == @setup.side and @game.player_count == @setup.players.size

  // Each entry names the version that the accepted moves up to there give.
  claim every n, entry in @log { entry.version == moves_in(@log[..=n]).size }

  // The log alone decides which mail gives which version, so a restart changes none of that.
  claim every _, version in @mailed_versions.by_mail { version <= @game.version() }
  claim every mail, version in @mailed_versions.by_mail {
    any entry in @log {
      entry.version == version and mails_of(entry, @setup).has(mail)
    }
  }

  claim every entry in @log {
    every mail in mails_of(entry, @setup) {
      @mailed_versions.by_mail.get(mail) is some(version) and version >= entry.version
    }
  }

  // A finished game has no deadline, and nor does one without a time limit.
  claim @clock.limit == @setup.time_limit
  claim if @game.current().turn is none or @setup.time_limit is none {
    @clock.timer is none and @clock.deadline() is none
  }

pub spec fn Referee.is_same_but_for_time(self, other: Referee) -> Bool {
  identical(self, Referee { ..other, clock: @clock })
}

pub fn Referee.new(take setup: Setup) -> Referee {
  proved require have_own_addresses(setup.players)

  Referee {
    game: Game.new(setup.side, setup.players.size),
    clock: TurnClock.new(setup.time_limit),
    setup,
    log: [],
    judged: JudgedKeys.new(),
    mailed_versions: MailedVersions.new(),
  }
}

// Replays a saved log. Returns none if no referee could have written it.
pub fn Referee.restore(take setup: Setup, log: [Entry]) -> Referee? {
  proved require have_own_addresses(setup.players)
  claim if result is some(referee) { referee.log == log and referee.setup == old setup }

  // Whatever a referee saves can be restored, and gives the same game.
  claim every saver: Referee {
    if saver.setup == old setup and saver.log == log { result?.game == saver.game }
  }

  var referee = Referee.new(setup)
  for at, entry in log {
    invariant referee.log == log[..at] and referee.setup == old setup

    prove every saver: Referee {
      if saver.setup == old setup and saver.log == log { referee.may_come_next(entry) }
    } by {
      next_entry_replays(referee, saver, at)
    }

    if not referee.can_record(entry) { return none }
    referee.record(entry)
  }

  prove every saver: Referee {
    if saver.setup == old setup and saver.log == log { referee.game == saver.game }
  } by {
    same_moves_same_game(referee.game, saver.game)
  }

  referee
}

// Whether a referee could have written this as the log's next entry.
spec fn Referee.may_come_next(self, entry: Entry) -> Bool {
  (if entry.key is some(key) { not @judged.keys.has(key) })
    and if entry.move() is some(move) {
      entry.version == @game.version() + 1
        and move.version == @game.version()
        and @game.current().allows(move)
    } else {
      entry.version == @game.version()
    }
}

fn Referee.can_record(self, entry: Entry) -> Bool {
  claim result == @may_come_next(entry)

  if entry.key is some(key) and @judged.keys.has(key) { return false }
  move = entry.move() else return entry.version == @game.version()
  entry.version == @game.version() + 1 and @game.foul(move) is none
}

// Every entry takes effect here, whether it's a ruling, a miss or part of a saved log.
fn Referee.record(edit self, entry: Entry) {
  proved require @may_come_next(entry)
  claim @log == old @log + [entry] and @setup == old @setup
  claim if entry.move() is some(move) {
    @game.moves == old @game.moves + [move]
      and @game.current().board == (old @game).current().board_after(move)
      and @clock.timer == @clock.new_timer(@game, entry.judged_at)
  } else {
    @game == old @game and @clock.timer == old @clock.timer
  }

  claim if entry.has_standard_key {
    identical(@judged.by_old_spelling, old @judged.by_old_spelling)
  }

  if entry.move() is some(move) {
    _ = @game.play(move)  // The claims above show that it's never refused.
    @clock.start_turn(@game, entry.judged_at)
  }

  @judged.add(entry)
  @mailed_versions.add(entry, @setup)
  @log.push(entry)
}

// Call this as a run begins, with what the last run saved of the clock.
pub fn Referee.start_clock(edit self, saved: Timer?, now: Moment, first_turn_at: Moment? = none) {
  claim @is_same_but_for_time(old self)
  claim @clock.timer
    == if @clock.is_timing(@game) { saved else Timer { started_at: now } } else { none }

  @clock.start(@game, saved, now, first_turn_at)
}

// Moves the deadline if need be, to leave half the time after a reminder that's written now.
pub fn Referee.owe_reminder(edit self, now: Moment) {
  claim @is_same_but_for_time(old self) and @clock.ends_no_earlier_than(old @clock)

  // This never counts a reminder as sent.
  claim @clock == old @clock or @clock.owes_reminder()

  @clock.owe_reminder(now)
}

pub fn Referee.mark_reminder_sent(edit self, now: Moment) {
  claim @is_same_but_for_time(old self) and @clock.ends_no_earlier_than(old @clock)
  claim not @clock.owes_reminder()

  // The reminder counts from no earlier than the caller says.
  claim @clock == old @clock or (@clock.timer?.reminder is some(:sent(at)) and at >= now)

  @clock.mark_reminder_sent(now)
}

// Calls the turn missed, and returns the log's new entry.
pub fn Referee.call_miss(edit self, now: Moment) -> Entry {
  proved require @clock.is_overdue(now)
  claim (old @game).current().turn is some(turn)
    and result.verdict
      == :accepted(Move { seat: turn, version: (old @game).version(), action: :misses })
  claim @log == old @log + [result] and @game.version() == (old @game).version() + 1
  claim @game.current().board == (old @game).current().board
  claim @clock.timer == @clock.new_timer(@game, now) and @setup == old @setup

  // Its notice can be answered.
  claim result.version == @game.version()
    and mails_of(result, @setup)
      .has(:notice(turn_id(@setup.name, result.version, result.judged_at)))

  seat = @game.current().turn else panic("a finished game has no timer")
  entry = Entry {
    key: none,
    judged_at: now,
    sender: none,
    subject: "",
    text: "",
    verdict: :accepted(Move { seat, version: @game.version(), action: :misses }),
    version: @game.version() + 1,
  }

  @record(entry)
  entry
}

pub fn Referee.request_in(self, letter: Letter) -> Request? {
  answered = @mailed_versions.answered_by(letter, @setup, @game, @clock.first_turn_at)
  Request.find(letter, @setup.name, answered)
}

fn Referee.has_judged(self, letter: Letter) -> Bool { @judged.has(letter.identity) }

spec fn Referee.is_new(self, letter: Letter) -> Bool {
  not @log.any(entry => entry.key == letter.identity.key)
    and not @judged.has_old_copy(letter.identity)
}

// Whether the letter names a game, and hasn't been ruled on.
pub fn Referee.owes_reply(self, letter: Letter) -> Bool {
  claim result == (Request.find(letter, @setup.name) is not none and @is_new(letter))

  not @has_judged(letter) and Request.find(letter, @setup.name) is not none
}

// Returns none if the letter is owed no reply.
fn Referee.verdict_on(self, letter: Letter) -> Verdict? {
  claim (result is not none) == @owes_reply(letter)
  claim if result is some(:accepted(move)) {
    letter.sender is some(sender) and @setup.seat_of(sender.as_str()) == move.seat
  }

  if @has_judged(letter) { return none }
  ruling.verdict(@game, @setup, letter.sender?.as_str(), try @request_in(letter))
}

// Whether the letter has a move that would be played if it were ruled on now.
pub fn Referee.would_accept(self, letter: Letter) -> Bool {
  claim result == @is_fair_move(letter)

  @verdict_on(letter) is some(:accepted(_))
}

pub spec fn Referee.is_fair_move(self, letter: Letter) -> Bool {
  @is_new(letter)
    and @game.current().turn is some(turn)
    and letter.sender is some(sender)
    and @setup.players[turn].has_address(sender.as_str())
    and @request_in(letter) is some(Request { game, wish: :moves(version, action) })
    and game == @setup.name
    and version == @game.version()
    and @game.current().allows(Move { seat: turn, version, action })
}

// Rules on the letter and returns the log's new entry, unless no reply is owed.
pub fn Referee.judge(edit self, letter: Letter, now: Moment) -> Entry? {
  claim (result is not none) == (old self).owes_reply(letter)
  claim if result is some(entry) {
    entry.key == letter.identity.key and @log == old @log + [entry]
  } else {
    @log == old @log
  }

  // A fair move is always accepted, and nothing else changes the game.
  claim (@game != old @game) == (old self).is_fair_move(letter)

  // What's played is just the move that the letter asks for.
  spec before = (old @game).current()
  claim if @game != old @game {
    result?.verdict is some(:accepted(move))
      and before.turn == move.seat
      and (old self).request_in(letter)?.wish == :moves(move.version, move.action)
      and @game.moves == old @game.moves + [move]
      and @game.version() == move.version + 1
      and @game.current().board == before.board_after(move)
  }

  // The reply that gives the next player the turn can be answered.
  claim if result is some(entry) and entry.verdict is :accepted(_) {
    mails_of(entry, @setup).has(:reply(letter.identity.key))
  }

  // No message can make a player miss a turn.
  claim if result?.verdict is some(:accepted(move)) { move.action is not :misses }

  // The entry tells the truth about what happened to the game.
  claim (result?.verdict is some(:accepted(_))) == (@game != old @game)
  claim if result is some(entry) { entry.version == @game.version() }
  claim @setup == old @setup and identical(@judged.by_old_spelling, old @judged.by_old_spelling)

  // Each turn's time starts when it's given, and rejected mail doesn't restart it.
  claim @clock.timer
    == if @game == old @game { old @clock.timer } else { @clock.new_timer(@game, now) }

  verdict = try @verdict_on(letter)
  entry = Entry {
    key: letter.identity.key,
    judged_at: now,
    sender: letter.sender?.as_str(),
    subject: excerpt(letter.subject),
    text: excerpt(letter.text),
    version: @game.version() + if verdict is :accepted(_) { 1 } else { 0 },
    verdict,
    has_standard_key: true,
  }

  // This is why the reply to an accepted move has the form.
  prove if entry.verdict is :accepted(_) { entry.is_from_player(@setup) }

  @record(entry)
  entry
}
