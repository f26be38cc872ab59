// Which version the form in each of the referee's mails has, so that an answer needn't name it.
import ./game { Game }
import ./letter { Letter }
import ./log_entry { Entry }
import ./mail_id { MailId, turn_id }
import ./setup { Setup }

// The first turn's reminder follows no entry of the log, so it's not in here. It's known by
// `first_turn_at`, the time when that turn started.
pub type MailedVersions { pub readonly by_mail: Map<MailId, Size> }

pub fn MailedVersions.new() -> MailedVersions { MailedVersions { by_mail: Map() } }

// The mails that may give a player this entry's version: its reply or notice, and the reminder of
// the turn that it starts. A stranger's reply doesn't give it.
pub fn mails_of(entry: Entry, setup: Setup) -> List<MailId> {
  claim every key: Text {
    result.has(:reply(key)) == (entry.key == key and entry.is_from_player(setup))
  }

  claim if entry.move()?.action == :misses {
    result.has(:notice(turn_id(setup.name, entry.version, entry.judged_at)))
  }

  var mails = List<MailId>()
  if entry.key is some(key) and entry.is_from_player(setup) { mails.push(:reply(key)) }
  if entry.move() is some(move) {
    turn = turn_id(setup.name, entry.version, entry.judged_at)
    if move.action is :misses { mails.push(:notice(turn)) }
    if setup.time_limit is not none { mails.push(:reminder(turn)) }
  }

  mails
}

pub fn MailedVersions.add(edit self, entry: Entry, setup: Setup) {
  claim every mail: MailId {
    @by_mail.get(mail)
      == if mails_of(entry, setup).has(mail) { entry.version } else { (old @by_mail).get(mail) }
  }

  mails = mails_of(entry, setup)
  for at, mail in mails {
    // Without this, the proof takes a long search.
    invariant every id: MailId {
      @by_mail.get(id) == if mails[..at].has(id) { entry.version } else { (old @by_mail).get(id) }
    }

    @by_mail[mail] = entry.version
  }
}

// Whoever answers several forms at once has seen the latest of them.
pub fn MailedVersions.answered_by(
  self,
  letter: Letter,
  setup: Setup,
  game: Game,
  first_turn_at: Moment?,
) -> Size? {
  claim if result is some(version) {
    any id in letter.in_reply_to {
      MailId.parse(id, setup) is some(mail)
        and @on_form(mail, setup, game, first_turn_at) == version
    }
  }

  claim every id in letter.in_reply_to {
    if MailId.parse(id, setup) is some(mail)
        and @on_form(mail, setup, game, first_turn_at) is some(version) {
      result is some(latest) and latest >= version
    }
  }

  letter.in_reply_to
    .filter_map(id => @on_form(try MailId.parse(id, setup), setup, game, first_turn_at))
    .max()
}

// The version on this mail's form. Once a game is over, its mail has none.
pub fn MailedVersions.on_form(
  self,
  mail: MailId,
  setup: Setup,
  game: Game,
  first_turn_at: Moment?,
) -> Size? {
  claim if result is some(version) { version <= game.version() }

  if @by_mail.get(mail) is some(version) {
    return if game.positions[version].turn is none { none } else { version }
  }

  if is_first_reminder(mail, setup, game, first_turn_at) { 0 } else { none }
}

fn is_first_reminder(mail: MailId, setup: Setup, game: Game, first_turn_at: Moment?) -> Bool {
  // The guess below is never made while it could play a move.
  claim if result and game.version() == 0 {
    first_turn_at is some(at) and mail == :reminder(turn_id(setup.name, 0, at))
  }

  :reminder(turn) = mail else return false
  if first_turn_at is some(at) { return turn == turn_id(setup.name, 0, at) }

  // This game's first turn ended before saved games had `first_turn_at`. A wrong guess here can
  // only change the reason for a rejection, since version 0 is past.
  setup.time_limit is not none and game.version() > 0
}
