// Which version an answer to one of the referee's mails is made against.
part of referee

pub spec fn Referee.is_answer(self, letter: Letter, mail: MailId) -> Bool {
  any id in letter.in_reply_to { MailId.parse(id, @setup) == mail }
}

// Whoever answers a mail about the current version moves against that version.
pub proof fn current_mail_gives_version(
  referee: Referee,
  entry: Entry,
  mail: MailId,
  letter: Letter,
) {
  require referee.log.has(entry), entry.version == referee.game.version()
  require referee.game.current().turn is not none
  require mails_of(entry, referee.setup).has(mail), referee.is_answer(letter, mail)
  claim referee.request_in(letter)
    == Request.find(letter, referee.setup.name, referee.game.version())
}

// An answer to a reply never gets any version but that reply's, so it can't be played on a board
// that its sender hasn't seen.
pub proof fn reply_gives_own_version(referee: Referee, key: Text) {
  spec given = referee.mailed_versions.on_form(
    :reply(key),
    referee.setup,
    referee.game,
    referee.clock.first_turn_at,
  )
  claim if given is some(version) {
    any entry in referee.log { entry.key == key and entry.version == version }
  }
}
