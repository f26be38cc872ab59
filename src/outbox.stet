// Adds each mail to the outgoing mailbox once, even if an earlier attempt was cut short.
import io
import json { Json }
import extra/mbox
import ./letter { Letter }
import ./outgoing_mail { OutgoingMail }

pub data Pending {
  // The replies and notices that aren't known to be in the mailbox.
  mails: List<OutgoingMail> = [],

  // The words that the last attempt gave a reminder, until they're found in the mailbox. They're
  // only kept to recognize what it wrote, since the turn's timer says whether a reminder is owed.
  attempted_reminder: OutgoingMail? = none,

  // The mailbox's size when the last attempt began, if that didn't finish.
  attempt_at: Size? = none,
}

pub Pending is Json {
  mails as "replies"
  attempted_reminder as "reminder"
}

pub data NotAMailbox { path: Text }

pub NotAMailbox is Shown {
  fn text(self) -> LogLine { "{@path} isn't a mailbox in mbox format" }
}

// Empties `pending` into the mailbox, and adds `reminder` unless an earlier attempt got it there.
// Before any mail is written, `note` has to save what it's given, which is what a later run needs
// to finish the job.
pub fn deliver<E>(
  path: Path,
  edit pending: Pending,
  note: fn(Pending) fails E | io.Error | NotAMailbox,
  reminder: OutgoingMail? = none,
) fails E | io.Error | NotAMailbox {
  // A first attempt writes all of the mails. A later one leaves out only those that it has found
  // in the mailbox, and synced.
  claim if succeeds {
    pending == Pending {}
      and any add_batch(_, written) returned _ { is_rest_of(written, old pending) }
  } else {
    is_rest_of(pending, old pending)
  }

  // So it is with the reminder, which is written in its latest words.
  claim before add_batch(_, written) {
    if old pending.attempt_at is none {
      written.attempted_reminder == reminder
    } else if old pending.attempted_reminder is some(attempted) {
      written.attempted_reminder == reminder
        or any letters_in(_) returned letters { is_among(attempted, letters) }
    }
  }

  claim add_batch.calls.size <= 1
  claim before letters_in(_) {
    old pending.attempt_at is not none and io.Appender.sync returned _
  }

  // The screen stands still during a wait, so a busy mailbox is left for the next try.
  var mailbox = io.open_appender(path, wait: 0s)
  if pending.attempt_at is some(start) { undo_attempt(edit mailbox, start, pending.batch()) }
  check_format(mailbox)

  // The host may have changed the mailbox since that attempt, and so moved what it wrote.
  is_retry = pending.attempt_at is not none
  if is_retry {
    // What's found here won't be written again, and that attempt may have ended before its sync.
    mailbox.sync()
    letters = letters_in(mailbox.file)
    pending.mails.retain(mail => not is_among(mail, letters))
    if pending.attempted_reminder is some(attempted) and is_among(attempted, letters) {
      pending.attempted_reminder = none
    }
  }

  was_reminder_found = is_retry and pending.attempted_reminder is none
  if not was_reminder_found { pending.attempted_reminder = reminder }
  if mailbox.size > 0 and mailbox.file.read_exact(mailbox.size - 1, 1) != "\n" {
    mailbox.add("\n")
    mailbox.sync()
  }

  pending.attempt_at = mailbox.size
  note(pending)
  add_batch(edit mailbox, pending)
  pending = Pending {}
}

pub spec fn is_rest_of(rest: Pending, whole: Pending) -> Bool {
  rest.mails == whole.mails or any letters_in(_) returned letters {
    rest.mails == whole.mails.filter(mail => not is_among(mail, letters))
  }
}

// Fails if the mailbox couldn't take mail now.
pub fn check_ready(path: Path) {
  claim if succeeds { io.open_appender returned _ and check_format returned _ }
  claim never uses io.Appender.add
  claim never uses io.Appender.cut_to

  check_format(io.open_appender(path, wait: 0s))
}

// The start of a file shows whether it's a mailbox.
fn check_format(mailbox: io.Appender) {
  start = mailbox.file.read_exact(0, min(mailbox.size, 4096)) else fail mailbox.file.error(:changed)
  _ = mbox.parse(start) catch _ { fail NotAMailbox { path: mailbox.file.name } }
}

fn letters_in(mailbox: io.File) -> List<Letter> {
  stored = mbox.parse(mailbox.read_all()) catch _ { fail NotAMailbox { path: mailbox.name } }
  stored.map(message => Letter.read(message))
}

fn add_batch(edit mailbox: io.Appender, pending: Pending) {
  claim if succeeds {
    mailbox.added == old mailbox.added + pending.batch().bytes
      and mailbox.synced_size == mailbox.size
  }

  mailbox.add(pending.batch())
  mailbox.sync()
}

fn Pending.batch(self) -> Text {
  claim result.bytes
    == @mails.flat_map(mail => mail.text.bytes) + (@attempted_reminder?.text else "").bytes

  @mails.map(mail => mail.text).join("") + (@attempted_reminder?.text else "")
}

// Removes the end of the mailbox if that's all or part of the batch. Even a whole one is written
// again, since it may never have reached the disk.
fn undo_attempt(edit mailbox: io.Appender, start: Size, batch: [u8]) {
  if not start < mailbox.size <= start + batch.size { return }
  tail = mailbox.file.read_exact(start, mailbox.size - start) else fail mailbox.file.error(:changed)
  for at, byte in tail {
    // A power cut can leave zeros in place of what was written.
    if byte != batch[at] and byte != 0 { return }
  }

  mailbox.cut_to(start)
}

// A mail's key comes from its Message-ID, and its text shows that it's whole.
fn is_among(mail: OutgoingMail, letters: [Letter]) -> Bool {
  messages = mbox.parse(mail.text) catch _ { panic("a mail is stored as a mailbox") }
  sent = Letter.read(messages[0])
  letters.any(letter => letter.identity.key == sent.identity.key and letter.text == sent.text)
}
