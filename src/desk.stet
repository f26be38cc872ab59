// Connects the referee to the disk: the game's folder and the two mailboxes.
//
// A ruling is saved together with its reply before that reply is added to the outgoing mailbox. So
// wherever a run is stopped, the next one either rules afresh or finishes the delivery.
import io
import json { Json }
import ./game_file { GameFile }
import ./inbox { Backlog, Inbox }
import ./letter { Letter }
import ./log_entry { Entry }
import ./outbox { Pending }
import ./referee { Referee }
import ./outgoing_mail { OutgoingMail }
import ./setup { Setup, have_own_addresses }
import ./timer { Timer }

// The board isn't saved, since it's always replayed from the log.
data Saved {
  setup: Setup,
  log: List<Entry>,
  pending: Pending,
  timer: Timer? = none,
  first_turn_at: Moment? = none,
}

Saved is Json { is_saved = true }

pub data Damaged { why: Text }

pub data OneMailbox {}

pub OneMailbox is Shown {
  fn text(self) -> LogLine { "--inbox and --outbox are the same file" }
}

// How many messages the incoming mailbox had when the turn at this version was first found overdue.
data Overdue { version: Size, message_count: Size }

pub type Desk {
  pub readonly referee: Referee,
  waiting: List<Letter>,  // fetched, but not yet ruled on
  pending: Pending,
  overdue: Overdue?,
  is_durable: Bool,  // false if a power cut could bring back mail that has been delivered
  file: GameFile,
  inbox: Inbox,
  outbox: Path,
}

// Fails with `exists` if the folder already has a game.
pub fn create(folder: Path, setup: Setup) {
  proved require have_own_addresses(setup.players)
  proved require setup.tells_everyone_apart()

  GameFile.create(folder, json.encode(Saved { setup, log: [], pending: Pending {} }))
}

// Fails with `busy` if another referee has this game open.
pub fn Desk.open(take folder: Path, take inbox: Path, take outbox: Path) -> Desk {
  file = GameFile.open(folder)
  saved = json.decode_saved<Saved>(file.contents) catch e { fail Damaged { why: "{e}" } }
  if saved.setup.repeated_address() is some(address) {
    fail Damaged { why: "{address} is listed twice" }
  }

  var referee = Referee.restore(saved.setup, saved.log)
    else fail Damaged { why: "its log doesn't replay" }
  referee.start_clock(saved.timer, Clock.now(), saved.first_turn_at)
  Desk {
    referee,
    waiting: [],
    pending: saved.pending,
    overdue: none,
    is_durable: false,  // The last run's final save may not have reached the disk.
    file,
    inbox: Inbox.new(inbox),
    outbox,
  }
}

// The first turn's time has to outlast a run that ends, or is paused, before any check for mail.
pub fn Desk.save_clock(edit self) {
  if @referee.clock.timer is not none { save(edit @file, @referee, @pending) }
}

// Does all that's due. After a failure, the next call carries on from where this one got to.
pub fn Desk.attend(edit self) {
  // If another game has taken the folder's name, it may have taken the mailboxes' too.
  @file.check_in_place()
  @check_mail() catch e {
    // A player is reminded even if their answer couldn't be read yet.
    if @pending.mails.is_empty() { @remind() }
    fail e
  }

  @remind()
  @check_deadline()
  @deliver()
}

// Once a reminder is owed, every delivery tries it until it's written.
fn Desk.remind(edit self) {
  proved require @pending.mails.is_empty()
  claim before Referee.mark_reminder_sent(_, _) { outbox.deliver returned _ }

  now = Clock.now()
  if not @referee.clock.is_reminder_due(now) { return }

  // Whoever has moved needs no reminder. If the mail can't be read, they get one in case.
  has_moved = (@backlog() is some(backlog) and @has_fair_move(backlog)) catch _ { false }
  if has_moved { return }
  @referee.owe_reminder(now)
  @pending = Pending {}  // Any earlier attempt was at other mail, all of which is in.
  @deliver()
}

fn Desk.backlog(self) -> Backlog? { @inbox.backlog(letter => @referee.owes_reply(letter)) }

fn Desk.has_fair_move(self, backlog: Backlog) -> Bool {
  backlog.letters.any(letter => @referee.would_accept(letter))
}

// Calls the turn missed if its time has run out, unless mail has to be dealt with first.
fn Desk.check_deadline(edit self) {
  proved require @pending.mails.is_empty()

  // Nobody misses a turn unless both mailboxes work, and none of the waiting mail is a fair move.
  claim before Desk.save_miss(_, now) {
    Clock.now returned now
      and outbox.check_ready returned _
      and any Inbox.backlog returned some(backlog) {
        every letter in backlog.letters { not (old @referee).is_fair_move(letter) }
      }
  }

  now = Clock.now()
  if not @referee.clock.is_overdue(now) { return }
  backlog = @backlog() else return
  if @has_fair_move(backlog) { return }

  // The last message may be half of a move, so it's waited for. Those that follow it aren't, or a
  // stream of them could stall the game.
  seen = Overdue { version: @referee.game.version(), message_count: backlog.message_count }
  if @overdue?.version != seen.version { @overdue = seen }
  if @overdue == seen and not backlog.is_fetched { return }

  outbox.check_ready(@outbox)
  @save_miss(now)
  _ = take backlog  // Until now, no move could be added.
}

// Like a ruling, a miss counts only once it has been saved with its mail.
fn Desk.save_miss(edit self, now: Moment) {
  proved require @pending.mails.is_empty(), @referee.clock.is_overdue(now)
  claim save.calls.size == 1
  claim before save(_, referee, pending) {
    referee.log.last() is some(entry)
      and referee.log == old @referee.log + [entry]
      and pending.mails == [OutgoingMail.notice(referee, entry)]
  }

  claim if succeeds {
    any save(_, saved, noted) returned _ { saved.log == @referee.log and noted == @pending }
  } else {
    @referee == old @referee and @pending == old @pending
  }

  var referee = copy @referee, pending = copy @pending
  entry = referee.call_miss(now)
  pending.mails.push(OutgoingMail.notice(referee, entry))
  save(edit @file, referee, pending)
  (@referee, @pending) = (referee, pending)
}

// Answers any new mail.
fn Desk.check_mail(edit self) {
  claim if succeeds {
    @waiting.is_empty() and @pending.mails.is_empty() and @is_durable
  }

  // No letter that has been fetched is dropped without a ruling, even if this fails.
  claim every letter in old @waiting { @is_dealing_with(letter) }
  claim every Inbox.fetch(_, _) returned letters {
    every letter in letters { @is_dealing_with(letter) }
  }

  @deliver()
  if @waiting.is_empty() {
    @waiting = @inbox.fetch(letter => @referee.owes_reply(letter))
  }

  if not @waiting.is_empty() { @judge_waiting() }
  @deliver()
}

spec fn Desk.is_dealing_with(self, letter: Letter) -> Bool {
  @waiting.has(letter) or not @referee.owes_reply(letter)
}

// This works on a copy, so that the screen never shows a ruling that couldn't be saved.
fn Desk.judge_waiting(edit self) {
  proved require @pending.mails.is_empty()

  // The one save has each new ruling together with its reply, and has no other reply.
  claim save.calls.size == 1
  claim before save(_, referee, pending) {
    answers_each_ruling(old @referee.log, referee.log, old @waiting, pending.mails)
  }

  // No letter is forgotten until it has a ruling on the disk.
  claim if succeeds {
    (any save(_, saved, noted) returned _ { saved.log == @referee.log and noted == @pending })
      and @waiting.is_empty()
      and every letter in old @waiting { not @referee.owes_reply(letter) }
  } else {
    identical(@referee, old @referee) and @pending == old @pending and @waiting == old @waiting
  }

  var referee = copy @referee, pending = copy @pending
  for letter in @waiting {
    // The mailbox may hold two copies of one message.
    entry = referee.judge(letter, Clock.now()) else continue
    pending.mails.push(OutgoingMail.reply(referee, letter, entry))
  }

  save(edit @file, referee, pending)
  (@referee, @pending, @waiting) = (referee, pending, [])
}

// The nth reply answers the nth entry that `log` adds to `earlier`, and is for that entry's letter.
spec fn answers_each_ruling(
  earlier: [Entry],
  log: [Entry],
  letters: [Letter],
  replies: [OutgoingMail],
) -> Bool {
  earlier.is_prefix_of(log)
    and log.size == earlier.size + replies.size
    and every n, reply in replies {
      any letter in letters {
        letter.identity.key == log[earlier.size + n].key and any then: Referee {
          then.log == log[..=earlier.size + n]
            and reply == OutgoingMail.reply(then, letter, log[earlier.size + n])
        }
      }
    }
}

fn Desk.deliver(edit self) {
  claim @referee.is_same_but_for_time(old @referee) and @waiting == old @waiting
  claim if succeeds { @pending.mails.is_empty() and @is_durable }

  // Only a delivery changes what's owed, and it's given all of that.
  claim if outbox.deliver never called { @pending == old @pending }
  claim before outbox.deliver(path, owed, _) { path == old @outbox and owed == old @pending }
  claim outbox.deliver returned _ or outbox.is_rest_of(@pending, old @pending)

  // Nothing is added to the players' own mail.
  claim before outbox.deliver(path, _, _) {
    last io.is_same_file(first, second) returned false
      and first == old @inbox.path
      and second == path
  }

  // Mails are written only once they're on the disk with their entries, and with where they go.
  claim before outbox.add_batch(mailbox, batch) {
    last save(_, saved, noted) returned _
      and saved.log == (old @referee).log
      and noted == batch
      and noted.attempt_at == mailbox.size
  }

  // Once they've been written, the disk is told that they're no longer owed.
  claim if succeeds and (old @pending.mails.size > 0 or not old @is_durable) {
    last save(_, _, noted) returned _ and noted.mails.is_empty()
  }

  claim if fails and outbox.deliver returned _ { not @is_durable }

  is_reminding = @referee.clock.owes_reminder()
  if not @pending.mails.is_empty() or is_reminding {
    // This can't be known at the start, when either file may be missing.
    if io.is_same_file(@inbox.path, @outbox) { fail OneMailbox {} }
    if is_reminding { @write_reminder() } else { @write_pending(reminder: none) }
    @is_durable = false
  }

  if not @is_durable {
    save(edit @file, @referee, @pending)
    @is_durable = true
  }
}

fn Desk.write_reminder(edit self) {
  // A reminder counts as sent only from a time that was read after its delivery.
  claim before Referee.mark_reminder_sent(_, at) {
    outbox.deliver returned _ and after outbox.deliver returned _ { Clock.now returned at }
  }

  // Each try may move the deadline, so the reminder is worded afresh.
  @referee.owe_reminder(Clock.now())
  @write_pending(OutgoingMail.reminder(@referee))
  @referee.mark_reminder_sent(Clock.now())
}

fn Desk.write_pending(edit self, reminder: OutgoingMail?) {
  outbox.deliver(@outbox, edit @pending, noted => save(edit @file, @referee, noted), reminder)
}

fn save(edit file: GameFile, referee: Referee, pending: Pending) {
  claim if succeeds {
    any GameFile.save(_, text) returned _ {
      json.spells(text, Saved {
        setup: referee.setup,
        log: referee.log,
        pending,
        timer: referee.clock.timer,
        first_turn_at: referee.clock.first_turn_at,
      })
    }
  }

  saved = Saved {
    setup: referee.setup,
    log: referee.log,
    pending,
    timer: referee.clock.timer,
    first_turn_at: referee.clock.first_turn_at,
  }

  file.save(json.encode(saved))
}
