// Connects the referee to the disk: the game's folder and the two mailboxes.
//
// A ruling is saved together with its reply before that reply is added to the outgoing mailbox. So
// wherever a run is stopped, the next one either rules afresh or finishes the delivery.
import io
import json { Json }
import ./inbox { Inbox }
import ./letter { Letter }
import ./outbox { Pending }
import ./referee { Entry, Referee }
import ./reply { Reply }
import ./setup { Setup, have_own_addresses }

// The board isn't saved, since it's always replayed from the log.
data Saved { setup: Setup, log: List<Entry>, pending: Pending }

Saved is Json { is_saved = true }

pub data Damaged { why: Text }

pub type Desk {
  pub readonly referee: Referee,
  waiting: List<Letter>,  // fetched, but not yet ruled on
  pending: Pending,
  is_durable: Bool,  // false if a power cut could bring back replies that have been delivered
  folder: Path,
  inbox: Inbox,
  outbox: Path,
  _lock: io.Lock,
}

fn game_file(folder: Path) -> Path { "{folder}/game.json" }

// Fails with `exists` if the folder already has a game.
pub fn create(folder: Path, setup: Setup) {
  proved require have_own_addresses(setup.players)

  io.make_folders(folder)
  io.save_new(game_file(folder), json.encode(Saved { setup, log: [], pending: Pending {} }))
}

// Fails with `busy` if another referee has this game open.
pub fn Desk.open(take folder: Path, take inbox: Path, take outbox: Path) -> Desk {
  lock = io.lock("{folder}/", wait: 0s)
  contents = io.read(game_file(folder))
  saved = json.decode_saved<Saved>(contents) catch e { fail Damaged { why: "{e}" } }
  referee = Referee.restore(saved.setup, saved.log)
    else fail Damaged { why: "its log doesn't replay" }
  Desk {
    referee,
    waiting: [],
    pending: saved.pending,
    is_durable: false,  // The last run's final save may not have reached the disk.
    folder,
    inbox: Inbox.new(inbox),
    outbox,
    _lock: lock,
  }
}

// Answers any new mail. After a failure, the next call carries on from where this one got to.
pub fn Desk.check_mail(edit self) {
  @deliver()
  if @waiting.is_empty() {
    @waiting = @inbox.fetch(letter => @referee.owes_reply(letter))
  }

  if not @waiting.is_empty() { @judge_waiting() }
  @deliver()
}

// This works on a copy, so that the screen never shows a ruling that couldn't be saved.
fn Desk.judge_waiting(edit self) {
  var referee = copy @referee, pending = copy @pending
  for letter in @waiting {
    // The mailbox may hold two copies of one message.
    entry = referee.judge(letter, Clock.now()) else continue
    pending.replies.push(Reply.compose(referee, letter, entry))
  }

  save(@folder, referee, pending)
  (@referee, @pending, @waiting) = (referee, pending, [])
}

fn Desk.deliver(edit self) {
  if not @pending.replies.is_empty() {
    outbox.deliver(@outbox, edit @pending, noted => save(@folder, @referee, noted))
    @is_durable = false
  }

  if not @is_durable {
    save(@folder, @referee, @pending)
    @is_durable = true
  }
}

fn save(folder: Path, referee: Referee, pending: Pending) {
  io.save(game_file(folder), json.encode(Saved { setup: referee.setup, log: referee.log, pending }))
}
