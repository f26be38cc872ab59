// Watches the incoming mailbox, which is only ever read.
import io
import system
import extra/mbox
import ./letter { Letter }
import ./outbox { NotAMailbox }

// The host may still be writing the last message, so that's held back until the file has been still
// for a while. Half a line gets much longer, since "c1" may be the start of "c12".
const patience = 2s
const mid_line_patience = 1m

type Progress = nothing | all_but_last | everything

// The file as it has been since `since`, and how much of that has been fetched.
type Sighting { stat: io.Stat, since: MonotonicTime, fetched: Progress }

pub type Inbox { pub readonly path: Path, sighting: Sighting? }

pub fn Inbox.new(take path: Path) -> Inbox { Inbox { path, sighting: none } }

// Returns all the letters that are wanted, in the mailbox's order, unless none of them can be new.
pub fn Inbox.fetch(edit self, is_wanted: fn(Letter) -> Bool) -> List<Letter> {
  (file, stat) = @open()
  now = Clock.monotonic()
  if @sighting?.stat != stat { @sighting = Sighting { stat, since: now, fetched: :nothing } }
  edit sighting = @sighting else panic("it has just been set")

  ends_line = stat.size == 0 or file.read_exact(stat.size - 1, 1) == "\n"
  is_settled = now - sighting.since >= if ends_line { patience } else { mid_line_patience }
  goal: Progress = if is_settled { :everything } else { :all_but_last }
  if sighting.fetched == goal { return [] }

  // A host that holds the lock is still writing, however long the file has been still.
  file.lock(wait: 0s, shared: true)
  letters = read_letters(file, is_settled, is_wanted)
  if file.stat() != stat { return [] }  // What was read may be a mix of old and new.
  sighting.fetched = goal
  letters
}

// The mailbox as it is, which a host that takes the lock can't add to until this is dropped.
pub type Backlog {
  pub readonly letters: List<Letter>,  // all that are wanted, even one that `fetch` is holding back
  pub readonly message_count: Size,
  pub readonly is_fetched: Bool,  // whether `fetch` has been through all of it
  _file: io.File,
}

// Returns none if the mailbox changed while it was being read.
pub fn Inbox.backlog(self, is_wanted: fn(Letter) -> Bool) -> Backlog? {
  (file, stat) = @open()
  file.lock(wait: 0s, shared: true)
  var message_count: Size = 0
  letters = read_letters(file, includes_last: true, letter => {
    message_count += 1
    is_wanted(letter)
  })

  if io.stat(@path) != stat { return none }
  is_fetched = stat.size == 0 or (@sighting?.stat == stat and @sighting?.fetched == :everything)
  Backlog { letters, message_count, is_fetched, _file: file }
}

fn Inbox.open(self) -> (io.File, io.Stat) {
  file = io.open(@path)
  stat = file.stat()
  if stat.kind is not :file { fail file.error(:not_file) }  // Reading a pipe would hang.
  (file, stat)
}

// This starts from the top each time, since a mail program may have rewritten any of the file.
fn read_letters(file: io.File, includes_last: Bool, is_wanted: fn(Letter) -> Bool) -> List<Letter> {
  var reader = mbox.Reader.new(), at: Size = 0
  reader.max_message_bytes = system.no_limit
  reader.trusts_content_length = false  // A sender could use it to swallow the next message.

  var letters = List<Letter>(), is_last_wanted = false
  loop {
    message = reader.next(() => file.next_at(edit at)) catch e {
      match e {
        io.Error(problem) => fail problem
        mbox.FormatError(_) => fail NotAMailbox { path: file.name }
        mbox.TooLargeError(_) => panic("no limit was set")
      }
    }

    letter = Letter.read(message else break)
    is_last_wanted = is_wanted(letter)
    if is_last_wanted { letters.push(letter) }
  }

  if is_last_wanted and not includes_last { _ = letters.pop() }
  letters
}
