// referee new FOLDER PLAYER... --name NAME --from ADDRESS
// referee run FOLDER --inbox FILE --outbox FILE
import cli
import io
import screen_io { ScreenIo }
import terminal
import extra/term_ui as ui
import ./board { Side }
import ./desk { Damaged, Desk, OneMailbox }
import ./game_file { GameFile }
import ./referee { Referee }
import ./setup { GameName, Person, Setup }
import ./time_limit { TimeLimit }
import ./view { View }
import ./wording
import ./outbox

// Referees a territory game that's played by email.
type Command =
  | new(folder: cli.File, players: Players, NewOptions)  // set up a game for 2 to 4 addresses
  | run(folder: cli.File, Mailboxes)                     // answer its mail, and show the board

type Players = List<Text> where 2 <= it.size <= 4, "needs 2 to 4 addresses"

data NewOptions {
  name: GameName,        // what the players call the game in their mail
  from: Text,            // the referee's own address
  size: Side = 7,        // how many cells wide and high the board is
  deadline: TimeLimit?,  // the time allowed for each turn, such as 90m or 3d
}

data Mailboxes {
  inbox: cli.File,   // the mbox file that moves arrive in
  outbox: cli.File,  // the mbox file that replies are added to
}

Command is cli.Cli

NewOptions is cli.Cli {
  name as "--name NAME", from as "--from ADDRESS", deadline as "--deadline TIME"
}

Mailboxes is cli.Cli

type Failure { exit_code: u8 = 1, message: LogLine }

// Rulings are made and mail is written only where it's proved that they're saved together.
claim never uses Referee.judge except [Desk.judge_waiting]
claim never uses Referee.call_miss except [Desk.save_miss]
claim never uses io.open_appender except [Desk.deliver, outbox.check_ready]

// Nor is a turn missed, or a reminder counted, except where that's proved to be fair.
claim never uses Desk.save_miss except [Desk.check_deadline]
claim never uses Referee.owe_reminder except [Desk.remind, Desk.write_reminder]
claim never uses Referee.mark_reminder_sent except [Desk.write_reminder]

// A game is saved only where it's proved to replace nothing but itself.
claim never uses io.save
claim never uses GameFile.open except [Desk.open]
claim never uses io.Folder.save except [GameFile.save]

const mail_interval = 1s

// How long the program has to finish after a signal such as SIGTERM.
const time_to_stop = 5s

fn person(text: Str) -> Person {
  Person.parse(text) else fail Failure { exit_code: 2, message: "{text} isn't an email address" }
}

fn set_up(folder: Path, addresses: Players, options: NewOptions) {
  players = addresses.map(address => person(address))
  chosen = Setup {
    name: options.name,
    side: options.size,
    referee: person(options.from),
    players,
    time_limit: options.deadline,
  }

  if chosen.repeated_address() is some(address) {
    fail Failure { exit_code: 2, message: "{address} is listed twice" }
  }

  if chosen.seat_of(chosen.referee.address) is some(seat) {
    address = chosen.players[seat].address
    fail Failure { exit_code: 2, message: "{address} is the referee's own address" }
  }

  if chosen.repeated_name() is some(name) {
    fail Failure {
      exit_code: 2,
      message: "two players are called {name}. Give them names, as in 'Ann <ann@example.org>'",
    }
  }

  desk.create(folder, chosen) catch e { fail Failure { message: "can't create the game: {e}" } }
  Console.print(wording.invitation(Referee.new(chosen)).trim_end())
}

fn open_desk(folder: Path, inbox: Path, outbox: Path) -> Desk {
  is_one_file = io.is_same_file(inbox, outbox) catch e { fail Failure { message: "{e}" } }
  if is_one_file { fail Failure { exit_code: 2, message: "{OneMailbox {}}" } }

  Desk.open(folder, inbox, outbox) catch e {
    fail Failure {
      message: match e {
        io.Error(problem) if problem.reason is :busy => "another referee is running this game"
        io.Error(problem) => "can't open the game: {problem}"
        Damaged(damage) => "the saved game is damaged: {damage.why}"
      },
    }
  }
}

// The referee never gives up on a file, but shows the problem and tries again.
fn problem_with<E: Shown>(work: fn() fails E) -> Text? {
  // A signal mustn't come between adding mail and saving that it's in.
  as_cleanup(() => work()) catch e { return "{e}" }
  none
}

// `ui.run` would undo an event that panics, and so forget mail that had already been written.
fn watch(edit current: Desk) -> u8 {
  var state = View {}
  (ending, received) = terminal.full_screen(time_to_stop, screen => with ScreenIo = screen.io() {
    state.problem = problem_with(() => current.save_clock())
    ui.run_without_undo((edit provider) => with ui.View = edit provider {
      if ui.every("mail", mail_interval) and not state.is_paused {
        state.problem = problem_with(() => current.attend())
      }

      state.show(current.referee)
    })
  }) catch e {
    fail Failure { message: "can't use the terminal: {e}" }
  }

  // If a signal stopped the program, it exits by that signal once main has returned.
  if received is some(signal) { Signals.exit_with_signal(signal) }
  match ending {
    :quit => 0
    :interrupted => 130  // as a shell reports Ctrl-C
  }
}

fn perform(command: Command) -> u8 {
  match command {
    :new(folder, players, options) => {
      set_up(folder.path(), players, options)
      0
    }
    :run(folder, mailboxes) => {
      var current = open_desk(folder.path(), mailboxes.inbox.path(), mailboxes.outbox.path())
      watch(edit current)
    }
  }
}

fn main() -> u8 {
  command = cli.read<Command>("referee") catch e { return cli.report(e) }
  perform(command) catch failure { io.report(failure.exit_code, "referee: {failure.message}") }
}
