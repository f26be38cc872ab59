// These tests run the real main on a simulated machine, where waiting takes no time.
import file_details
import sim
import time
import extra/tui
import server/scenarios {
  HostProcess, becomes_true, main_host, power_loss, read_file, run_command, start_command, wait,
  write_file,
}
import ./letter { Letter }
import ./phrases { missed, reminder }
import ./samples { answer_to, answers_in, email, messages_in, move_text, stored }

const new_game =
  "new game --name harbour --from referee@example.org ann@example.org bob@example.org"

const run_game = "run game --inbox in --outbox out"

fn with_game(scene: fn()) {
  scenarios.run(main, autostart: false, files: [("in", "")], () => {
    expect run_command(new_game).stdout.contains("Version 0. ann to move")
    scene()
  })
}

fn start_referee() -> HostProcess { start_command(run_game, has_terminal: true) }

fn post(id: Int, who: Str, version: Int, cell: Str) {
  earlier = read_file("in") else ""
  write_file("in", "{earlier}{stored(email(id, who, move_text(version, cell)))}")
}

fn answers() -> List<Text> { answers_in(read_file("out") else "") }

fn screen_of(process: HostProcess) -> Text {
  var pane = tui.Pane.new(80, 24, 0)
  _ = pane.push(process.terminal_output().bytes)
  pane.frame(0).text()
}

fn comes_to_show(process: HostProcess, text: Str) -> Bool {
  becomes_true(10s, () => screen_of(process).contains(text))
}

test "a move is answered and shown, and q quits" with scenarios {
  with_game(() => {
    process = start_referee()
    post(1, "ann", 0, "b2")
    expect comes_to_show(process, "bob to move") and answers() == ["1 Accepted: ann claimed b2."]
    process.type_text("q")
    expect process.wait_for_exit(1s) == 0
  })
}

test "mail waits during a pause" with scenarios {
  with_game(() => {
    process = start_referee()
    process.type_text("p")
    post(1, "ann", 0, "b2")
    wait(10s)
    expect answers() == []
    process.type_text("p")
    expect comes_to_show(process, "bob to move") and answers().size == 1
  })
}

test "a problem with a file is shown until it's mended" with scenarios {
  with_game(() => {
    write_file("out", "shopping list")
    post(1, "ann", 0, "b2")
    process = start_referee()
    expect comes_to_show(process, `"out" isn't a mailbox`)
    write_file("out", "")
    expect comes_to_show(process, "Watching") and answers().size == 1
  })
}

test "of two referees that start at once, only one runs the game" with scenarios {
  with_game(() => {
    post(1, "ann", 0, "b2")
    processes = [start_referee(), start_referee()]
    wait(10s)
    expect processes.count(process => process.exit_code() == 1) == 1 and answers().size == 1
  })
}

test "Ctrl-C isn't a success" with scenarios {
  with_game(() => {
    process = start_referee()
    expect comes_to_show(process, "quit")
    process.type_text("\x03")
    expect process.wait_for_exit(1s) == 130
  })
}

fn is_refused(arguments: Str, exit_code: Int, words: Str) -> Bool {
  result = run_command(arguments)
  result.exit_code == exit_code and result.stderr.contains(words)
}

test "each mistake in starting is explained" with scenarios {
  with_game(() => {
    other = "new other --from r@x.org a@x.org"
    expect is_refused("{other} --name g", 2, "2 to 4")
    expect is_refused("{other} A@x.org --name g", 2, "listed twice")
    expect is_refused("{other} bob --name g", 2, "isn't an email address")
    expect is_refused("{other} b@x.org --name G", 2, "lower-case")
    expect is_refused("{other} b@x.org --name g --size 20", 2, "19")
    expect is_refused(new_game, 1, "exists")
    expect is_refused("run other --inbox in --outbox out", 1, "can't open the game")
    expect is_refused("run game --inbox in --outbox in", 2, "same file")
    expect is_refused(run_game, 1, "can't use the terminal")
    write_file("game/game.json", "[")
    expect is_refused(run_game, 1, "damaged")
  })
}

test "players who can't be told apart are refused, and nothing is created" with scenarios {
  with_game(() => {
    other = "new other --name g --from ref@example.org"
    (players, words) = each(
      ("me@ann.org me@bob.org", "called me. Give them names, as in 'Ann <"),
      ("'Sam <a@example.org>' 'sam <b@example.org>'", "called sam."),
      ("sam@x.org ann@x.org bob@x.org 'SAM <b@x.org>'", "called SAM."),
      ("REF@example.org bob@example.org", "REF@example.org"),
    )
    expect is_refused("{other} {players}", 2, words)
    expect is_refused("new other --name g --from r@müller.de a@x.org r@xn--mller-kva.de", 2, "own")
    expect read_file("other/game.json") is none
    expect run_command("{other} 'Ann <me@ann.org>' 'Bob <me@bob.org>'").exit_code == 0
  })
}

// `first_run` has to start a referee on three messages, and kill it. They're answered in two
// rounds, since the last is held back for a while.
fn check_recovery(first_run: fn()) {
  with_game(() => {
    post(1, "ann", 0, "b2")
    post(2, "ann", 1, "c3")
    post(3, "bob", 1, "f6")
    first_run()

    // The host sends what it finds once the referee has recovered. No power cut may bring it back.
    expect comes_to_show(start_referee(), "Version 2")
    wait(2s)
    power_loss()
    expect answers() == [
      "1 Accepted: ann claimed b2.",
      "2 Rejected: It's bob's turn.",
      "3 Accepted: bob claimed f6.",
    ]

    write_file("out", "")
    post(4, "ann", 2, "c3")
    expect comes_to_show(start_referee(), "Version 3")
    expect answers() == ["4 Accepted: ann claimed c3."]
  })
}

fn kill_after(process: HostProcess, time: Duration) {
  wait(time)
  process.signal(:kill)
}

// This has more faults than `--thorough` tries in one test. slow/faults.py combines them, and the
// tests below take the run in parts, so that the gate can try all of each part's.
test "whatever fails, each message gets exactly one reply" with scenarios {
  check_recovery(() => simulate(() => kill_after(start_referee(), 5s)))
}

// Nothing has been written yet, so there's nothing for a crash to interrupt.
test "no single fault as the referee starts loses or repeats a reply" with scenarios {
  check_recovery(
    () => simulate(except: [:crash, :power_loss], () => kill_after(start_referee(), 500ms))
  )
}

// Tries faults between these times in the run, when the replies go from `had` to `has`.
fn check_round(start: Duration, end: Duration, had: Size, has: Size) {
  check_recovery(() => {
    process = start_referee()
    wait(start)
    expect answers().size == had
    sim.set_max_delay(1ms)  // So that the round fits in that time, unless something fails.
    if each(true, false) {
      simulate(only: [:error], () => kill_after(process, end - start))
    } else {
      simulate(except: [:error], () => kill_after(process, end - start))
    }

    if not Sim.has_faults() { expect answers().size == has }
  })
}

test "no single fault in the first round loses or repeats a reply" with scenarios {
  check_round(500ms, 1500ms, 0, 2)
}

test "no single fault in the second round loses or repeats a reply" with scenarios {
  check_round(1500ms, 4500ms, 2, 3)
}

test "a SIGTERM ends the referee, and the game carries on afterward" with scenarios {
  with_game(() => {
    post(1, "ann", 0, "b2")
    process = start_referee()
    expect comes_to_show(process, "Version 1")
    process.signal(:term)
    expect process.wait_for_exit(5s) == 143
    expect comes_to_show(start_referee(), "Version 1") and answers().size == 1
  })
}

const last_operation = 150

test "wherever the host rewrites the incoming mailbox, each message is answered once"
    with scenarios {
  with_game(() => {
    post(1, "ann", 0, "b2")
    post(2, "bob", 1, "f6")
    earlier = read_file("in") else ""
    operation = each(1..=last_operation)
    (_, rewrite) = sim.pause_at_file_operation(
      operation,
      1m,
      () => {
        _ = start_referee()
        wait(5s)
      },
      // A third arrives, and a mail program marks the others. That moves them so far that a mix of
      // the old file and the new would put Ann's claim in Bob's message.
      _ => {
        write_file("in", earlier.replace("Subject:", "X-Keywords: {"old ".repeat(80)}\nSubject:"))
        post(3, "ann", 2, "c3")
      },
    )

    if operation == last_operation { expect rewrite is none }  // So no operation was left out.
    if rewrite is none { post(3, "ann", 2, "c3") }
    wait(5s)
    expect answers() == [
      "1 Accepted: ann claimed b2.",
      "2 Accepted: bob claimed f6.",
      "3 Accepted: ann claimed c3.",
    ]
  })
}

test "wherever a signal asks the referee to stop, the host may take the replies at once"
    with scenarios {
  with_game(() => {
    post(1, "ann", 0, "b2")
    post(2, "bob", 1, "f6")
    operation = each(1..=last_operation)
    process = start_referee()
    (_, stop) =
      sim.pause_at_file_operation(operation, 1m, () => wait(5s), _ => process.signal(:term))

    if operation == last_operation { expect stop is none }  // So no operation was left out.
    if stop is none { process.signal(:term) }
    expect process.wait_for_exit(5s) == 143
    sent = answers()
    write_file("out", "")
    _ = start_referee()
    wait(5s)
    expect sent + answers() == ["1 Accepted: ann claimed b2.", "2 Accepted: bob claimed f6."]
  })
}

test "one file can't be both mailboxes, even if it doesn't exist at the start" with scenarios {
  with_game(() => {
    process = start_command("run game --inbox box --outbox box", has_terminal: true)
    wait(2s)
    move = stored(email(1, "ann", move_text(0, "b2")))
    write_file("box", move)
    wait(5s)
    expect read_file("box") == move and comes_to_show(process, "same file")

    process.type_text("q")
    expect process.wait_for_exit(1s) == 0
    expect comes_to_show(start_referee(), "Version 1")
    expect becomes_true(5s, () => answers() == ["1 Accepted: ann claimed b2."])
  })
}

test "`new` takes a deadline from 2 seconds to 60 days, and refuses anything else" with scenarios {
  scenarios.run(main, autostart: false, () => {
    for time in ["1s", "61d", "3", "1.5d", "3w", "99999999999999999999d"] {
      expect is_refused("{new_game} --deadline {time}", 2, "from 2s to 60d")
    }

    expect read_file("game/game.json") is none
    (time, words) = each(("2s", "2 seconds"), ("90m", "90 minutes"), ("60d", "60 days"))
    result = run_command("{new_game} --deadline {time}")
    expect result.exit_code == 0 and result.stdout.contains("for each turn is {words},")
  })
}

// Ann and Bob play harbour, and have names as well as addresses.
fn with_named_players(options: Str, scene: fn()) {
  scenarios.run(main, autostart: false, files: [("in", "")], () => {
    players = "'Ann <ann@example.org>' 'Bob <bob@example.org>'"
    command = "new game {players} --name harbour --from referee@example.org {options}"
    expect run_command(command).exit_code == 0
    scene()
  })
}

fn with_deadline(time_allowed: Str, scene: fn()) {
  with_named_players("--deadline {time_allowed}", scene)
}

fn quit(process: HostProcess) {
  process.type_text("q")
  expect process.wait_for_exit(1s) == 0
}

// The deadline that the latest mail gives.
fn stated_deadline() -> Moment {
  mailbox = read_file("out") else ""
  stated = mailbox.split_text("'s deadline is ").last() else ""
  time.parse("{stated[..10]}T{stated[11..19]}Z") else panic("no deadline is given in {mailbox}")
}

test "the first turn's time starts with the first run, however short that is" with scenarios {
  with_deadline("1h", () => {
    expect is_refused(run_game, 1, "can't use the terminal")
    wait(10m)
    (started_at, process) = (Clock.now(), start_referee())
    wait(200ms)
    if each(true, false) { quit(process) } else { power_loss() }

    wait(10m)
    post(1, "bob", 0, "f6")
    expect comes_to_show(start_referee(), "Ann's deadline is")
    expect becomes_true(5s, () => answers() == ["1 Rejected: It's Ann's turn."])
    expect 1h <= stated_deadline() - started_at <= 1h + 1s
  })
}

test "a reminder that's late moves the deadline, and isn't sent again" with scenarios {
  with_deadline("4s", () => {
    first = start_referee()
    wait(500ms)
    quit(first)
    wait(5s)

    second = start_referee()
    expect becomes_true(1500ms, () => answers() == [reminder])
    expect 1500ms <= stated_deadline() - Clock.now() <= 3s
    quit(second)
    _ = start_referee()
    wait(1500ms)
    expect answers() == [reminder]
  })
}

// All the mail of a game in which nobody writes.
const silent_game: List<Text> = [
  reminder,
  missed,
  reminder,
  " Bob missed a turn.",
  reminder,
  " Ann missed a second turn and is out.",
]

// Waits for the next mail, and returns its first line.
fn next_mail(within: Duration = 4s) -> Text {
  count = answers().size
  expect becomes_true(within, () => answers().size > count)
  answers()[count]
}

test "a silent player is reminded, misses the turn, and is then too late" with scenarios {
  with_deadline("4s", () => {
    process = start_referee()
    wait(1900ms)
    expect answers() == [] and next_mail(1200ms) == reminder
    wait(1900ms)
    expect answers() == [reminder] and next_mail(1200ms) == missed
    expect (read_file("out") else "").contains("X Ann: 1\nO Bob: 1\n\nVersion 1. Bob to move")
    expect comes_to_show(process, "Bob's deadline is")

    post(1, "ann", 0, "b2")
    expect becomes_true(4s, () => answers().has("1 Rejected: Your time for version 0 ran out."))
  })
}

test "a move that comes after the deadline, during a pause or a stop, is played" with scenarios {
  with_deadline("4s", () => {
    (process, pauses) = (start_referee(), each(true, false))
    expect next_mail() == reminder
    if pauses { process.type_text("p") } else { quit(process) }
    wait(each(3s, 1m))
    post(1, "ann", 0, "b2")
    if pauses { process.type_text("p") } else { _ = start_referee() }
    expect next_mail(5s) == "1 Accepted: Ann claimed b2." and not answers().has(missed)
    expect 3500ms <= stated_deadline() - Clock.now() <= 5s
  })
}

test "a second miss in a row ends a game for two, and no mail follows" with scenarios {
  with_deadline("4s", () => {
    process = start_referee()
    wait(30s)
    quit(process)
    expect comes_to_show(start_referee(), "Game over: Bob wins")
    wait(30s)
    expect answers() == silent_game
    expect (read_file("out") else "").contains(
      "X Ann: 1 (out)\nO Bob: 1\n\nVersion 3. Game over: Bob wins."
    )
  })
}

test "a move between two misses keeps a player in" with scenarios {
  with_deadline("4s", () => {
    process = start_referee()
    expect becomes_true(6s, () => answers().has(missed))
    post(1, "bob", 1, "f6")
    post(2, "ann", 2, "b2")
    post(3, "bob", 3, "e5")
    expect becomes_true(12s, () => answers().count(answer => answer == missed) == 2)
    expect comes_to_show(process, "Version 5") and comes_to_show(process, "Bob to move")
  })
}

// Nobody writes. `first_run` has to start a referee, and kill it.
fn check_silent_game(first_run: fn()) {
  with_deadline("4s", () => {
    first_run()
    _ = start_referee()
    wait(30s)
    power_loss()
    expect answers() == silent_game
  })
}

test "whatever fails, each reminder and notice is sent once" with scenarios {
  check_silent_game(() => simulate(() => kill_after(start_referee(), 6s)))
}

// Tries faults in the second after `start`, when one more mail is written.
fn check_own_mail(start: Duration, had: Size) {
  check_silent_game(() => {
    process = start_referee()
    wait(start)
    expect answers().size == had
    sim.set_max_delay(1ms)
    if each(true, false) {
      simulate(only: [:error], () => kill_after(process, 1s))
    } else {
      simulate(except: [:error], () => kill_after(process, 1s))
    }

    if not Sim.has_faults() { expect answers().size == had + 1 }
  })
}

test "no single fault loses or repeats a reminder" with scenarios { check_own_mail(1500ms, 0) }

test "no single fault loses or repeats a notice" with scenarios { check_own_mail(4500ms, 1) }

test "a move that's added just as the turn is called missed is played, or the host had to wait"
    with scenarios {
  with_deadline("4s", () => {
    _ = start_referee()
    wait(4500ms)
    operation = each(1..=last_operation)
    (_, was_in_time) = sim.pause_at_file_operation(
      operation,
      1m,
      () => wait(1s),
      _ => {
        is_missed = (read_file("game/game.json") else "").contains("misses")
        is_added = main_host().run_function(() => {
          _lock = io.lock("in", wait: 0s) catch _ { return false }
          true
        })

        if is_added { post(1, "ann", 0, "b2") }
        is_added and not is_missed
      },
    )

    if operation == last_operation { expect was_in_time is none }  // So no operation was left out.
    wait(4s)
    expect answers()[1] == if was_in_time == true { "1 Accepted: Ann claimed b2." } else { missed }
  })
}

// Presses Reply on the latest mail.
fn post_answer(id: Int, who: Str, text: Str) {
  latest = messages_in(read_file("out") else "").last() else panic("there's no mail to answer")
  answer = answer_to(stored(latest.bytes.utf8_lossy()), id, who, text)
  write_file("in", "{read_file("in") else ""}{stored(answer)}")
}

test "a copy can be answered after the host has sent it, quit and run the game again"
    with scenarios {
  with_game(() => {
    process = start_referee()
    post(1, "ann", 0, "b2")
    expect next_mail(5s) == "1 Accepted: ann claimed b2."
    quit(process)

    post_answer(2, "bob", "Claim: f6")
    write_file("out", "")
    _ = start_referee()
    expect next_mail(5s) == "2 Accepted: bob claimed f6."
  })
}

test "a player who answers the reminder at once misses no turn" with scenarios {
  with_deadline("4s", () => {
    _ = start_referee()
    expect next_mail() == reminder
    post_answer(1, "ann", "Claim: b2")
    expect next_mail(5s) == "1 Accepted: Ann claimed b2." and not answers().has(missed)
  })
}

fn rename(from: Path, to: Path) {
  main_host().run_function(() => io.rename(from, to) catch e { panic("{e}") })
}

test "a referee whose folder is moved aside leaves the rematch in its place alone" with scenarios {
  with_game(() => {
    harbour = start_referee()
    post(1, "ann", 0, "b2")
    post(2, "bob", 1, "resign")
    expect comes_to_show(harbour, "Game over")

    rename("game", "finished")
    expect run_command(new_game.replace("harbour", "island")).exit_code == 0
    run_island = "run game --inbox island-in --outbox island-out"
    write_file("island-in", stored(email(3, "ann", "Game: island\nVersion: 0\nClaim: b2")))
    island = start_command(run_island, has_terminal: true)
    expect comes_to_show(island, "Version 1")
    post_answer(4, "bob", "Good game!")
    wait(5s)
    quit(harbour)
    quit(island)

    expect comes_to_show(start_command(run_island, has_terminal: true), "Version 1: island")
    finished = start_command("run finished --inbox in --outbox out", has_terminal: true)
    expect comes_to_show(finished, "Version 2: harbour")
    wait(5s)
    expect answers_in(read_file("island-out") else "") == ["3 Accepted: ann claimed b2."]
    expect answers().map(answer => answer.cut(' ').0) == ["1", "2", "4"]
  })
}

test "a domain's two spellings are one, whatever is before the @" with scenarios {
  scenarios.run(main, autostart: false, files: [("in", "")], () => {
    who = each("zoë", "zoe")
    (written, sent) = ("{who}@müller.de", "{who}@xn--mller-kva.de")
    start = "new game --name harbour 'Zoë <{written}>'"
    expect is_refused("{start} 'Bob <{sent}>' --from r@example.org", 2, "listed twice")
    expect is_refused("{start} bob@example.org --from {sent}", 2, "own address")
    expect run_command("{start} bob@example.org --from r@example.org").exit_code == 0

    move = stored(email(1, "ann", move_text(0, "b2")))
    write_file("in", [sent, written].map(from => move.replace("ann@example.org", from)).join(""))
    _ = start_referee()
    wait(5s)
    expect answers() == ["1 Accepted: Zoë claimed b2."]
  })
}

// Starts a referee, and waits until it has accepted Ann's b2.
fn start_with_b2() -> HostProcess {
  process = start_referee()
  post(1, "ann", 0, "b2")
  expect next_mail(5s) == "1 Accepted: Ann claimed b2."
  process
}

test "a referee whose folder is put back carries on without a restart" with scenarios {
  with_named_players("", () => {
    process = start_with_b2()
    rename("game", "aside")
    post_answer(2, "bob", "Claim: f6")
    wait(10s)
    expect answers().size == 1
    expect comes_to_show(
      process,
      "Still trying: the saved game has been moved, removed or replaced",
    )

    rename("aside", "game")
    wait(10s)
    expect answers()[1..] == ["2 Accepted: Bob claimed f6."]
    expect comes_to_show(process, "Watching for mail.")
  })
}

test "a move is accepted while the host looks back" with scenarios {
  with_named_players("", () => {
    (process, left, end) = (start_with_b2(), "\x1b[D", "\x1b[F")
    process.type_text(left)
    post_answer(2, "bob", "Claim: f6")
    expect next_mail(5s) == "2 Accepted: Bob claimed f6."
    expect comes_to_show(process, "Version 0 of 2: harbour")
    expect comes_to_show(
      process,
      "Looking back, and still watching for mail. End returns to the present.",
    )

    process.type_text(end)
    expect comes_to_show(process, "Version 2: harbour")
  })
}

test "a pause ends when the referee quits" with scenarios {
  with_named_players("", () => {
    paused = start_referee()
    paused.type_text("p")
    post(1, "ann", 0, "b2")
    wait(10s)
    quit(paused)
    expect answers() == []

    process = start_referee()
    expect next_mail(5s) == "1 Accepted: Ann claimed b2."
    expect comes_to_show(process, "Watching for mail.")
  })
}

fn sent_mail() -> List<Letter> {
  messages_in(read_file("out") else "").map(message => Letter.read(message))
}

test "a message with no sender is rejected to the host, and shown without one" with scenarios {
  with_named_players("", () => {
    reason = "The message isn't from a single, valid address."
    write_file("in", stored("Message-ID: <1@example.org>\n\n{move_text(0, "b2")}\n"))
    process = start_referee()
    expect comes_to_show(process, "! rejected (no sender)")
    expect sent_mail() is [reply]
      and reply.subject == "Re: [harbour]"
      and reply.text == "Rejected: {reason}"
    expect (read_file("out") else "").contains("\nTo: referee <referee@example.org>\n")

    process.type_text("r")
    expect comes_to_show(process, reason)
    expect screen_of(process).cut_text(reason).1 is some(below)
      and below.contains("From:    (no sender)")
  })
}

test "a reminder and a notice say what they are in their subjects" with scenarios {
  with_deadline("4s", () => {
    _ = start_referee()
    wait(6s)
    expect sent_mail()[..2].map(mail => mail.subject)
      == ["[harbour] Reminder: it's your turn", "[harbour] Ann missed a turn"]
  })
}

fn make_link(target: Path, at: Path) {
  main_host().run_function(() => file_details.make_symlink(target, at) catch e { panic("{e}") })
}

test "a game's folder may be a link, and has one referee under either name" with scenarios {
  with_named_players("", () => {
    rename("game", "real")
    make_link("real", "game")
    _ = start_with_b2()
    second = "run {each("game", "real")} --inbox in --outbox out"
    expect is_refused(second, 1, "another referee is running this game")
  })
}

test "a game isn't opened if its file is a link" with scenarios {
  with_named_players("", () => {
    rename("game/game.json", "game/real.json")
    make_link("real.json", "game/game.json")
    expect is_refused(run_game, 1, "can't open the game")
  })
}
