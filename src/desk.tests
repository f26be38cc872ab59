import codec
import sha256
import system { FakeDisk }
import tasks
import ./phrases { missed, reminder }
import ./samples {
  answer_to, answers_in, email, free_cell, harbour, move_text, noon, stored, timed, with_cy,
}
import ./wording

with Fs, Disk, FileInfo, FileControl = FakeDisk.new()

fn new_desk(game: Setup = harbour()) -> Desk {
  create("game", game)
  io.save("in", "")
  Desk.open("game", "in", "out")
}

fn post(id: Int, who: Str, text: Str) { io.append_lines("in", stored(email(id, who, text))) }

fn Desk.catch_up(edit self) {
  @attend()
  _ = tasks.sleep(2s)
  @attend()
}

fn answers() -> List<Text> { answers_in(io.read_text("out")) }

test "each message that names a game is answered once, in order" {
  var desk = new_desk()
  post(1, "ann", move_text(0, "b2"))
  post(1, "ann", move_text(0, "b2"))
  post(2, "bob", "Lunch?")
  post(3, "ann", move_text(1, "c3"))
  desk.catch_up()
  post(4, "bob", move_text(1, "d4"))
  desk.catch_up()
  expect answers() == [
    "1 Accepted: Ann claimed b2.",
    "3 Rejected: It's Bob's turn.",
    "4 Accepted: Bob claimed d4.",
  ]
}

test "the game outlasts a restart, and the emptying of either mailbox" {
  var first = new_desk()
  post(1, "ann", move_text(0, "b2"))
  first.catch_up()
  _ = take first

  io.remove("out")
  if each(false, true) { io.save("in", "") }
  post(2, "bob", move_text(1, "d4"))
  var second = Desk.open("game", "in", "out")
  second.catch_up()
  expect answers() == ["2 Accepted: Bob claimed d4."] and second.referee.game.version() == 2
}

test "a forwarded move gets one reply, and no second one after a restart" {
  var first = new_desk()
  post(1, "ann", "Wrong address.\n\nFrom: Ann\nDate: Thursday\n\n{move_text(0, "b2")}")
  first.catch_up()
  _ = take first

  var second = Desk.open("game", "in", "out")
  second.catch_up()
  expect second.referee.log.size == 1 and second.referee.game.version() == 0
  expect answers() is [answer] and answer.contains("in quoted text")
}

test "a reply waits while the host has the outgoing mailbox locked" {
  var desk = new_desk()
  lock = io.lock("out")
  post(1, "ann", move_text(0, "b2"))
  expect desk.catch_up() fails io.Error { reason: :busy, .. }
  _ = take lock
  desk.catch_up()
  expect answers() == ["1 Accepted: Ann claimed b2."]
}

test "whichever write fails, the same run still answers once, though the host keeps sending" {
  var desk = new_desk(), sent = List<Text>()
  post(1, "ann", move_text(0, "b2"))
  Fs.failing_changes = [each(0..25)]
  for _ in 0..3 {
    desk.catch_up() catch _ {}
    if Fs.files.has("out") {
      sent.extend(answers())
      Fs.files["out"] = []
    }
  }

  expect sent == ["1 Accepted: Ann claimed b2."]
}

test "a game is never replaced, opened twice or guessed at" {
  desk = new_desk()
  expect create("game", harbour()) fails io.Error { reason: :exists, .. }
  expect Desk.open("game", "in", "out") fails io.Error { reason: :busy, .. }
  _ = take desk
  io.save("game/game.json", "\{}")
  expect Desk.open("game", "in", "out") fails Damaged { .. }
}

test "a saved game whose moves have been altered is refused" {
  var desk = new_desk()
  post(1, "ann", move_text(0, "b2"))
  desk.catch_up()
  _ = take desk
  io.save("game/game.json", io.read_text("game/game.json").replace(`"row":1`, `"row":3`))
  expect Desk.open("game", "in", "out") fails Damaged { why: "its log doesn't replay" }
}

test "players who post at once, while the host sends, get one reply for each message" {
  var desk = new_desk()
  io.save("sent", "")
  _ = simulate(
    only: [],
    () => tasks.all(
      () => for _ in 0..8 {
        desk.check_mail() catch io.Error { reason: :busy, .. } {}
        _ = tasks.sleep(1s)
      },
      () => tasks.map_index(3, id => {
        _ = tasks.sleep(1s * (id / 2))
        post(id, "ann", move_text(0, ["b1", "a2", "b2"][id]))
      }),
      () => for _ in 0..8 {
        send_replies()
        _ = tasks.sleep(1s)
      },
    ),
  )

  desk.catch_up()
  send_replies()
  sent = answers_in(io.read_text("sent"))
  expect sent.map(answer => answer.cut(' ').0).sorted() == ["0", "1", "2"]
  expect sent.count(answer => answer.contains("Accepted")) == 1 and desk.referee.game.version() == 1
}

// Takes the replies as README.md tells the host to.
fn send_replies() {
  var mailbox = io.open_appender("out")
  io.append_lines("sent", mailbox.file.read_all())
  mailbox.cut_to(0)
}

test "a move isn't ruled on while the host has the mailbox locked and is still writing it" {
  var desk = new_desk(), host = io.open_appender("in")
  (start, some(rest)) =
    stored(email(1, "ann", move_text(0, "b2"))).cut_text("\nClaim") else panic("a move has a claim")
  host.add("{start}\n")
  desk.catch_up() catch io.Error { reason: :busy, .. } {}
  host.add("Claim{rest}")
  _ = take host
  desk.catch_up()
  expect answers() == ["1 Accepted: Ann claimed b2."]
}

test "a saved game that gives two players one address is refused" {
  _ = new_desk()
  io.save("game/game.json", io.read_text("game/game.json").replace("bob@", "ANN@"))
  expect Desk.open("game", "in", "out") fails Damaged { .. }
}

test "a saved game still plays if its players share a name, or one has the referee's address" {
  _ = new_desk()
  saved = io.read_text("game/game.json")
  io.save("game/game.json", saved.replace("Bob", "Ann").replace("referee@", "bob@"))
  var desk = Desk.open("game", "in", "out")
  post(1, "ann", move_text(0, "b2"))
  post(2, "bob", move_text(1, "d4"))
  desk.catch_up()
  expect answers() == ["1 Accepted: Ann claimed b2.", "2 Accepted: Ann claimed d4."]
}

// What the referee saved before it had deadlines or resigning, once Ann had claimed b2.
const first_format = `{"setup":{"name":"harbour","side":7,`
  + `"referee":{"name":"referee","address":"referee@example.org"},`
  + `"players":[{"name":"Ann","address":"ann@example.org"},`
  + `{"name":"Bob","address":"bob@example.org"}]},`
  + `"log":[{"key":"19105558ef1451f2ebd94d815bc57cae","judged_at":"2027-01-07T14:29:14.076568Z",`
  + `"sender":"ann@example.org","subject":"my move","text":"Game: harbour\nVersion: 0\nClaim: b2",`
  + `"verdict":{"accepted":{"seat":0,"version":0,"cell":{"column":1,"row":1}}},"version":1}],`
  + `"pending":{"replies":[]}}`

fn old_desk() -> Desk {
  io.make_folders("game")
  io.save("game/game.json", first_format)
  post(1, "ann", move_text(0, "b2"))
  Desk.open("game", "in", "out")
}

test "a game that was saved in the first format plays on, and answers nothing again" {
  var desk = old_desk()
  post(2, "bob", move_text(1, "f6"))
  desk.catch_up()
  expect answers() == ["2 Accepted: Bob claimed f6."] and desk.referee.game.scores(2) == [2, 2]

  game = copy desk.referee.game
  _ = take desk
  expect Desk.open("game", "in", "out").referee.game == game
}

test "a game that was saved in the first format sends no mail of its own, and can be resigned" {
  var desk = old_desk()
  desk.catch_up()
  _ = tasks.sleep(100 * 24h)
  desk.catch_up()
  expect not io.exists("out")

  post(2, "bob", move_text(1, "resign"))
  desk.catch_up()
  expect answers() == ["2 Accepted: Bob resigned."]
  expect io.read_text("out").contains("Version 2. Game over: Ann wins.")
  expect not io.read_text("out").contains("deadline")
}

// Attends once a second, as main does, whatever fails.
fn Desk.run_for(edit self, seconds: Int) {
  for _ in 0..seconds {
    _ = tasks.sleep(1s)
    @attend() catch _ {}
  }
}

fn Desk.time_left(self) -> Duration {
  (@referee.clock.deadline() else panic("it has a deadline")) - Clock.now()
}

test "a reminder that's held up gives a deadline that leaves half the time" {
  var desk = new_desk(timed("10s"))
  lock = io.lock("out")
  desk.run_for(60)
  _ = take lock
  desk.run_for(1)
  expect answers() == [reminder] and 5s <= desk.time_left() < 6s

  (_, when) = wording.deadline(desk.referee) else panic("it has a deadline")
  expect io.read_text("out").contains("Ann's deadline is {when}.")
}

test "a reminder is sent though mail can't be read" {
  var desk = new_desk(timed("10s"))
  io.remove("in")
  desk.run_for(4)
  expect not io.exists("out")
  desk.run_for(1)
  expect answers() == [reminder]
}

test "whichever write fails, the same run still reminds once, though the host keeps sending" {
  var desk = new_desk(timed("20s"))
  io.save("sent", "")
  Fs.failing_changes = [each(0..25)]
  for _ in 0..15 {
    desk.run_for(1)
    if Fs.files.has("out") {
      Fs.files["sent"] += copy Fs.files["out"]
      Fs.files["out"] = []
    }
  }

  expect answers_in(io.read_text("sent")) == [reminder]
}

// Ann has been reminded, and her deadline has passed since the last check.
fn overdue_desk() -> Desk {
  var desk = new_desk(timed("4s"))
  desk.run_for(3)
  expect answers() == [reminder]
  _ = tasks.sleep(1m)
  desk
}

test "no turn is missed while either mailbox is locked, or isn't one" {
  var desk = overdue_desk()
  name: Path = "./{each("in", "out")}"
  is_locked = each(true, false)
  contents = io.read(name)
  lock: io.Lock? = if is_locked { io.lock(name) } else { none }
  if not is_locked { io.save(name, "shopping list\n") }
  desk.run_for(10)
  expect desk.referee.log == [] and desk.attend() fails _

  _ = take lock
  io.save(name, contents)
  has_moved = each(true, false)
  if has_moved { post(1, "ann", move_text(0, "b2")) }
  desk.run_for(3)
  expect answers()[..2]
    == [reminder, if has_moved { "1 Accepted: Ann claimed b2." } else { missed }]
}

test "a move that's still being written when the turn is found overdue is waited for" {
  var desk = overdue_desk()
  whole = stored(email(1, "ann", move_text(0, "b2")))
  written = each(1..=whole.size)
  io.save("in", whole[..written])
  desk.run_for(if whole[..written].ends_with("\n") { 2 } else { 30 })
  io.save("in", whole)
  desk.run_for(3)
  expect answers()[..2] == [reminder, "1 Accepted: Ann claimed b2."]
}

test "mail that's waiting is ruled on before a miss, even if it's rejected" {
  var desk = overdue_desk()
  post(1, "ann", move_text(0, "e4"))
  post(2, "bob", move_text(1, "d4"))
  desk.run_for(3)
  expect answers().map(answer => answer.cut(':').0)
    == [" Reminder", "1 Rejected", "2 Rejected", missed]
}

test "a stream of other mail doesn't hold up a miss, and doesn't hide a fair move" {
  var desk = overdue_desk()
  (other, has_moved) = (each("Lunch?", move_text(0, "e4")), each(true, false))
  for id in 0..3 {
    post(id, "ann", if has_moved and id == 1 { move_text(0, "b2") } else { other })
    desk.run_for(1)
  }

  expect desk.referee.game.version() == 1 and answers().has(missed) == not has_moved
}

test "a player whose move is waiting isn't reminded" {
  var desk = new_desk(timed("4s"))
  _ = tasks.sleep(1m)
  post(1, "ann", move_text(0, "b2"))
  desk.run_for(3)
  expect answers() == ["1 Accepted: Ann claimed b2."]
}

// What the host or a player may do between two checks.
type Event = nothing | long_pause | restart | fair_move | bad_move | lock_inbox | lock_outbox
type Events = List<Event> where it.size <= 30

test "whatever happens, nobody misses a turn unfairly, and a silent game still ends" (
  events: Events,
) {
  var desk = new_desk(with_cy(timed("3s"))), moved_at = Set<Size>()
  var reminded_at = Map<Size, Moment>()
  io.save("out", "")
  for id, event in events + List.filled(25, Event.nothing) {
    turn = desk.referee.game.current().turn else break
    (version, deadline) = (desk.referee.game.version(), Clock.now() + desk.time_left())
    who = desk.referee.setup.players[turn].name
    var lock: io.Lock? = none
    match event {
      :nothing => {}
      :long_pause => _ = tasks.sleep(1m)
      :restart => {
        desk.save_clock()
        _ = take desk
        desk = Desk.open("game", "in", "out")
      }
      :fair_move => if free_cell(desk.referee) is some(cell) {
        post(id, who, move_text(version, cell.name()))
        moved_at.add(version)
      }
      :bad_move => post(id, who, move_text(version, "z9"))
      :lock_inbox => lock = io.lock("in")
      :lock_outbox => lock = io.lock("out")
    }

    for _ in 0..2 {
      if desk.referee.game.version() == version { desk.run_for(1) }
      if desk.referee.game.version() == version and reminders_for(version) > 0 {
        _ = reminded_at.get_or_insert(version, Clock.now())
      }
    }

    if desk.referee.game.version() == version {
      expect Clock.now() + desk.time_left() >= deadline
    } else if desk.referee.game.moves[version].action is :misses {
      expect lock is none and not moved_at.has(version) and reminders_for(version) == 1
      expect Clock.now() >= deadline and Clock.now() - reminded_at[version] >= 1500ms
    }
  }

  misses = desk.referee.game.moves.count(move => move.action is :misses)
  expect desk.referee.game.current().turn is none
  expect answers().count(answer => answer.contains("missed a")) == misses
}

fn reminders_for(version: Size) -> Size {
  mails = (io.read_text("out") catch _ { panic("it exists") }).split_text("\nDate: ").list()
  mails.count(mail => mail.contains("Reminder") and mail.contains("\nVersion: {version}\n"))
}

// Posts an answer to the referee's mail that has this before the @ of its Message-ID.
fn post_answer(id: Int, who: Str, mail: Str, cell: Str) {
  raw = email(id, who, "Claim: {cell}").replace("my move", "Re: [harbour] my move")
  io.append_lines("in", stored("In-Reply-To: <{mail}@example.org>\n{raw}"))
}

test "a copy that was sent before answers were taken can be answered" {
  var desk = old_desk()
  post_answer(2, "bob", "reply-19105558ef1451f2ebd94d815bc57cae", "f6")
  desk.catch_up()
  expect answers() == ["2 Accepted: Bob claimed f6."]
}

// What the referee saved before it took answers, in Ann's first turn and once she had missed it.
const timed_setup = `{"setup":{"name":"harbour","side":7,`
  + `"referee":{"name":"referee","address":"referee@example.org"},`
  + `"players":[{"name":"Ann","address":"ann@example.org"},`
  + `{"name":"Bob","address":"bob@example.org"}],"time_limit":"4s"},`

const in_first_turn = timed_setup
  + `"log":[],"pending":{"replies":[]},`
  + `"timer":{"started_at":"2027-01-07T16:18:21.235Z",`
  + `"reminder":{"sent":"2027-01-07T16:18:23.239546Z"}}}`

const in_second_turn = timed_setup
  + `"log":[{"judged_at":"2027-01-07T16:18:26.764648Z","subject":"","text":"",`
  + `"verdict":{"accepted":{"stet_version":2,"seat":0,"version":0,"action":"misses"}},`
  + `"version":1}],"pending":{"replies":[]},`
  + `"timer":{"started_at":"2027-01-07T16:18:26.764648Z",`
  + `"reminder":{"sent":"2027-01-07T16:18:28.766818Z"}}}`

test "a reminder or a notice that was sent before answers were taken can be answered" {
  (first, turn) = ("reminder-bd7591672e0032be6851d80f5bd2e7ce", "921fc678c60adafcb6543382adb4ffda")
  (saved, who, mail, cell, answer) = each(
    (in_first_turn, "ann", first, "b2", "Accepted: Ann claimed b2."),
    (in_second_turn, "ann", first, "b2", "Rejected: Your time for version 0 ran out."),
    (in_second_turn, "bob", "notice-{turn}", "f6", "Accepted: Bob claimed f6."),
    (in_second_turn, "bob", "reminder-{turn}", "f6", "Accepted: Bob claimed f6."),
  )
  io.make_folders("game")
  io.save("game/game.json", saved)
  post_answer(1, who, mail, cell)
  var desk = Desk.open("game", "in", "out")
  desk.catch_up()
  expect answers()[0] == "1 {answer}"
}

test "a game that was saved in the middle of a delivery sends just what's still owed" {
  mail = stored("Message-ID: <1@example.org>\n\nSaved words\n")
  text = `{"text":` + json.quote(mail) + `}`
  (not_yet, owed) = (`"not_yet"`, `{"owed":"NOW"}`)
  (state, unsent, written, expected): (Str, Text, Str, List<Text>) = each(
    (not_yet, `"replies":[` + text + `]`, mail[..20], [" Saved words", reminder]),
    (owed, `"replies":[],"reminder":` + text, mail[..20], [reminder]),
    // All of the attempt was found in the mailbox, and the host has taken it since.
    (not_yet, `"replies":[]`, "", [reminder]),
    (owed, `"replies":[]`, "", []),
  )
  pending = `"pending":{` + unsent + `,"attempt_at":0}`
  timer = `"timer":{"started_at":"NOW","reminder":` + state + `}`
  saved = timed_setup + `"log":[],` + pending + `,` + timer + `}`
  io.make_folders("game")
  io.save("game/game.json", saved.replace("NOW", "{Clock.now()}"))
  io.save("in", "")
  io.save("out", written)

  var desk = Desk.open("game", "in", "out")
  desk.run_for(3)
  expect answers() == expected and desk.referee.clock.timer?.reminder is some(:sent(_))
}

test "an answer that's waiting when the turn is found overdue is played" {
  var desk = overdue_desk()
  io.append_lines("in", stored(answer_to(io.read_text("out"), 1, "ann", "Claim: b2")))
  desk.run_for(3)
  expect answers() == [reminder, "1 Accepted: Ann claimed b2."]
}

test "the first reminder is told from any other after its turn, and after a restart" {
  var first = overdue_desk()
  late = answer_to(io.read_text("out"), 1, "ann", "Claim: b2")
  first.run_for(1)
  _ = take first

  io.append_lines("in", stored(late))
  post_answer(2, "ann", "reminder-bd7591672e0032be6851d80f5bd2e7ce", "b2")
  var second = Desk.open("game", "in", "out")
  second.catch_up()
  expect answers()[..3] == [reminder, missed, "1 Rejected: Your time for version 0 ran out."]
  expect answers()[3].starts_with("2 Rejected: The move names no board version.")
}

// How the host makes room for another game while this one's referee is running.
type Clearing = moves_folder | removes_folder | moves_file | removes_file

// What the referee has left to do by then.
type Chore = first_save | ruling | reply | reminding | miss

fn desk_with(chore: Chore) -> Desk {
  if chore is :miss { return overdue_desk() }
  var desk = new_desk(timed("4s"))
  io.save("out", "")
  if chore is not :first_save { desk.attend() }
  if chore is :ruling | :reply { post(1, "ann", move_text(0, "b2")) }
  if chore is :reminding { _ = tasks.sleep(1m) }
  if chore is :reply {
    _lock = io.lock("out")
    expect desk.catch_up() fails io.Error { reason: :busy, .. }
  }

  desk
}

test "however a game is put aside, its referee says so, and leaves what takes its place alone" {
  (clearing, chore) = (each(Clearing.all), each(Chore.all))
  var desk = desk_with(chore)
  (saved, sent) = (io.read_text("game/game.json"), io.read_text("out"))
  match clearing {
    :moves_folder => io.rename("game", "aside")
    :removes_folder => io.remove_tree("game")
    :moves_file => io.rename("game/game.json", "aside.json")
    :removes_file => io.remove("game/game.json")
  }

  // Even a copy is another game once it's in another folder, where it can have its own referee.
  is_same_folder = clearing is :moves_file | :removes_file
  other = each(
    none,
    saved.replace("harbour", "island"),
    if is_same_folder { first_format } else { saved },
  )
  if other is some(contents) {
    io.make_folders("game")
    io.save("game/game.json", contents)
  }

  desk.save_clock() catch _ {}
  desk.run_for(10)
  expect desk.attend() fails _
  expect Fs.files.get("game/game.json")?.utf8() == other and io.read_text("out") == sent
}

// The last of these is another domain.
const domains: List<Text> = [
  "müller.de",
  "MÜLLER.de",
  "mu\u{308}ller.de",
  "xn--mller-kva.de",
  "XN--Mller-kva.DE",
  "muller.de",
]

// Ann's b2, with or without a Message-ID, and its key in an entry without `has_standard_key`.
fn b2_from(address: Str, has_id: Bool) -> (Text, Text) {
  raw = email(1, "ann", move_text(0, "b2")).replace("ann@example.org", address)
  rest = if has_id { "1@example.org" } else { "{noon}\n\nmy move\n{move_text(0, "b2")}" }
  key = codec.hex(sha256.sha256("{address.lower_ascii()}\n{rest}")[..16])
  (stored(if has_id { raw } else { raw.replace("Message-ID", "Comments") }), key)
}

test "a message gets one reply in all of its sender's spellings, across restarts and upgrades" {
  (who, has_id) = (each("ann", "Zoë"), each(true, false))
  first = "{who}@{domains[each(0..5)]}"
  (message, old_key) = b2_from(first, has_id)
  io.make_folders("game")
  io.save("in", message)
  io.save("out", "")

  saved = first_format.replace("ann@example.org\"},", "{who}@müller.de\"},")
  if each(true, false) {
    answered = saved.replace("ann@example.org", first)
    io.save("game/game.json", answered.replace("19105558ef1451f2ebd94d815bc57cae", old_key))
  } else {
    io.save("game/game.json", saved.cut_text(`"log"`).0 + `"log":[],"pending":{"replies":[]}}`)
    var earlier = Desk.open("game", "in", "out")
    earlier.catch_up()
    expect answers() is [answer] and answer.ends_with("Accepted: Ann claimed b2.")
    io.save("out", "")
  }

  for _ in 0..2 {
    var desk = Desk.open("game", "in", "out")
    for domain in domains { io.append_lines("in", b2_from("{who}@{domain}", has_id).0) }
    desk.catch_up()
    expect answers() is [answer] and answer.contains("{who}@muller.de isn't playing")
  }
}

test "a saved game is refused if its players turn out to share an address" {
  _ = new_desk()
  saved = io.read_text("game/game.json").replace("ann@example.org", "zoë@müller.de")
  io.save("game/game.json", saved.replace("bob@example.org", "zoë@xn--mller-kva.de"))
  expect Desk.open("game", "in", "out") fails Damaged { .. }
}
