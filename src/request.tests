import ./phrases { accepted_f6, no_cell }
import ./samples { letter_of, referee_after, reply_to_bob }
import ./wording

const c4 = Request { game: "harbour", wish: :moves(3, :claims(Cell { column: 2, row: 3 })) }
const quoted_move = Request { game: "harbour", wish: :unclear(:only_quoted) }

fn request_in(text: Str, header: Str = "Subject: hello") -> Request? {
  Request.find(letter_of("{header}\n\n{text}"), "harbour")
}

fn flaw_in(text: Str) -> Flaw? {
  if request_in("Game: harbour\n{text}")?.wish is some(:unclear(flaw)) { flaw } else { none }
}

test "a move is three lines, in any order and among other text" {
  expect request_in("Game: harbour\nVersion: 3\nClaim: c4") == c4
  expect request_in("Take that!\n  CLAIM : C4 \r\n\u{a0}version:3\ngame:\tHarbour\n-- \nAnn") == c4
}

test "the subject can name this game, but a Game line comes first" {
  expect request_in("Version: 3\nClaim: c4", "Subject: Re: [Harbour] go") == c4
  expect request_in("Game: meadow", "Subject: [harbour]")?.game == "meadow"
}

test "other mail names no game" {
  expect request_in(each("", "Game on!", "Game:", "Version: 3\nClaim: c4")) is none
  expect request_in("", "Subject: [chess-club] the harbour") is none
  expect request_in(each("Game: harbour", "> Game: harbour"), "Auto-Submitted: auto-replied")
    is none
}

test "a quoted move isn't a move" {
  quoted = each(
    "> Game: harbour\n> Version: 2\n> Claim: b2",
    "From: Bob\nSent: Monday\n\nGame: harbour\nVersion: 2\nClaim: b2",
  )
  expect request_in("Thanks\n{quoted}") == quoted_move
  expect request_in("Game: harbour\nVersion: 3\nClaim: c4\n{quoted}") == c4
}

test "nothing is guessed about an unclear move" {
  version = each("", "Version: three", "Version: -1", "Version: 99999999999999999999")
  expect flaw_in("{version}\nClaim: c4") == :no_version
  expect flaw_in("Version: 3\n{each("", "Claim: c4 c5", "Claim: 4c")}") == :no_cell
  expect flaw_in("Version: 3\nClaim: c4\n{each("Claim: c5", "Version: 4", "Game: x")}")
    == :conflicting
  expect flaw_in("Version: 3\nClaim: c4\nclaim: C4") is none
}

test "any move reads back" (version: Size, cell: Cell) {
  text = "Game: harbour\nVersion: {version}\nClaim: {cell.name()}"
  expect request_in(text)?.wish == :moves(version, :claims(cell))
}

test "a phone that sends only HTML quotes a move without making it" {
  quoted = """
    <div>-------- Original message --------</div><div>From: Bob &lt;bob@example.org&gt;</div>
    <div>Date: 1/7/27</div><div><br></div>Game: harbour<br>Version: 3<br>Claim: b2
    """
  own = "<div>Game: harbour</div><div>Version: 3</div><div>Claim:\nc4</div>"
  expect request_in("<div>No way!</div>{quoted}", "Content-Type: text/html") == quoted_move
  expect request_in(own + quoted, "Content-Type: text/html") == c4
}

test "a move that Thunderbird forwards, or that a German Outlook quotes, isn't played" {
  header = each(
    "Subject: \tan idea\nDate: \tMonday\nFrom: \tBob <bob@example.org>",
    "Von: Bob <bob@example.org>\nGesendet: Montag\nBetreff: an idea",
  )
  expect request_in("Is this fair?\n\n{header}\n\nGame: harbour\nVersion: 3\nClaim: b2")
    == quoted_move
}

// What Outlook, Gmail, Apple Mail and Thunderbird call two fields of the header that they quote.
table Language | sender: Str | date: Str {
  outlook      | "From"      | "Sent"
  english      | "From"      | "Date"
  german       | "Von"       | "Gesendet"
  german_apple | "Von"       | "Datum"
  french       | "De "       | "Envoyé "
  spanish      | "De"        | "Enviado el"
  italian      | "Da"        | "Inviato"
  dutch        | "Van"       | "Verzonden"
  swedish      | "Från"      | "Skickat"
  russian      | "От"        | "Отправлено"
}

test "whichever program quotes a move below a header, only the move above it counts" (
  language: Language,
  is_date_first: Bool,
  is_bold: Bool,
  is_indented: Bool,
  is_wrapped: Bool,
  version: Size,
  cell: Cell,
) {
  (indent, star) = (if is_indented { "  " } else { "" }, if is_bold { "*" } else { "" })
  space = if is_wrapped { "\n" } else { " " }
  sender = "{indent}{star}{language.sender}:{star} Bob{space}[mailto:bob@example.org]\n"
  date = "{indent}{star}{language.date}:{star} 7.1.2027 12:00\n"
  header = if is_date_first { date + sender } else { sender + date }
  quoted = "{header}\nGame: harbour\nVersion: {version}\nClaim: {cell.name()}"
  expect request_in("Thanks\n{quoted}") == quoted_move
  expect request_in("Game: harbour\nVersion: 3\nClaim: c4\n{quoted}") == c4

  // A player who dates and signs a move hasn't quoted it.
  expect request_in("{date}Game: harbour\nVersion: 3\nClaim: c4\n{sender}") == c4
  expect request_in("Game: harbour\nVersion: 3\n{date}Claim: c4\n{sender}") == c4
}

test "a move that's signed with PGP, or sent above the referee's own form, is still clear" {
  below = each(
    "-----BEGIN PGP SIGNATURE-----\nVersion: GnuPG v2",
    "On Monday, Referee wrote:\n\nGame: harbour\nVersion: 3\nClaim: (a cell, such as b2)",
  )
  expect request_in("Game: harbour\nVersion: 3\nClaim: c4\n{below}") == c4
}

test "the referee's form and another's Version line change no move, before or after it" (
  cell: Cell,
  product: Text,
  is_first: Bool,
) {
  own = "Game: harbour\nVersion: 1\nClaim: {cell.name()}"
  other = each(
    wording.prompt(referee_after("b2")),
    "Version: v{product.lines().first() else ""}",
    "Version: 2016.0.7998 / Virus Database: 4793",
    "Version: 01",
  )
  text = if is_first { "{own}\n{other}" } else { "{other}\n{own}" }
  if not is_first and unicode.trim(visible_part(other)).ends_with("wrote:") {
    expect request_in(text) == quoted_move
  } else {
    expect request_in(text) == Request { game: "harbour", wish: :moves(1, :claims(cell)) }
  }
}

test "any line that ends in wrote: quotes what's below it, even a Version line" {
  expect request_in("Version: vwrote:\nGame: harbour\nVersion: 3\nClaim: c4") == quoted_move
}

test "a move that was pasted with a byte order mark before it is answered" {
  expect request_in("Hello\n\u{feff}Game: harbour\nVersion: 3\nClaim: c4") == c4
}

test "no invisible character changes a move, wherever it is" {
  text = "Hi\nGame: harbour\nVersion: 3\nClaim: c4\nFrom: Bob\nSent: Monday\nClaim: b2"
  at = each(0..=text.size)
  invisible = each("\u{feff}", "\u{200b}", "\u{200e}", "\u{2060}", "\u{ad}")
  expect request_in(
    "{text[..at]}{invisible}{text[at..]}",
    "Content-Type: text/plain; charset=utf-8",
  ) == c4
}

test "a move in HTML is answered though the plain version beside it is blank" {
  html = "Game: harbour<br>Version: 3<br>Claim: c4"
  parts = "--b\nContent-Type: text/plain\n\n\n--b\nContent-Type: text/html\n\n{html}\n--b--"
  expect request_in(parts, "Content-Type: multipart/alternative; boundary=b") == c4
}

test "a resignation is read as any move is" {
  expect request_in("Game: harbour\nVersion: 3\nClaim: {each("resign", "Resign")}")?.wish
    == :moves(3, :resigns)
  expect flaw_in("Claim: resign") == :no_version
  expect flaw_in("Version: 3\nClaim: resign?") == :no_cell
  expect flaw_in("Version: 3\nClaim: resign\nClaim: c4") == :conflicting
  expect flaw_in("Version: 3\n{each("> ", "Bob wrote:\n")}Claim: resign") == :only_quoted
}

test "the invitation says how to resign, but a copy of it doesn't resign" {
  invitation = wording.invitation(referee_after(""))
  expect invitation.contains("Claim: resign") and flaw_in(invitation) == :no_cell
}

// The wish in a message that answers the form for version 3.
fn wish_of_answer(text: Str) -> Wish? {
  Request.find(letter_of("Subject: Re: [harbour] go\n\n{text}"), "harbour", 3)?.wish
}

test "an answer needs no Version line, and takes none from a signature or a quotation" {
  below = each("", "Version: GnuPG v2", "Version:", "> Version: 2", "Ann wrote:\nVersion: 2")
  expect wish_of_answer("Claim: c4\n{below}") == c4.wish
  expect wish_of_answer("Claim: resign\n{below}") == :moves(3, :resigns)
  expect wish_of_answer("Nice one!\n{below}") == :unclear(:no_cell)
}

test "nothing else is guessed about an answer" {
  expect wish_of_answer("> Claim: c4") == :unclear(:only_quoted)
  expect wish_of_answer("Claim: c4\nClaim: c5") == :unclear(:conflicting)
}

test "an answer's own Version line is read as ever, even if its number is too large" {
  version = each("3", "0", "07", "3\nVersion: 4", "999999999999999999", "99999999999999999999")
  text = "Game: harbour\nVersion: {version}\n{each("Claim: c4", "", "> Claim: c4")}"
  expect wish_of_answer(text) == request_in(text)?.wish
}

test "one full stop after the cell or the number is ignored, and nothing else is" {
  expect reply_to_bob("{each("", "Version: 1.\n")}Claim: f6.") == accepted_f6
  expect reply_to_bob("Version: 7.\nClaim: f6")
    == "Rejected: The move names version 7, but the board is at version 1."
  expect reply_to_bob("Claim: {each("(f6)", "f6 (take that)", "resign.")}") == no_cell
}

table Suffix  | text: Str | is_ignored: Bool {
  nothing     | ""        | true
  stop        | "."       | true
  stop_spaces | ". \t"    | true
  stops       | ".."      | false
  spaced_stop | " ."      | false
  decimal     | ".0"      | false
  sentence    | ". Ha."   | false
  comma       | ","       | false
  bang        | "!"       | false
}

test "any cell and any version may have one full stop after it, but nothing else" (
  version: Size,
  cell: Cell,
) {
  suffix = each(Suffix.all)
  (version_line, claim_line) = ("Version: {version}", "Claim: {cell.name()}")
  move = Wish.moves(version, :claims(cell))
  expect wish_of_answer("{version_line}\n{claim_line}{suffix.text}")
    == if suffix.is_ignored { move } else { :unclear(:no_cell) }
  expect wish_of_answer("{version_line}{suffix.text}\n{claim_line}")
    == if suffix.is_ignored { move } else { :moves(3, :claims(cell)) }

  // A line with a full stop says the same as one without, and a full stop alone says nothing.
  expect wish_of_answer("{version_line}.\n{claim_line}.\n{version_line}\n{claim_line}") == move
  expect wish_of_answer("Version: .\n{claim_line}") == :moves(3, :claims(cell))
}

test "a resignation has nothing beside it, not even a full stop" {
  suffix = each(Suffix.all)
  expect wish_of_answer("Claim: resign{suffix.text}")
    == if suffix is :nothing { :moves(3, :resigns) } else { :unclear(:no_cell) }
}
