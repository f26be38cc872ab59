// Finds the move in a letter. A player writes it as three lines, in any order and any case:
//
//     Game: harbour
//     Version: 3
//     Claim: c4
import unicode
import ./board { Cell }
import ./letter { Letter }

pub data Request { game: Text, wish: Wish }
pub type Wish = claims(version: Size, cell: Cell) | unclear(Flaw)
pub type Flaw = no_version | no_cell | conflicting

// Returns none if the letter names no game. `[own_game]` in the subject stands in for a Game line.
pub fn Request.find(letter: Letter, own_game: Str) -> Request? {
  claim never panics
  claim terminates

  // Answering one of these could set two programs writing to each other for ever.
  if letter.is_automatic_reply { return none }

  lines = own_lines(letter.text)
  var games = values_of("game", lines)
  if games.is_empty() and letter.subject.lower_ascii().contains(subject_tag(own_game)) {
    games.push(own_game)
  }

  game = try games.first()
  if games.any(other => other != game) { return Request { game, wish: :unclear(:conflicting) } }
  Request { game, wish: wish_in(lines) }
}

pub fn subject_tag(game: Str) -> Text { "[{game}]" }

fn wish_in(lines: [Str]) -> Wish {
  versions = values_of("version", lines)
  cells = values_of("claim", lines)
  if Set.of(versions).size > 1 or Set.of(cells).size > 1 { return :unclear(:conflicting) }
  version = versions.first()?.parse_digits(10) else return :unclear(:no_version)
  cell = Cell.parse(cells.first() else "") else return :unclear(:no_cell)
  :claims(Size.of(version) else return :unclear(:no_version), cell)
}

// Outlook and forwards quote a message without any >, below a copy of its header.
fn own_lines(text: Str) -> List<Str> {
  var lines = text.lines()
  for at in 1..lines.size {
    is_dated = lines[at].starts_with("Sent:") or lines[at].starts_with("Date:")
    if is_dated and lines[at - 1].starts_with("From:") {
      lines.truncate(at - 1)
      break
    }
  }

  lines
}

// A line that's quoted with > has that in its label, so it never matches.
fn values_of(label: Str, lines: [Str]) -> List<Text> {
  var values = List<Text>()
  for line in lines {
    (before, some(after)) = line.cut(':') else continue
    value = unicode.trim(after)
    if unicode.trim(before).equals_no_case_ascii(label) and not value.is_empty() {
      values.push(value.lower_ascii())
    }
  }

  values
}
