// Finds the move in a letter. A player writes it as three lines, in any order and any case:
//
//     Game: harbour
//     Version: 3
//     Claim: c4
//
// To give up, they write `resign` in place of the cell. If they answer a mail that has the form,
// they may leave out the Version line.
import unicode
import ./board { Cell }
import ./game { Action }
import ./label { Label }
import ./letter { Letter }
import ./quoting { Lines }

pub data Request { game: Text, wish: Wish }
pub type Wish = moves(version: Size, action: Action) | unclear(Flaw)
pub type Flaw = no_version | no_cell | conflicting | only_quoted

// Returns none if the letter names no game. `[own_game]` in the subject, or a quoted Game line that
// names it, stands in for the sender's own Game line. `answered_version`, from the form that the
// letter answers, stands in for their Version line.
pub fn Request.find(letter: Letter, own_game: Str, answered_version: Size? = none) -> Request? {
  claim never panics
  claim terminates

  // Answering one of these could set two programs writing to each other for ever.
  if letter.is_automatic_reply { return none }

  text = visible_part(letter.text)
  text_with_blockquotes = letter.text_with_blockquotes.map(whole => visible_part(whole))
  Lines { own, quoted } = Lines.of(text, text_with_blockquotes)
  var games = Label.game.values_in(own)
  is_tagged = letter.subject.lower_ascii().contains(subject_tag(own_game))
  if games.is_empty() and (is_tagged or Label.game.values_in(quoted).has(own_game)) {
    games.push(own_game)
  }

  game = try games.first()
  if games.any(other => other != game) { return Request { game, wish: :unclear(:conflicting) } }
  if claims_in(own).is_empty() and not claims_in(quoted).is_empty() {
    return Request { game, wish: :unclear(:only_quoted) }
  }

  Request { game, wish: wish_in(own, answered_version) }
}

// Answering a mail matters only to a letter that would otherwise name no version, and gives it no
// version but that mail's.
pub proof fn answering_only_supplies_version(letter: Letter, own_game: Str, answered: Size) {
  spec alone = Request.find(letter, own_game)
  spec answer = Request.find(letter, own_game, answered)
  claim answer == alone or (alone?.wish == :unclear(:no_version) and answer?.game == alone?.game)
  claim if answer != alone and answer?.wish is some(:moves(version, _)) { version == answered }
}

pub fn subject_tag(game: Str) -> Text { "[{game}]" }

// What the referee's form has in place of a cell.
pub const blank_claim = "(a cell, such as b2)"

fn wish_in(lines: [Str], answered_version: Size?) -> Wish {
  // An answer with no Version line is never rejected for the lack of one.
  claim if answered_version is not none and version_numbers_in(lines).is_empty() {
    result != :unclear(:no_version)
  }

  numbers = version_numbers_in(lines)
  versions = numbers.filter_map(number => number.parse_digits(10))
  claims = claims_in(lines)
  if Set.of(versions).size > 1 or Set.of(claims).size > 1 { return :unclear(:conflicting) }
  named: Int? = if numbers.is_empty() { answered_version } else { versions.first() }
  version = named else return :unclear(:no_version)
  action = action_named(claims.first() else "") else return :unclear(:no_cell)
  :moves(Size.of(version) else return :unclear(:no_version), action)
}

// Signatures and virus scanners have Version lines too, but not with just a number.
fn version_numbers_in(lines: [Str]) -> List<Text> {
  Label.version.values_in(lines)
    .map(value => without_full_stop(value))
    .filter(value => value.bytes.all(c => c.is_digit()))
}

fn action_named(name: Str) -> Action? {
  if name == "resign" { Action.resigns } else { Action.claims(try Cell.parse(name)) }
}

// What each Claim line says, which should be a cell or "resign".
fn claims_in(lines: [Str]) -> List<Text> {
  Label.claim.values_in(lines)
    .filter(value => value != blank_claim)
    .map(value => without_full_stop(value))
}

// A number or a cell may end a sentence. "resign" may not, since it can't be undone.
fn without_full_stop(value: Str) -> Text {
  if value.strip_suffix(".") is some(rest) and rest.bytes.last() is some('0'..='9') {
    rest
  } else {
    value
  }
}

// Pasting can leave a byte order mark or a zero-width space, which the player can't see.
fn visible_part(text: Str) -> Text {
  var visible = ""
  for c in text.chars {
    if not unicode.is_default_ignorable(c) { visible.push_char(c) }
  }

  visible
}
