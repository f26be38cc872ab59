// Finds the move in a letter. A player writes it as three lines, in any order and any case:
//
//     Game: harbour
//     Version: 3
//     Claim: c4
//
// To give up, they write `resign` in place of the cell. If they answer a mail that has the form,
// they may leave out the Version line.
import unicode
import ./board { Cell }
import ./game { Action }
import ./letter { Letter }

pub data Request { game: Text, wish: Wish }
pub type Wish = moves(version: Size, action: Action) | unclear(Flaw)
pub type Flaw = no_version | no_cell | conflicting | only_quoted

// Returns none if the letter names no game. `[own_game]` in the subject, or a quoted Game line that
// names it, stands in for the sender's own Game line. `answered_version`, from the form that the
// letter answers, stands in for their Version line.
pub fn Request.find(letter: Letter, own_game: Str, answered_version: Size? = none) -> Request? {
  claim never panics
  claim terminates

  // Answering one of these could set two programs writing to each other for ever.
  if letter.is_automatic_reply { return none }

  (text, html_version) =
    (visible_part(letter.text), visible_part(letter.text_with_blockquotes else ""))
  (own, quoted) = lines_of_both_versions(text, html_version)
  var games = values_of("game", own)
  is_tagged = letter.subject.lower_ascii().contains(subject_tag(own_game))
  if games.is_empty() and (is_tagged or values_of("game", quoted).has(own_game)) {
    games.push(own_game)
  }

  game = try games.first()
  if games.any(other => other != game) { return Request { game, wish: :unclear(:conflicting) } }
  if cells_in(own).is_empty() and not cells_in(quoted).is_empty() {
    return Request { game, wish: :unclear(:only_quoted) }
  }

  Request { game, wish: wish_in(own, answered_version) }
}

// Answering a mail matters only to a letter that would otherwise name no version, and gives it no
// version but that mail's.
pub proof fn answering_only_supplies_version(letter: Letter, own_game: Str, answered: Size) {
  spec alone = Request.find(letter, own_game)
  spec answer = Request.find(letter, own_game, answered)
  claim answer == alone or (alone?.wish == :unclear(:no_version) and answer?.game == alone?.game)
  claim if answer != alone and answer?.wish is some(:moves(version, _)) { version == answered }
}

pub fn subject_tag(game: Str) -> Text { "[{game}]" }

// What the referee's form has in place of a cell.
pub const blank_claim = "(a cell, such as b2)"

fn wish_in(lines: [Str], answered_version: Size?) -> Wish {
  // An answer with no Version line is never rejected for the lack of one.
  claim if answered_version is not none and version_numbers_in(lines).is_empty() {
    result != :unclear(:no_version)
  }

  numbers = version_numbers_in(lines)
  versions = numbers.filter_map(number => number.parse_digits(10))
  cells = cells_in(lines)
  if Set.of(versions).size > 1 or Set.of(cells).size > 1 { return :unclear(:conflicting) }
  named: Int? = if numbers.is_empty() { answered_version } else { versions.first() }
  version = named else return :unclear(:no_version)
  action = action_named(cells.first() else "") else return :unclear(:no_cell)
  :moves(Size.of(version) else return :unclear(:no_version), action)
}

// Signatures and virus scanners have Version lines too, but not with just a number.
fn version_numbers_in(lines: [Str]) -> List<Text> {
  values_of("version", lines)
    .map(value => without_full_stop(value))
    .filter(value => value.bytes.all(c => c.is_digit()))
}

fn action_named(name: Str) -> Action? {
  if name == "resign" { Action.resigns } else { Action.claims(try Cell.parse(name)) }
}

fn cells_in(lines: [Str]) -> List<Text> {
  values_of("claim", lines)
    .filter(value => value != blank_claim)
    .map(value => without_full_stop(value))
}

// A number or a cell may end a sentence. "resign" may not, since it can't be undone.
fn without_full_stop(value: Str) -> Text {
  if value.strip_suffix(".") is some(rest) and rest.bytes.last() is some('0'..='9') {
    rest
  } else {
    value
  }
}

// Pasting can leave a byte order mark or a zero-width space, which the player can't see.
fn visible_part(text: Str) -> Text {
  var visible = ""
  for c in text.chars {
    if not unicode.is_default_ignorable(c) { visible.push_char(c) }
  }

  visible
}

// Returns the sender's own lines and the quoted ones. A plain version may not mark a Version or
// Claim line that the HTML has only in a blockquote, or may leave it out.
fn lines_of_both_versions(text: Str, html_version: Str) -> (List<Str>, List<Str>) {
  var (own, quoted) = own_and_quoted_lines(text)
  if html_version.is_empty() { return (own, quoted) }

  (html_own, _) = own_and_quoted_lines(html_version)
  marked = html_version.lines().filter(line => is_marked(line)).map(line => without_marks(line))
  for label in ["version", "claim"] {
    found = Whereabouts {
      label,
      inside: words_after(label, marked.join(" ")),
      outside: Set.of(values_of(label, html_own)),
    }

    quoted.extend(own.filter(line => found.is_only_inside(line)))
    quoted.extend(marked.filter(line => found.is_only_inside(line)))
    own.retain(line => not found.is_only_inside(line))
  }

  (own, quoted)
}

// What the HTML has after a label: first words in its blockquotes, and whole values in its own
// lines.
type Whereabouts { label: Str, inside: Set<Text>, outside: Set<Text> }

fn Whereabouts.is_only_inside(self, line: Str) -> Bool {
  value = value_of(@label, line) else return false
  @inside.has(first_word(value)) and not @outside.has(value)
}

// The word after each "label:", even in a sentence, since a plain version may wrap that anywhere.
fn words_after(label: Str, text: Str) -> Set<Text> {
  var words = Set<Text>(), follows_label = false
  for piece in text.lower_ascii().split(':') {
    if follows_label { words.add(first_word(piece)) }
    follows_label = unicode.trim(piece).ends_with(label)
  }

  words
}

fn first_word(text: Str) -> Str {
  (_, rest) = unicode.split_prefix_where(text, c => c is not 'a'..='z' | '0'..='9')
  unicode.split_prefix_where(rest, c => c is 'a'..='z' | '0'..='9').0
}

// The quoted lines are returned without their marks.
fn own_and_quoted_lines(text: Str) -> (List<Str>, List<Str>) {
  lines = text.lines()
  start = unmarked_quotation_start(lines)
  var own = List<Str>(), quoted = List<Str>()
  for at, line in lines {
    if at < start and not is_marked(line) {
      own.push(line)
    } else {
      quoted.push(without_marks(line))
    }
  }

  (own, quoted)
}

// Some mail programs quote without any >, below a copy of the header or a "wrote:" line.
fn unmarked_quotation_start(lines: [Str]) -> Size {
  var marks_quotations = false
  for at, line in lines {
    if starts_with_header(lines[at..]) { return at }

    // A marked quotation may have the "wrote:" line of an older message in it.
    if marks_quotations and is_marked(line) { continue }
    if unicode.trim(line).ends_with("wrote:") {
      next = lines[at + 1..].first_where(below => not unicode.trim(below).is_empty())
      if not is_marked(next else "") { return at + 1 }
      marks_quotations = true
    }
  }

  lines.size
}

fn is_marked(line: Str) -> Bool { unicode.trim(line).starts_with(">") }

fn without_marks(line: Str) -> Str {
  unicode.split_prefix_where(line, c => c == '>' or c.is_space()).1
}

// A mail program names a header's fields in its user's language.
const sender_labels: List<Text> = ["From", "Von", "De", "Da", "Van", "Från", "Fra", "Od", "От"]

const date_labels: List<Text> = [
  "Date", "Sent", "Datum", "Gesendet", "Envoyé", "Fecha", "Enviado", "Enviado el", "Enviada em",
  "Data", "Inviato", "Verzonden", "Skickat", "Dato", "Sendt", "Wysłane", "Дата", "Отправлено",
]

const move_labels: List<Text> = ["Game", "Version", "Claim"]

// A header has a sender next to a date, though the first of them may take two lines.
fn starts_with_header(lines: [Str]) -> Bool {
  [first, second, ..] = lines else return false
  if are_sender_and_date(first, second) { return true }
  third = lines.get(2) else return false
  are_sender_and_date(first, third) and not second.is_blank() and not has_label(second, move_labels)
}

fn are_sender_and_date(one: Str, other: Str) -> Bool {
  (has_label(one, sender_labels) and has_label(other, date_labels))
    or (has_label(one, date_labels) and has_label(other, sender_labels))
}

// A label that was bold has stars around it in plain text.
fn has_label(line: Str, labels: [Text]) -> Bool {
  (before, some(_)) = line.cut(':') else return false
  label = unicode.trim(before).trim_chars("*")
  labels.any(known => unicode.trim(label).equals_no_case_ascii(known))
}

fn values_of(label: Str, lines: [Str]) -> List<Text> {
  lines.filter_map(line => value_of(label, line))
}

fn value_of(label: Str, line: Str) -> Text? {
  (before, some(after)) = line.cut(':') else return none
  value = unicode.trim(after)
  if value.is_empty() or not unicode.trim(before).equals_no_case_ascii(label) { return none }
  value.lower_ascii()
}
