// Tells the sender's own words from those that they quote.
import unicode
import ./label { Label }

// The quoted lines are without their marks.
pub data Lines { own: List<Str>, quoted: List<Str> }

// A line is quoted if the text shows that, or if the HTML version has it only in a blockquote.
pub fn Lines.of(text: Str, text_with_blockquotes: Str?) -> Lines {
  html = HtmlVersion.of(text_with_blockquotes else return sort_lines(text, _ => false))
  var lines = sort_lines(text, line => html.only_quotes(line))

  // A plain version may leave such a line out altogether.
  lines.quoted.extend(html.marked_lines.filter(line => html.only_quotes(line)))
  lines
}

fn sort_lines(text: Str, is_quoted_elsewhere: fn(Str) -> Bool) -> Lines {
  lines = text.lines()
  start = unmarked_quotation_start(lines)
  var own = List<Str>(), quoted = List<Str>()
  for at, line in lines {
    if at >= start or is_marked(line) or is_quoted_elsewhere(line) {
      quoted.push(without_marks(line))
    } else {
      own.push(line)
    }
  }

  Lines { own, quoted }
}

// A plain version may not mark its quotations, so the HTML is asked about lines with these labels.
const checked_labels: List<Label> = [:version, :claim]

// What a message's HTML version has inside its blockquotes, and outside them.
type HtmlVersion {
  marked_lines: List<Str>,
  marked_words: Set<(Label, Text)>,  // the first word after each label in those lines
  own_values: Set<(Label, Text)>,    // all that's after the label in each of the sender's own lines
}

fn HtmlVersion.of(text: Str) -> HtmlVersion {
  marked_lines = text.lines().filter(line => is_marked(line)).map(line => without_marks(line))
  (marked_text, own_lines) = (marked_lines.join(" "), sort_lines(text, _ => false).own)
  var marked_words = Set<(Label, Text)>(), own_values = Set<(Label, Text)>()
  for label in checked_labels {
    for word in take words_after(label, marked_text) { marked_words.add((label, word)) }
    for value in take label.values_in(own_lines) { own_values.add((label, value)) }
  }

  HtmlVersion { marked_lines, marked_words, own_values }
}

// Whether this is a Version or Claim line that the HTML has only in a blockquote.
fn HtmlVersion.only_quotes(self, line: Str) -> Bool {
  checked_labels.any(
    label => label.value_in(line) is some(value)
      and @marked_words.has((label, first_word(value)))
      and not @own_values.has((label, value))
  )
}

// The word after each "label:", even in a sentence, since a plain version may wrap that anywhere.
fn words_after(label: Label, text: Str) -> List<Text> {
  var words = List<Text>(), follows_label = false
  for piece in text.lower_ascii().split(':') {
    if follows_label { words.push(first_word(piece)) }
    follows_label = unicode.trim(piece).ends_with(label.word)
  }

  words
}

fn first_word(text: Str) -> Str {
  (_, rest) = unicode.split_prefix_where(text, c => c is not 'a'..='z' | '0'..='9')
  unicode.split_prefix_where(rest, c => c is 'a'..='z' | '0'..='9').0
}

// Some mail programs quote without any >, below a copy of the header or a "wrote:" line.
fn unmarked_quotation_start(lines: [Str]) -> Size {
  var marks_quotations = false
  for at, line in lines {
    if starts_with_header(lines[at..]) { return at }

    // A marked quotation may have the "wrote:" line of an older message in it.
    if marks_quotations and is_marked(line) { continue }
    if unicode.trim(line).ends_with("wrote:") {
      next = lines[at + 1..].first_where(below => not unicode.trim(below).is_empty())
      if not is_marked(next else "") { return at + 1 }
      marks_quotations = true
    }
  }

  lines.size
}

fn is_marked(line: Str) -> Bool { unicode.trim(line).starts_with(">") }

fn without_marks(line: Str) -> Str {
  unicode.split_prefix_where(line, c => c == '>' or c.is_space()).1
}

// A mail program names a header's fields in its user's language.
const sender_labels: List<Text> = ["From", "Von", "De", "Da", "Van", "Från", "Fra", "Od", "От"]

const date_labels: List<Text> = [
  "Date", "Sent", "Datum", "Gesendet", "Envoyé", "Fecha", "Enviado", "Enviado el", "Enviada em",
  "Data", "Inviato", "Verzonden", "Skickat", "Dato", "Sendt", "Wysłane", "Дата", "Отправлено",
]

// A header has a sender next to a date, though the first of them may take two lines.
fn starts_with_header(lines: [Str]) -> Bool {
  [first, second, ..] = lines else return false
  if are_sender_and_date(first, second) { return true }
  third = lines.get(2) else return false
  are_sender_and_date(first, third) and not second.is_blank() and not is_move_line(second)
}

fn are_sender_and_date(one: Str, other: Str) -> Bool {
  (has_label(one, sender_labels) and has_label(other, date_labels))
    or (has_label(one, date_labels) and has_label(other, sender_labels))
}

fn has_label(line: Str, labels: [Text]) -> Bool {
  label_of(line) is some(found) and labels.any(known => found.equals_no_case_ascii(known))
}

fn is_move_line(line: Str) -> Bool {
  label_of(line) is some(found) and Label.all.any(known => found.equals_no_case_ascii(known.word))
}

// A label that was bold has stars around it in plain text.
fn label_of(line: Str) -> Str? {
  (before, some(_)) = line.cut(':') else return none
  unicode.trim(unicode.trim(before).trim_chars("*"))
}
