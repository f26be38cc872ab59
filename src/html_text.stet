// Turns HTML into lines of text. Unlike a browser, it reads text that a style or an attribute
// hides, and of the elements that start a line, it knows only `br` and those in `blocks`.
//
// Keys are made from this text, so read identity.stet before changing it.
import html
import html/appearance

const blocks: List<Text> = [
  "address", "article", "blockquote", "center", "dd", "div", "dl", "dt", "footer", "h1", "h2", "h3",
  "h4", "h5", "h6", "header", "hr", "li", "ol", "p", "pre", "section", "table", "tr", "ul",
]

const cells: List<Text> = ["td", "th"]
const not_text: List<Text> = ["style", "script", "title"]

// A blockquote that's marked has > before its lines, as a quotation does in plain text.
pub type Blockquotes = marked | left_out

pub fn without_markup(source: Str, blockquotes: Blockquotes) -> Text {
  var page = Page {}, skipped = Span {}, verbatim = Span {}
  for token in html.tokenizer(source) {
    match token {
      :start(tag) => {
        if not skipped.is_open() { page.separate(tag.name) }
        is_blockquote = tag.name == "blockquote"
        skipped.start(
          tag.name,
          not_text.has(tag.name) or (is_blockquote and blockquotes is :left_out),
        )
        if is_blockquote and not skipped.is_open() { page.start_quotation() }
        verbatim.start(tag.name, keeps_line_breaks(tag))
      }
      :end(name) => {
        skipped.end(name)
        verbatim.end(name)
        if not skipped.is_open() {
          page.separate(name)
          page.quotation.end(name)
        }
      }
      :text(words) => if not skipped.is_open() { page.add(words, verbatim.is_open()) }
      :comment(_) => {}
    }
  }

  page.text
}

fn keeps_line_breaks(tag: html.Tag) -> Bool {
  style = appearance.read_style(tag.get("style") else "", none)
  not html.is_void(tag.name) and (style.keeps_line_breaks else (tag.name == "pre"))
}

// Follows the outermost element of some kind to its own end tag.
type Span { name: Text = "", depth: Int = 0 }

fn Span.is_open(self) -> Bool { @depth > 0 }

fn Span.start(edit self, name: Str, is_of_kind: Bool) {
  if not @is_open() and is_of_kind {
    self = Span { name, depth: 1 }
  } else if @is_open() and name == @name {
    @depth += 1
  }
}

fn Span.end(edit self, name: Str) {
  if @is_open() and name == @name { @depth -= 1 }
}

// White space counts only between two words of one line, so it's held back until the second comes.
type Page { text: Text = "", owes_space: Bool = false, quotation: Span = Span {} }

fn Page.is_mid_line(self) -> Bool { not @text.is_empty() and not @text.ends_with("\n") }

fn Page.break_line(edit self) { @text.add("\n") }

// Marks where an element starts or ends.
fn Page.separate(edit self, name: Str) {
  if name == "br" or (blocks.has(name) and @is_mid_line()) { @break_line() }
  if cells.has(name) { @owes_space = true }
}

// The mark is written at once, since a blockquote may have no words, or only a picture.
fn Page.start_quotation(edit self) {
  @quotation.start("blockquote", true)
  @mark_line()
}

fn Page.mark_line(edit self) {
  @text.add(">")
  @owes_space = true
}

fn Page.add(edit self, words: Str, keeps_breaks: Bool) {
  for c in words.chars {
    if c == '\n' and keeps_breaks {
      @break_line()
    } else if c is ' ' | '\t' | '\r' | '\n' {
      @owes_space = true
    } else {
      if @quotation.is_open() and not @is_mid_line() { @mark_line() }
      if @owes_space and @is_mid_line() { @text.add(" ") }
      @owes_space = false
      @text.push_char(c)
    }
  }
}
