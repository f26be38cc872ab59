// The labels that start the lines of a move, as in "Version: 3".
import unicode

pub table Label | word: Str {
  game          | "game"
  version       | "version"
  claim         | "claim"
}

// What the line has after this label, in lower case.
pub fn Label.value_in(self, line: Str) -> Text? {
  (before, some(after)) = line.cut(':') else return none
  value = unicode.trim(after)
  if value.is_empty() or not unicode.trim(before).equals_no_case_ascii(@word) { return none }
  value.lower_ascii()
}

pub fn Label.values_in(self, lines: [Str]) -> List<Text> {
  lines.filter_map(line => @value_in(line))
}
