// The time that's allowed for each turn, in the unit that the host chose.

table Unit | letter: Str | length: Duration {
  second   | "s"         | 1s
  minute   | "m"         | 1m
  hour     | "h"         | 1h
  day      | "d"         | 24h
}

pub type TimeLimit { count: Size, unit: Unit }

pub TimeLimit is Shown {
  fn text(self) -> Text { "{@count}{@unit.letter}" }
}

pub TimeLimit is FromText {
  misfit = "must be a whole number and s, m, h or d, from 2s to 60d"
  fn read(text: Str) -> TimeLimit? {
    unit = try Unit.all.first_where(each => text.ends_with(each.letter))
    count = try text.trim_suffix(unit.letter).parse_digits(10)
    limit = TimeLimit { count: try Size.of(count), unit }
    if 2s <= limit.duration() <= 60 * 24h { limit } else { none }
  }
}

pub fn TimeLimit.duration(self) -> Duration { @unit.length * @count }

pub fn TimeLimit.in_words(self) -> Text { @count.with_noun(@unit.name, "{@unit.name}s") }

test "a limit is a whole number of one unit" {
  (text, duration, words) = each(
    ("2s", 2s, "2 seconds"),
    ("90m", 90m, "90 minutes"),
    ("1h", 1h, "1 hour"),
    ("60d", 1440h, "60 days"),
  )
  limit = TimeLimit.read(text) else panic("it's a limit")
  expect limit.duration() == duration and limit.in_words() == words and "{limit}" == text
}

test "a limit is from 2 seconds to 60 days, in any unit" {
  expect TimeLimit.read(each("5184000s", "86400m", "1440h")) is not none
  expect TimeLimit.read(each("1s", "0d", "5184001s", "86401m", "1441h", "72057594037927936d"))
    is none
}

test "nothing else is a limit" {
  expect TimeLimit.read(each("", "d", "3D", "3dd", "+3d", "-3d", " 3d", "3 d", "3000ms", "1h30m"))
    is none
}
