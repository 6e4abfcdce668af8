// Lengths of time as people write them, such as 15m, 2h15m or 3d.

import ./policy { Minutes }

table Unit | letter: Str | minutes: Int {
  day      | "d"         | 1440
  hour     | "h"         | 60
  minute   | "m"         | 1
}

pub const format_hint = "a length of time such as 15m, 2h15m or 3d, from 1m to 36500d"

pub fn read(text: Str) -> Minutes? {
  var rest = text, total = 0
  for unit in Unit.all {
    (digits, some(after)) = rest.cut_text(unit.letter) else continue
    count = try u32.of(try digits.parse_digits(10))
    total += count * unit.minutes
    rest = after
  }

  if not rest.is_empty() { return none }
  Minutes.of(total)
}

pub fn show(minutes: Int) -> Text {
  require minutes >= 0

  var text = "", rest = minutes
  for unit in Unit.all {
    if rest >= unit.minutes { text.add("{rest / unit.minutes}{unit.letter}") }
    rest %= unit.minutes
  }

  if text.is_empty() { "0m" } else { text }
}

// A length of time as an option's value.
pub data Span { minutes: Minutes }

pub Span is Shown {
  fn text(self) -> Text { show(@minutes) }
}

pub Span is FromText {
  misfit = "must be {format_hint}"
  fn read(text: Str) -> Span? { Span { minutes: try read(text) } }
}

test read {
  "90m"                   => 90
  "1d2h3m"                => 1563
  "36500d"                => 52_560_000
  "36500d1m"              => none
  "99999999999999999999d" => none
  "0m"                    => none
  ""                      => none
  "15"                    => none
  "h"                     => none
  "-5m"                   => none
  "5m1h"                  => none
  "1h1h"                  => none
}

test show {
  0    => "0m"
  135  => "2h15m"
  1441 => "1d1m"
}

test "what's shown reads back" (minutes: Minutes) { expect read(show(minutes)) == minutes }
