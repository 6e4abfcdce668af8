import ./samples { Step, events_for }

test "every kind of event reads back as it's shown" {
  text = "download A due 4h; work 5m; install A; install B due 1d replaces A; snooze; "
    + "sleep 8h; freeze 2h30m; thaw; build 3h; restart"
  expect show(read(text)) == text
}

test "a generated history reads back as it's shown" (steps: List<Step>) {
  events = events_for(steps)
  expect read(show(events)) == events
}

test "a download and its install are shown as one, only if nothing comes between" {
  expect show(read("download A due 4h; install A")) == "install A due 4h"

  apart = "download A due 4h; download B due 4h; install A; install B"
  expect show(read(apart)) == apart
}

test "lines, blank parts and comments" {
  expect read("# Monday\r\n  install A  due 90m ;;\n\nsnooze # lunch; restart\n")
    == [:download(Arrival { name: "A", due_in: 90 }), :install("A"), :snooze]
  expect read("").is_empty()
}

test "a mistake names its line and its event" {
  expect read("snooze\nwork 5m; sleep 8 \n") fails BadHistory {
    line: 2,
    event: "sleep 8",
    problem: :bad_span,
  }
}

table Ending      | text: Str {
  line_feed       | "\n"
  carriage_return | "\r"
  both            | "\r\n"
}

table Line | text: Str                  | snoozes: Size {
  empty    | ""                         | 0
  blank    | " "                        | 0
  comment  | "# lunch; snooze"          | 0
  one      | "snooze"                   | 1
  two      | "snooze; snooze # restart" | 2
}

test "however its lines end, every event is read and every line is counted" (
  has_byte_order_mark: Bool,
  lines: List<(Line, Ending)>,
) {
  var text = "", line_count = 0
  if has_byte_order_mark { text.add("\u{feff}") }
  for (line, ending) in lines {
    written = line.text + ending.text

    // Those two together are one ending.
    if not (text.ends_with("\r") and written == "\n") { line_count += 1 }
    text.add(written)
  }

  expect read(text) == List.filled(lines.sum(((line, _)) => line.snoozes), Event.snooze)
  _ = read("{text}nap") catch mistake {
    expect mistake == BadHistory { line: line_count + 1, event: "nap", problem: :unknown_event }
    return
  }

  panic("the last line was skipped")
}

fn problem_in(text: Str) -> Problem? {
  _ = read(text) catch e { return e.problem }
  none
}

test problem_in {
  "nap 5m"                                       => :unknown_event
  "snooze 5m"                                    => :unknown_event
  "thaw 1h"                                      => :unknown_event
  "download A"                                   => :unknown_event
  "install"                                      => :unknown_event
  "install A due 0m"                             => :bad_span
  "install \x1b due 1h"                          => :bad_name
  "install A due 1h; restart; download A due 1h" => :name_reused
  "install A"                                    => :unknown_update
  "install A due 1h replaces A"                  => :unknown_update
  "install A due 1h; install A"                  => :already_installed
  "download A due 1h; install B due 1h replaces A; install A" => :already_replaced
  "install A due 1h; restart; install B due 1h replaces A" => none
}
