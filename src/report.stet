// Puts comparisons into words. Every time is shown as the time since the history began.

import unicode
import ./comparison { Comparison }
import ./desktop { Response, Restart, Run, TimedResponse }
import ./harms { harms_in, minutes_warned }
import ./history
import ./policy { Policy }
import ./span
import ./survey { Finding, Survey }

// The history, in the form that replay reads, and then the verdicts.
pub fn difference(compared: Comparison) -> Text {
  "{history.show(compared.older.events.map(timed => timed.event))}\n{verdicts(compared)}"
}

pub fn finding(found: Finding) -> Text {
  "{difference(found.example)}  {count(found.count)} of this kind\n"
}

pub fn totals(found: Survey, max_events: Int) -> Text {
  "Explored {count(found.explored)} of up to {max_events.with_noun("event", "events")}. "
    + "The restart times differ in {found.differing().with_commas()}.\n"
}

fn count(histories: Int) -> Text { histories.with_noun("history", "histories") }

// A line for each scheduler, with its restart times, the work that they lost and the harm done.
pub fn verdicts(compared: Comparison) -> Text {
  rows = [
    verdict("  older", compared.policy, compared.older),
    verdict("  replacement", compared.policy, compared.replacement),
  ]
  unicode.format_table(rows, [])
}

fn verdict(label: Str, policy: Policy, run: Run) -> List<Text> {
  times = run.restarts.map(time_and_loss).join(", ")
  var row: List<Text> = [
    label,
    if times.is_empty() { "never restarts" } else { "restarts at {times}" },
  ]
  done = harms_in(policy, run)
  if not done.is_empty() { row.push(done.map(harm => harm.words).join(", ")) }
  row
}

fn time_and_loss(restart: Restart) -> Text {
  time = span.show(restart.at)
  if restart.lost_work > 0 { "{time} (loses {span.show(restart.lost_work)})" } else { time }
}

// Rows are ordered by how many events have begun, and then by the time.
data Row { event: Text = "", older: List<Text> = [], replacement: List<Text> = [] }

// The events, beside what each scheduler did about them.
pub fn timeline(compared: Comparison) -> Text {
  var rows = Map<(Int, Int), Row>()
  for index, timed in compared.older.events {
    rows[(index + 1, timed.at)] = Row { event: timed.event.words() }
  }

  for timed in compared.older.responses {
    rows.get_or_insert(place(timed), Row {}).older.push(response_words(timed.response))
  }

  for timed in compared.replacement.responses {
    rows.get_or_insert(place(timed), Row {}).replacement.push(response_words(timed.response))
  }

  var cells: List<List<Text>> = [["time", "event", "older", "replacement"]]
  for entry in rows.entry_list().sorted_by(entry => entry.key) {
    row = entry.value
    cells.push([
      span.show(entry.key.1),
      row.event,
      row.older.join(", "),
      row.replacement.join(", "),
    ])
  }

  unicode.format_table(cells, [:right])
}

fn place(timed: TimedResponse) -> (Int, Int) { (timed.events_begun, timed.at) }

fn response_words(response: Response) -> Text {
  match response {
    :decided(:idle) => "drops the restart"
    :decided(:wait(until)) => "waits until {span.show(until)}"
    :decided(:hold(until)) => "holds until {span.show(until)} at most"
    :decided(:warn(until)) => "warns until {span.show(until)}"
    :decided(:restart) => panic("a restart is recorded as :restarted")
    :snooze_granted => "grants it"
    :snooze_refused => "refuses it"
    :restarted(restart) => restart_words(restart)
  }
}

fn restart_words(restart: Restart) -> Text {
  var parts = List<Text>()
  if restart.is_forced {
    parts.push("RESTARTS (warned {span.show(minutes_warned(restart))})")
  }

  names = restart.cleared.map(update => update.name).join(" ")
  parts.push(if names.is_empty() { "clears nothing" } else { "clears {names}" })
  if restart.lost_work > 0 { parts.push("loses {span.show(restart.lost_work)} of work") }
  parts.join(", ")
}
