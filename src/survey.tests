import ./history
import ./policy { Policy }

test "differences are grouped by their harms, with the worst kind first" {
  var survey = Survey()
  for text in [
    "install A due 1d; freeze 1h; snooze",
    "install A due 1d",
    "install A due 1d; sleep 1h",
    "install A due 1d; sleep 2h",
    "install A due 1d; build 1h; freeze 1h",
  ] {
    survey.add(comparison.compare(Policy {}, history.read(text)))
  }

  expect survey.explored == 5 and survey.differing() == 4
  expect survey.worst_first().map(finding => (finding.example.older.restart_times(), finding.count))
    == [([15], 1), ([60], 2), ([135], 1)]
}

fn counts_of(texts: [Text]) -> List<Int> {
  var survey = Survey()
  for text in texts {
    survey.add(comparison.compare(Policy {}, history.read(text)))
  }

  survey.worst_first().map(finding => finding.count)
}

test "work that only the replacement loses, at any restart, makes a kind of its own" {
  slept = "install A due 1d; sleep 1h"
  expect counts_of([slept, "{slept}; build 1h", "{slept}; build 16m"]) == [1, 2]
  expect counts_of([slept, "{slept}; work 14m; build 2m"]) == [1, 1]
  expect counts_of([slept, "restart; {slept}; build 1h; work 1h; restart"]) == [1, 1]

  // The older scheduler kills this build before it has run, and the developer does under the other.
  expect counts_of([slept, "build 1h; {slept}; work 5m; restart"]) == [1, 1]
}

test "work that both lose, even at different restarts, makes no kind of its own" {
  slept = "install A due 1d; sleep 1h"
  expect counts_of([slept, "{slept}; build 1h; work 30m; restart"]) == [2]
}
