import ./history
import ./policy { Policy }

test "differences are grouped by their harms, with the worst kind first" {
  var survey = Survey()
  for text in [
    "install A due 1d; freeze 1h; snooze",
    "install A due 1d",
    "install A due 1d; sleep 1h",
    "install A due 1d; sleep 2h",
    "install A due 1d; build 1h; freeze 1h",
  ] {
    survey.add(comparison.compare(Policy {}, history.read(text)))
  }

  expect survey.explored == 5 and survey.differing() == 4
  expect survey.worst_first().map(finding => (finding.example.older.restart_times(), finding.count))
    == [([15], 1), ([60], 2), ([135], 1)]
}
