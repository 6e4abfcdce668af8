// Valid histories and policies for generated tests, and the searches that the tests share. The
// lengths are a few minutes, so that events often land on the very minute that something falls due.

import ./explore { Lengths, Scope, each_history }
import ./history { Arrival, Event }
import ./policy { Allowance, Policy }

pub type Short = Int where 1 <= it <= 12
pub type Few = Int where 0 <= it <= 3

pub data SmallPolicy { warning: Short, snooze: Short, max_snoozes: Few }

pub fn SmallPolicy.policy(self, hold: Allowance = 0) -> Policy {
  Policy { warning: @warning, snooze: @snooze, max_snoozes: @max_snoozes, hold }
}

// A `Few` picks among the updates that the step could apply to.
pub type Step =
  | arrive(due_in: Short, is_installed: Bool)
  | supersede(Few, due_in: Short, is_installed: Bool)
  | install(Few)
  | snooze
  | restart
  | work(Short)
  | sleep(Short)
  | freeze(Short)
  | thaw
  | build(Short)

pub fn events_for(steps: [Step]) -> List<Event> {
  var events = List<Event>(), current = List<Text>(), downloaded = List<Text>()
  for index, step in steps {
    name = "U{index}"
    match step {
      :arrive(due_in, is_installed) | :supersede(_, due_in, is_installed) => {
        var arrival = Arrival { name, due_in: 3 * due_in - 2 }
        if step is :supersede(pick, _, _) and not current.is_empty() {
          original = current.remove(pick % current.size)
          downloaded.retain(other => other != original)
          arrival.replaces = original
        }

        current.push(name)
        events.push(:download(arrival))
        if is_installed { events.push(:install(name)) } else { downloaded.push(name) }
      }
      :install(pick) => if not downloaded.is_empty() {
        events.push(:install(downloaded.remove(pick % downloaded.size)))
      }
      :snooze => events.push(:snooze)
      :restart => events.push(:restart)
      :work(minutes) => events.push(:work(minutes))
      :sleep(minutes) => events.push(:sleep(minutes))
      :freeze(minutes) => events.push(:freeze(minutes))
      :thaw => events.push(:thaw)
      :build(minutes) => events.push(:build(minutes))
    }
  }

  events
}

// Every history that `explore` would try.
pub fn each_explored<E>(rules: Policy, scope: Scope, visit: fn([Event]) fails E) {
  lengths = Lengths.of(rules) else panic("the policy is short")
  each_history(lengths, scope, visit)
}

// Every way to pick three of these in turn, with repeats.
pub fn each_three_of<E>(choices: [Step], visit: fn(Step, Step, Step) fails E) {
  for first in choices {
    for second in choices {
      for third in choices { visit(first, second, third) }
    }
  }
}

// A snoozed update is superseded, so that the older scheduler warns, and then a third is installed.
// Each of those, and the third's own or inherited deadline, falls in every minute that could
// matter.
pub fn each_late_deadline<E>(visit: fn(Policy, [Event]) fails E) {
  rules = Policy { warning: 3, snooze: 4 }
  for superseded_at in 0..=5 {
    for warned_for in 0..=3 {
      for due in 1..=10 {
        for install in ["install C", "install D due 1d replaces C", "sleep 1m; install C"] {
          text = "install A due 1d; download C due {due}m; build 1h; snooze; "
            + "{"work 1m; ".repeat(superseded_at)}install B due 1d replaces A; "
            + "{"work 1m; ".repeat(warned_for)}{install}"
          visit(rules, history.read(text) catch _ { panic("the history is valid") })
        }
      }
    }
  }
}
