// restarts [POLICY] explore [--events N] [--updates N] [--all]
// restarts [POLICY] replay [FILE]
//
// Shadows the older Go restart scheduler with its replacement. Like diff, it exits with 0 if their
// restart times agree and 1 if they differ. It exits with 2 for bad input, and 3 for other trouble.
import cli
import io
import system
import tasks
import ./comparison { compare }
import ./desktop { StuckScheduler }
import ./explore { Lengths, Positive, Scope, each_history }
import ./history
import ./legacy { Legacy }
import ./policy { Count, Policy }
import ./register { BrokenRegister }
import ./report
import ./span { Span }
import ./survey { Survey }

const usual = Policy {}

// Compares the older restart scheduler with its replacement.
data Options {
  warning: Span = Span { minutes: usual.warning },  // the warning before a forced restart
  snooze: Span = Span { minutes: usual.snooze },    // how long a snooze lasts
  max_snoozes: Count = usual.max_snoozes,           // the snoozes allowed for one restart
  hold: Span?,                                      // how long builds may hold back one restart
  command: Command,
}

type Command =
  | explore(Search)          // try every short history, and print those whose restart times differ
  | replay(file: cli.File?)  // show what both do in one history, from FILE or standard input

data Search {
  events: Positive = 4,   // the most events in a history
  updates: Positive = 2,  // the most updates in a history
  all: Bool,              // print every difference, and not just the shortest of each kind
}

Search is cli.Cli { events as "--events N", updates as "--updates N" }

Options is cli.Cli {
  warning as "--warning TIME",
  snooze as "--snooze TIME",
  max_snoozes as "--max-snoozes N",
  hold as "--hold TIME",
  command as "COMMAND"
}

type BadInput { message: Text }

fn read_history(file: cli.File?) -> List<history.Event> {
  bytes = io.reader_or_stdin(file?.path()).read_all() catch e { fail BadInput { message: "{e}" } }
  text = bytes.utf8() else fail BadInput { message: "the history isn't UTF-8" }
  history.read(text) catch e {
    fail BadInput { message: "line {e.line}: \"{e.event}\": {e.problem.message}" }
  }
}

// Returns whether the restart times differ.
fn replay(rules: Policy, file: cli.File?) -> Bool {
  compared = compare(rules, read_history(file))
  heading = if compared.differs() {
    "The restart times differ."
  } else {
    "The restart times agree."
  }

  io.write_stdout("{report.timeline(compared)}\n{heading}\n{report.verdicts(compared)}")
  compared.differs()
}

// Returns whether the restart times differ in any history.
fn search(rules: Policy, options: Search) -> Bool {
  lengths = Lengths.of(rules) else {
    waits = if rules.hold > 0 { "the snoozes, the hold" } else { "the snoozes" }
    fail BadInput { message: "{waits} and the warning come to more than 36500d" }
  }

  var survey = Survey()
  each_history(
    lengths,
    Scope { max_events: options.events, max_updates: options.updates },
    events => {
      compared = compare(rules, events)
      if options.all and compared.differs() { io.write_stdout("{report.difference(compared)}\n") }
      survey.add(compared)
    },
  )

  if not options.all {
    for finding in survey.worst_first() { io.write_stdout("{report.finding(finding)}\n") }
  }

  io.write_stdout(report.totals(survey, options.events))
  survey.differing() > 0
}

fn run(options: Options) -> Bool {
  rules = Policy {
    warning: options.warning.minutes,
    snooze: options.snooze.minutes,
    max_snoozes: options.max_snoozes,
    hold: options.hold?.minutes else usual.hold,
  }

  match options.command {
    :explore(wanted) => search(rules, wanted)
    :replay(file) => replay(rules, file)
  }
}

// A call to Go panics if its process has ended. This makes a panic into a failure.
fn run_isolated(options: Options) -> Bool { tasks.isolated(() => run(options)) }

fn report_error(exit_code: u8, message: Str) -> u8 {
  io.report(exit_code, "restarts: {system.unquoted_line(message)}")
}

fn report_lost_output(reason: io.Error) -> u8 {
  report_error(3, "the output is incomplete: {reason}")
}

fn print_help(lines: [LogLine]) -> u8 {
  io.write_stdout(lines.map(line => "{line}\n").join("")) catch e { return report_lost_output(e) }
  0
}

fn main() -> u8 {
  // Output that's lost through Console would exit with 101, so nothing is printed that way.
  claim never uses Console except [io.write_stdout, cli.read, cli.report]
  claim before cli.read(prints_help: prints) { not prints }
  claim before cli.report(stop) { stop.reason is not :help }

  // So would a call to Go that gets no answer, unless it's made in isolation.
  claim never uses Legacy except [run_isolated]

  options = cli.read<Options>("restarts", prints_help: false) catch e {
    return if e.reason is :help { print_help(e.help) } else { cli.report(e) }
  }

  differs = run_isolated(options) catch e {
    return match e {
      BadInput(input) => report_error(2, input.message)
      BrokenRegister(fault) => report_error(3, fault.message)
      StuckScheduler(_) => report_error(3, "a scheduler's answer would stop the clock")
      io.Error(reason) => report_lost_output(reason)
      tasks.StopReport(stop) => report_error(3, "the comparison didn't finish: {stop}")
    }
  }

  if differs { 1 } else { 0 }
}
