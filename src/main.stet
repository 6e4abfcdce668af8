// restarts [POLICY] replay [FILE]
//
// Shadows the older Go restart scheduler with its replacement. Like diff, it exits with 0 if their
// restart times agree and 1 if they differ. It exits with 2 for bad input, and 3 for other trouble.
import cli
import io
import system
import ./comparison { compare }
import ./desktop { StuckScheduler }
import ./history
import ./policy { Count, Policy }
import ./register { BrokenRegister }
import ./report
import ./span { Span }

const usual = Policy {}

// Compares the older restart scheduler with its replacement.
data Options {
  warning: Span = Span { minutes: usual.warning },  // the warning before a forced restart
  snooze: Span = Span { minutes: usual.snooze },    // how long a snooze lasts
  max_snoozes: Count = usual.max_snoozes,           // the snoozes allowed for one restart
  command: Command,
}

type Command =
  | replay(file: cli.File?)  // show what both do in one history, from FILE or standard input

Options is cli.Cli {
  warning as "--warning TIME",
  snooze as "--snooze TIME",
  max_snoozes as "--max-snoozes N",
  command as "COMMAND"
}

type BadInput { message: Text }

fn read_history(file: cli.File?) -> List<history.Event> {
  bytes = io.reader_or_stdin(file?.path()).read_all() catch e { fail BadInput { message: "{e}" } }
  text = bytes.utf8() else fail BadInput { message: "the history isn't UTF-8" }
  history.read(text) catch e {
    fail BadInput { message: "line {e.line}: \"{e.event}\": {e.problem.message}" }
  }
}

// Returns whether the restart times differ.
fn replay(rules: Policy, file: cli.File?) -> Bool {
  compared = compare(rules, read_history(file))
  heading = if compared.differs() {
    "The restart times differ."
  } else {
    "The restart times agree."
  }

  io.write_stdout("{report.timeline(compared)}\n{heading}\n{report.verdicts(compared)}")
  compared.differs()
}

fn run(options: Options) -> Bool {
  rules = Policy {
    warning: options.warning.minutes,
    snooze: options.snooze.minutes,
    max_snoozes: options.max_snoozes,
  }

  match options.command {
    :replay(file) => replay(rules, file)
  }
}

fn report_error(exit_code: u8, message: Str) -> u8 {
  io.report(exit_code, "restarts: {system.unquoted_line(message)}")
}

fn main() -> u8 {
  options = cli.read<Options>("restarts") catch e { return cli.report(e) }
  differs = run(options) catch e {
    return match e {
      BadInput(input) => report_error(2, input.message)
      BrokenRegister(fault) => report_error(3, fault.message)
      StuckScheduler(_) => report_error(3, "a scheduler's answer would stop the clock")
      io.Error(reason) => report_error(3, "the output is incomplete: {reason}")
    }
  }

  if differs { 1 } else { 0 }
}
