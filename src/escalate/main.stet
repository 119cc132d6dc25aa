// escalate POLICY HISTORY [--at TIME] [--json]
//
// Reads the two files, has the library replay them, and prints its report.
import cli
import escalation { Report }
import io
import system
import time

type ReportTime = escalation.InputTime
  where it.ms() <= time.max_millis, "can't be after the year 9999"

// Replays a help desk's history, and reports its deadlines, escalations and broken promises.
data Options {
  policy: cli.File,         // the targets, the ladder and the teams, as JSON
  history: cli.FileOrDash,  // one JSON event on each line, or - for standard input
  at: ReportTime?,          // report as of this time, such as 2027-01-04T12:00:00Z, instead of now
  json: Bool,               // print the report as JSON
}

Options is cli.Cli { policy as "POLICY", history as "HISTORY", at as "--at TIME" }

// Each way that a run can fail holds the message for the user.
type Failure = invalid_input(Text) | read_failed(Text) | write_failed(Text)

fn read_all(path: Path?) -> List<u8> {
  io.reader_or_stdin(path).read_all() catch e { fail Failure.read_failed("{e}") }
}

fn build_report(policy_json: [u8], history_lines: [u8], as_of: Moment) -> Report {
  rules = escalation.parse_policy(policy_json) catch e { fail Failure.invalid_input("policy: {e}") }
  log = escalation.parse_history(history_lines) catch e { fail bad_line(e.number, e.reason) }
  desk = escalation.replay(rules, log.events, as_of) catch e {
    fail bad_line(log.line_numbers[e.index], e.refusal.message())
  }

  // An event with a mistyped date shouldn't vanish without a word.
  later = log.events.count(event => event.at > as_of)
  if later > 0 {
    io.print_error(
      "escalate: left out {later.with_noun("event", "events")} after the report's time"
    )
  }

  escalation.report(desk, as_of) catch _ { panic("a replay leaves out the later events") }
}

fn bad_line(number: Int, reason: Str) -> Failure {
  :invalid_input("history line {number}: {reason}")
}

fn run(options: Options) {
  policy_json = read_all(options.policy.path())
  history_lines = read_all(options.history.path())
  report = build_report(policy_json, history_lines, options.at else Clock.now())
  output = if options.json {
    "{escalation.render_json(report)}\n"
  } else {
    escalation.render_text(report)
  }

  io.with_stdout(printer => printer(output)) catch e {
    fail Failure.write_failed("the output is incomplete: {e.text()}")
  }
}

// Prints the message on standard error, with any control characters escaped, and returns the code.
fn report_error(exit_code: u8, message: Str) -> u8 {
  io.report(exit_code, "escalate: {system.unquoted_line(message)}")
}

fn main() -> u8 {
  options = cli.read<Options>("escalate") catch e { return cli.report(e) }
  run(options) catch failure {
    return match failure {
      :invalid_input(message) => report_error(1, message)
      :read_failed(message) => report_error(2, message)
      :write_failed(message) => report_error(3, message)
    }
  }

  0
}
