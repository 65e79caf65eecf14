// approvals COMPANY HISTORY [--at TIME] [--json]
//
// Drives the library from two JSON files. Only this module reads files or the clock.
import cli
import io
import json
import system
import time
import ./company { Company, Policy }
import ./history { History, Report, replay }
import ./report_text { report_json, report_text }

// Replays a purchase request's history, to say whose approval counts and who has to act.
data Options {
  company: cli.File,        // the people, limits and reviewers, as JSON
  history: cli.FileOrDash,  // the request's events, as JSON, or - for standard input
  at: time.Timestamp?,      // report as of this time, such as 2026-03-05T09:00:00Z, and not now
  json: Bool,               // print the report as JSON
}

Options is cli.Cli {
  company as "COMPANY", history as "HISTORY", at as "--at TIME"
}

table Exit       | code: u8 {
  ok             | 0
  refused_events | 1
  bad_input      | 2
  lost_output    | 3
}

type BadInput { message: Text }

fn read_company(file: cli.File) -> Company {
  source = io.read(file.path()) catch e { fail BadInput { message: "{e}" } }
  policy = json.decode_strict<Policy>(source) catch e { fail bad_file(file.text(), "{e}") }
  Company(policy) catch e { fail bad_file(file.text(), e.message()) }
}

fn read_history(file: cli.FileOrDash) -> History {
  source = io.reader_or_stdin(file.path()).read_all() catch e { fail BadInput { message: "{e}" } }
  json.decode_strict<History>(source) catch e { fail bad_file(file.text(), "{e}") }
}

fn bad_file(name: Str, problem: Str) -> BadInput { BadInput { message: "{name}: {problem}" } }

fn make_report(options: Options) -> Report {
  company = Frozen.of(read_company(options.company))
  history = read_history(options.history)
  as_of = options.at.map(at => at.moment()) else Clock.now()
  replay(company, history, as_of) catch e { fail bad_file(options.history.text(), e.message()) }
}

fn report_error(exit: Exit, message: Str) -> u8 {
  io.report(exit.code, "approvals: {system.unquoted_line(message)}")
}

fn main() -> u8 {
  options = cli.read<Options>("approvals") catch e { return cli.report(e) }
  report = make_report(options) catch e { return report_error(:bad_input, e.message) }

  output = if options.json { report_json(report) } else { report_text(report) }
  io.with_stdout(add => add(output)) catch e {
    return report_error(:lost_output, "the output is incomplete: {e.text()}")
  }

  if report.refused.is_empty() { Exit.ok.code } else { Exit.refused_events.code }
}
