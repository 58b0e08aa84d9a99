// premium-audit POLICY RECORDS [--ledger | --json]
//
// Reads the two JSON files, and prints their audit.
import cli
import io
import json { Json }
import system
import ./audit
import ./policy { Policy }
import ./records { Records }
import ./report

// Audits a year's wages and invoices against an insurance policy.
data Options {
  policy: cli.File,   // the insurer's terms, as JSON
  records: cli.File,  // the firm's employees and subcontractors, as JSON
  ledger: Bool,       // also show where each payment went
  json: Bool,         // print the whole audit as JSON, with its ledger
}

Options is cli.Cli { policy as "POLICY", records as "RECORDS" }

// The ways that a run can fail. Each one holds the message for the user.
type Failure = invalid(Text) | read_failed(Text) | write_failed(Text)

// Unknown fields are refused, since a misspelled one would silently change the premium.
fn load<T: Json + Owned>(file: cli.File) -> T {
  contents = io.read(file.path()) catch e { fail Failure.read_failed("{e}") }
  json.decode_strict<T>(contents) catch e { fail Failure.invalid("{file.text()}: {e}") }
}

fn run(options: Options) {
  policy = load<Policy>(options.policy)
  records = load<Records>(options.records)
  result = audit.run(policy, records) catch e { fail Failure.invalid("{e}") }
  output = if options.json {
    json.encode(result) + "\n"
  } else if options.ledger {
    report.statement(policy, result) + "\n" + report.ledger_table(result.ledger)
  } else {
    report.statement(policy, result)
  }

  io.with_stdout(printer => printer(output)) catch e {
    fail Failure.write_failed("the output is incomplete: {e.text()}")
  }
}

// Prints the message on standard error, with any control characters escaped, and returns the code.
fn report_error(exit_code: u8, message: Str) -> u8 {
  io.report(exit_code, "premium-audit: {system.unquoted_line(message)}")
}

fn main() -> u8 {
  options = cli.read<Options>("premium-audit") catch e { return cli.report(e) }
  run(options) catch failure {
    return match failure {
      :invalid(message) => report_error(1, message)
      :read_failed(message) => report_error(2, message)
      :write_failed(message) => report_error(3, message)
    }
  }

  0
}
