// The command, which reads a case or an audit from a JSON file and prints its report.
import cli
import io
import json
import system
import ./audit
import ./audit_file
import ./report
import ./royalty { Case }

// Recalculates a mining royalty, and explains each difference from the company's figure.
data Options {
  audit: Bool,     // the file is an audit of several statements, with payments and interest
  case: cli.File,  // a JSON file of the agreement, benchmarks, sales and costs
}

Options is cli.Cli { case as "CASE" }

fn main() -> u8 {
  options = cli.read<Options>("royalty") catch e { return cli.report(e) }
  source = io.read(options.case.path()) catch e { return stop(2, "{e}") }
  text = (if options.audit { report_on_audit(source) } else { report_on_case(source) }) catch e {
    return stop(1, "{e}")
  }

  io.write_stdout(text) catch e { return stop(3, "the report is incomplete: {e}") }

  0
}

// A misspelled name is refused, since skipping one could drop a cap.
fn report_on_case(source: [u8]) -> Text {
  case = json.decode_strict<Case>(source)
  report.write(case, royalty.recalculate(case))
}

fn report_on_audit(source: [u8]) -> Text {
  given = audit_file.read(source)
  report.write_audit(given, audit.examine(given))
}

fn stop(exit_code: u8, message: Str) -> u8 {
  io.report(exit_code, "royalty: {system.unquoted_line(message)}")
}
