// The command, which reads a case or an audit from a JSON file and prints its report.
import cli
import io
import system
import ./audit
import ./reading
import ./recalculation
import ./report

// Recalculates a mining royalty, and explains each difference from the company's figure.
data Options {
  audit: Bool,     // the file is an audit of several statements, with payments and interest
  case: cli.File,  // a JSON file of the agreement, benchmarks, sales and costs
}

Options is cli.Cli { case as "CASE" }

fn main() -> u8 {
  options = cli.read<Options>("royalty") catch e { return cli.report(e) }
  source = io.read(options.case.path()) catch e { return stop(2, "{e}") }
  if options.audit { return run_audit(source) }

  case = reading.read_case(source) catch e { return stop(1, "{e}") }
  result = recalculation.recalculate(case) catch e { return stop(1, "{e}") }

  io.write_stdout(report.write(case, result)) catch e { return report_lost(e) }

  0
}

fn run_audit(source: [u8]) -> u8 {
  given = reading.read_audit(source) catch e { return stop(1, "{e}") }
  findings = audit.examine(given) catch e { return stop(1, "{e}") }

  io.write_stdout(report.write_audit(given, findings)) catch e { return report_lost(e) }

  0
}

fn report_lost(error: io.Error) -> u8 { stop(3, "the report is incomplete: {error}") }

fn stop(exit_code: u8, message: Str) -> u8 {
  io.report(exit_code, "royalty: {system.unquoted_line(message)}")
}
