// The command, which reads a case or an audit from a JSON file and prints its report.
import cli
import io
import system
import ./audit { Audit }
import ./cases { Case }
import ./reading
import ./recalculation
import ./report

// Recalculates a mining royalty, and explains each difference from the company's figure.
data Options {
  audit: Bool,     // the file is an audit of several statements, with payments and interest
  case: cli.File,  // a JSON file of the agreement, benchmarks, sales and costs
}

Options is cli.Cli { case as "CASE" }

type Input = case(Case) | audit(Audit)

fn main() -> u8 {
  options = cli.read<Options>("royalty") catch e { return cli.report(e) }
  source = io.read(options.case.path()) catch e { return stop(2, "{e}") }
  input = parse(source, options.audit) catch e { return stop(1, "{e}") }
  written = write_report(input) catch e { return stop(1, "{e}") }
  io.write_stdout(written) catch e { return stop(3, "the report is incomplete: {e}") }

  0
}

// It takes the file's bytes, so that they're freed before a large report is written.
fn parse(take source: List<u8>, is_audit: Bool) -> Input {
  if is_audit { :audit(reading.read_audit(source)) } else { :case(reading.read_case(source)) }
}

fn write_report(input: Input) -> Text {
  match input {
    :case(case) => report.write(case, recalculation.recalculate(case))
    :audit(given) => report.write_audit(given, audit.examine(given))
  }
}

fn stop(exit_code: u8, message: Str) -> u8 {
  io.report(exit_code, "royalty: {system.unquoted_line(message)}")
}
