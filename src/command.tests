// Runs the real main on a simulated machine, for any test that says `with scenarios`.
import json
import server/scenarios { CommandResult, run_command }
import ./audit { Audit }
import ./cases { Case }
import ./main
import ./printed

// What's in the file that the command is given. An audit is run with --audit.
pub type Input = case(Case) | audit(Audit) | case_json(Text) | audit_json(Text)

pub fn run(input: Input) -> CommandResult {
  source: Text = match input {
    :case(case) => json.encode(case)
    :audit(given) => json.encode(given)
    :case_json(text) | :audit_json(text) => text
  }

  arguments = if input is :audit(_) | :audit_json(_) { "--audit input.json" } else { "input.json" }
  var outcome = CommandResult {}
  scenarios.run(main.main, autostart: false, files: [("input.json", source)], () => {
    outcome = run_command(arguments)
  })

  outcome
}

pub fn report_on(input: Input) -> Text {
  outcome = run(input)
  expect (outcome.exit_code, outcome.stderr) == (0, "")
  outcome.stdout
}

pub fn expect_refusal(input: Input, message: Str) {
  expect run(input) == CommandResult { exit_code: 1, stderr: "royalty: {message}\n" }
}

// The lines are those of the bridge, from the company's figure to what's owed.
pub fn expect_bridge(input: Input, lines: [Text], warnings: [Text] = []) {
  report = report_on(input)
  expect printed.lines_under(report, "Bridge").map(line => Text(line.trim())) == lines
  expect printed.warnings(report) == warnings
}

// The rows are some of the report's, without their padding.
pub fn expect_rows(input: Input, rows: [Text], warnings: [Text] = []) {
  report = report_on(input)
  lines = report.lines().map(printed.unpadded)
  for row in rows { expect lines.has(row) }
  expect printed.warnings(report) == warnings
}
