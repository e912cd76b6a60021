import server/scenarios { CommandResult, run_command }
import ./audit { Audit }
import ./command { expect_refusal, report_on }
import ./examples
import ./sample_audits { base_audit }

test "the example's report is printed" with scenarios {
  expect report_on(:case_json(examples.case_json)) == examples.case_report
}

test "a missing file or argument exits with 2" with scenarios {
  scenarios.run(main, autostart: false, () => {
    expect run_command("x")
      == CommandResult { exit_code: 2, stderr: "royalty: \"x\": no such file or folder\n" }
    expect run_command("").exit_code == 2
  })
}

test "the example audit's report is printed" with scenarios {
  expect report_on(:audit_json(examples.audit_json)) == examples.audit_report
}

test "an audit isn't taken for a case, nor a case for an audit" with scenarios {
  outcome = command.run(each(:case_json(examples.audit_json), :audit_json(examples.case_json)))
  expect outcome.exit_code == 1 and outcome.stdout == ""
}

test "an audit with a mistake exits with 1, and has no report" with scenarios {
  expect_refusal(
    :audit(Audit { ..base_audit(), benchmarks: Map() }),
    "in the statement for 2025-07 to 2025-09, sale S-1 is to a related company, "
      + `and "ore" has no benchmark for 2025-07`,
  )
}
