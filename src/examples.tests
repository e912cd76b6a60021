// The files in examples/, which the tests share.
import json
import ./audit { Audit }
import ./cases { Case }

pub const case_json: Str = embed "../examples/red-range.json"
pub const case_report: Str = embed "../examples/red-range.txt"
pub const audit_json: Str = embed "../examples/audit.json"
pub const audit_report: Str = embed "../examples/audit.txt"

// 336,319.44 is owed.
pub fn example_case() -> Case { json.decode_strict<Case>(case_json) }

// The balance is 1,086.63.
pub fn example_audit() -> Audit { json.decode_strict<Audit>(audit_json) }
