import server/scenarios
import ./command { expect_refusal, report_on }
import ./examples
import ./sample_audits { base_audit }

test "the price that the company used can be entered" with scenarios {
  case = examples.case_json.replace(`40000, "percent"`, `40000, "price": 108, "percent"`)
  expect report_on(:case_json(case)).contains("Sale S-2: the price should be 125, not 108\n")
}

test "nothing is recouped if recoup_months is left out" with scenarios {
  written = report_on(:audit_json(examples.audit_json.replace(`"recoup_months": 6,`, "")))
  expect written.contains("Total royalty owed   10,000.00\n")
  expect not written.contains("earlier top-ups")
}

fn without_benchmarks(source: Str) -> Text {
  source.lines().filter(line => not line.contains(`"benchmarks"`)).join("\n")
}

test "a file may leave out the benchmarks" {
  expect read_case(without_benchmarks(examples.case_json)).benchmarks.is_empty()
  expect read_audit(without_benchmarks(examples.audit_json)).benchmarks.is_empty()
}

// Each of these is one edit to the example case.
table CaseMistake | right: Str            | wrong: Str       | message: Str {
  misspelled_cap  | "max_amount"          | "max_amuont"     | `"agreement.deductions.port": line 15: max_amuont isn't allowed here. Did you mean max_amount?`
  no_relation     | `"is_related": true,` | ""               | `"sales[1].is_related": is needed`
  two_benchmarks  | `"2026-08": 125`      | `"2026-07": 125` | `"benchmarks.iron ore.2026-07, line 21": appears twice`
  no_benchmark    | `"2026-08": 125`      | `"2026-06": 125` | `sale S-2 is to a related company, and "iron ore" has no benchmark for 2026-08`
  negative_cost   | "800000"              | "-8"             | `"costs[0].claimed": must be at least 0`
  part_of_a_cent  | "800000"              | "8.001"          | `"costs[0].claimed": must have at most 2 digits after the point`
  rate_over_100   | `"percent": 3`        | `"percent": 101` | `"agreement.rates.iron ore[2].percent, line 10": must be 0 to 100`
  no_rates        | `"iron ore": [`       | `"gold": [`      | `sale S-1 comes from the land, and the agreement has no rates for "iron ore"`
  unknown_area    | `["ML 207"]`          | `["ML 208"]`     | `sale S-3 comes from "ML 207", which is in neither agreement.land nor other_land`
  area_twice      | `["ML 207"]`          | `["ML 101"]`     | `"ML 101" is in both agreement.land and other_land`
  sale_twice      | "S-3"                 | "S-1"            | "sale S-1 is listed twice"
  broken_escape   | "marketing"           | `\ud800`         | `"costs[2].category": has half of a surrogate pair`
  stray_comma     | "125}"                | "125,}"          | "must be JSON, but has a syntax error at line 21, column 62"
  too_large       | `"price": 110`        | `"price": 9e14`  | "the figures are too large to add up"
}

test "a mistake in the case is named, and no figure is printed" with scenarios {
  mistake = each(CaseMistake.all)
  source = examples.case_json.replace(mistake.right, mistake.wrong)
  expect_refusal(:case_json(source), mistake.message)
}

// Each of these is one edit to the example audit.
table AuditMistake | right: Str                | wrong: Str                     | message: Str {
  no_such_day      | "2026-01-11"              | "2026-02-30"                   | `in the payment on 2026-02-30, "payments[3].date": must be a date, such as 2026-01-02`
  refund           | "1040"                    | "-1040"                        | `in the payment on 2026-01-11, "payments[3].amount": must be at least 0`
  no_such_due_date | `"due": "2025-07-30"`     | `"due": "2025-06-31"`          | `in the statement for 2025-04 to 2025-06, due on 2025-06-31, "statements[1].due": must be a date, such as 2026-01-02`
  no_such_demand   | "2026-10-30"              | "2026-11-31"                   | `in the demand as at 2026-11-31, "as_at": must be a date, such as 2026-01-02`
  no_such_month    | `"2025-06"`               | `"2025-13"`                    | `in the statement for 2025-04 to 2025-13, "statements[1].to": must be a year and month, such as 2026-01`
  no_last_month    | `"to": "2025-06",`        | ""                             | `"statements[1].to": is needed`
  negative_price   | `"price": 60`             | `"price": -60`                 | `in the statement for 2025-07 to 2025-09, "statements[2].sales[0].price": must be at least 0`
  two_prices       | `"price": 60`             | `"price": 60, "price": 6`      | `in the statement for 2025-07 to 2025-09, "statements[2].sales[0].price": appears twice`
  misspelled       | `"company_recouped": 500` | `"company_recoupd": 500`       | `in the statement for 2025-07 to 2025-09, "statements[2]": line 33: company_recoupd isn't allowed here. Did you mean company_recouped?`
  negative_rate    | `"percent": 12`           | `"percent": -12`               | `in the interest rate from 2026-07-01, "interest[1].percent": must be at least 0`
  negative_months  | `"recoup_months": 6`      | `"recoup_months": -6`          | `"recoup_months": must be at least 0`
  part_of_a_month  | `"recoup_months": 6`      | `"recoup_months": 6.5`         | `"recoup_months": must be a whole number`
  two_benchmarks   | `"2025-07": 100`          | `"2025-07": 100, "2025-07": 9` | `"benchmarks.iron ore.2025-07, line 9": appears twice`
  fine_benchmark   | `"2025-07": 100`          | `"2025-07": 1.23456`           | `"benchmarks.iron ore.2025-07, line 9": must have at most 4 digits after the point`
  scale_from_1     | `"from_price": 0`         | `"from_price": 1`              | `"agreement.rates.iron ore, line 5": must start from a price of 0`
  unknown_field    | `"to": "2025-06"`         | `"to": "2025-06", "titel": ""` | `in the statement for 2025-04 to 2025-06, "statements[1]": line 22: titel isn't allowed here`
}

test "a mistake in reading an audit is named by its period or date, if it has one" with scenarios {
  mistake = each(AuditMistake.all)
  source = examples.audit_json.replace(mistake.right, mistake.wrong)
  expect_refusal(:audit_json(source), mistake.message)
}

test "a mistake in reading an audit's agreement has no period" with scenarios {
  source =
    examples.audit_json.replace(`"deductions": {}`, `"deductions": {"rail": {"max_amount": -1}}`)
  expect_refusal(
    :audit_json(source),
    `"agreement.deductions.rail.max_amount, line 6": must be at least 0`,
  )

  // A file that's all on one line gets no line number.
  expect_refusal(
    :audit_json(source.replace("\n", "")),
    `"agreement.deductions.rail.max_amount": must be at least 0`,
  )
}

test "an audit with no statements is refused" with scenarios {
  source = json.encode(base_audit())
  statements = json.parse(source).at("statements").json()
  expect_refusal(:audit_json(source.replace(statements, "[]")), `"statements": can't be empty`)
}

fn refused_at<T: json.Json + Owned>(source: Str) -> Text? {
  _ = json.decode<T>(source) catch e { return e.path }
  none
}

// A default for any of these would turn an omission into a wrong figure.
test "a field that the figure depends on can't be left out" {
  (field, path) = each(
    (`"company_royalty"`, "company_royalty"),
    (`"land"`, "agreement.land"),
    (`"deductions"`, "agreement.deductions"),
    (`"minimum_payment"`, "agreement.minimum_payment"),
    (`"from_price": 0`, "agreement.rates.iron ore[0].from_price"),
    (`"percent": 3`, "agreement.rates.iron ore[2].percent"),
    (`"sales"`, "sales"),
    (`"month"`, "sales[0].month"),
    (`"price"`, "sales[0].price"),
    (`"quantity": 45000`, "sales[2].sources[1].quantity"),
    (`"quantity": 20000`, "sales[2].reported.quantity"),
    ("\"percent\": 2.5}\n", "sales[0].reported.percent"),
    (`"costs"`, "costs"),
    (`"claimed"`, "costs[0].claimed"),
  )

  // Unlike the command's reader, this one skips the renamed field.
  without = examples.case_json.replace(field, `"_` + field[1..])
  expect refused_at<Case>(without) == path
}

test "a field that the demand depends on can't be left out" {
  (field, path) = each(
    (`"statements"`, "statements"),
    (`"from": "2025-04"`, "statements[1].from"),
    (`"to"`, "statements[0].to"),
    (`"due"`, "statements[0].due"),
    (`"company_royalty"`, "statements[0].company_royalty"),
    (`"sales"`, "statements[0].sales"),
    (`"costs"`, "statements[0].costs"),
    (`"payments"`, "payments"),
    (`"amount"`, "payments[0].amount"),
    (`"percent": 12`, "interest[1].percent"),
    (`"as_at"`, "as_at"),
  )

  expect refused_at<Audit>(examples.audit_json.replace(field, `"_` + field[1..])) == path
}

test "a cap under an unknown name is named, and isn't taken for an amount" with scenarios {
  expect_refusal(
    :case_json(examples.case_json.replace(`"max_percent_of_value": 5`, `"max_percent": 5`)),
    `"agreement.deductions.rail": line 14: max_percent isn't allowed here`,
  )
}

// No object takes this member, whether its names are fields, products, months or categories.
test "a wrong member of any object is refused by its whole name and its line" with scenarios {
  is_audit = each(false, true)
  source = if is_audit { examples.audit_json } else { examples.case_json }
  long = "a long name ".repeat(20)
  names: List<(Text, Text)> = [
    ("note", "note"),
    ("max_percent", "max_percent"),
    ("no. 2 [wet], line 1", "no. 2 [wet], line 1"),
    ("iron\u{a0}ore\u{2011}1", "iron<U+00A0>ore<U+2011>1"),
    (`Ulu\u1e5fu\u00a0\t\"A\"`, `Uluṟu<U+00A0><U+0009>"A"`),
    (long, long),
  ]
  (written, shown) = each(names)
  at = each(List.filled_by(source.size, i => i + 1).filter(i => source[i - 1] == '{'))
  comma = if source[at] == '}' { "" } else { "," }
  edited = "{source[..at]}\"{written}\": true{comma}{source[at..]}"
  outcome = command.run(if is_audit { :audit_json(edited) } else { :case_json(edited) })
  expect outcome.exit_code == 1 and outcome.stdout == ""
  expect outcome.stderr.contains(shown)
  expect outcome.stderr.contains("line {source[..at].lines().size}")
  expect not outcome.stderr.contains("*") and not outcome.stderr.contains("Did you mean")
}

test "a field is suggested for a slip in typing it, and not for another word" with scenarios {
  (field, typed, is_slip) = each(
    ("title", "titel", true),
    ("claimed", "clamed", true),
    ("max_amount", "maxAmount", true),
    ("max_amount", "max-amount", true),
    ("max_amount", "min_amount", false),
    ("max_amount", "tax_amount", false),
    ("max_amount", "max_amount%", false),
    ("max_percent_of_value", "max_percent_of_cost", false),
    ("minimum_payment", "maximum_payment", false),
    ("is_related", "is_unrelated", false),
    ("from_price", "to_price", false),
    ("sales", "scales", false),
  )

  source = examples.case_json.replace("\"{field}\"", "\"{typed}\"")
  message = command.run(:case_json(source)).stderr
  ending: Text = if is_slip { "Did you mean {field}?\n" } else { "isn't allowed here\n" }
  expect message.contains(typed) and message.ends_with(ending)
}
