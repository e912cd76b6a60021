// What the command does with a sale's discount.
import server/scenarios
import ./agreement { Cap }
import ./amounts { Amount, Price }
import ./cases { Case }
import ./command { Input, expect_bridge, expect_refusal, expect_rows, report_on }
import ./examples
import ./sales { Reported, Sale }
import ./sample_audits { wet_audit }
import ./samples { cost, sale, wet_case }

// Other land also has a discounted sale, worth 94,000. The company claimed all of the mine's port
// cost.
fn wet_mine() -> Case {
  var case = wet_case(stated: 2880)
  case.sales.insert(0, Sale { ..sale(1000, price: 110, area: "X"), id: "S-2", discount: 16 })
  case.agreement.deductions["port"] = Cap {}
  case.costs = [cost("port", 10_000, whole_mine_cost: 10_000)]
  case
}

test "a discount lowers a sale's price, and can lower its rate" with scenarios {
  (discount, row) = each(
    (Price(4), "S-1 ore 1,000 106 106,000.00 3% 3,180.00"),
    (10, "S-1 ore 1,000 100 100,000.00 3% 3,000.00"),
    (10.0001, "S-1 ore 1,000 99.9999 99,999.90 2% 2,000.00"),
    (110, "S-1 ore 1,000 0 0.00 2% 0.00"),
  )

  expect_rows(:case(wet_case(discount)), [row])
}

test "a company that took the discount off has no differences" with scenarios {
  var given_away = wet_case(discount: 110, stated: 0)
  given_away.sales[0].reported = Reported { quantity: 1000, percent: 2 }
  (case, figure) = each(
    (wet_case(), "3,180.00"),
    (wet_case(discount: 10, stated: 3000), "3,000.00"),
    (given_away, "0.00"),
  )

  expect_bridge(:case(case), ["{figure}  Company's figure", "{figure}  Amount owed"])
}

test "a company that kept the rate from before the discount is corrected" with scenarios {
  expect_bridge(:case(wet_case(discount: 10.0001, stated: 3000)), [
    "3,000.00  Company's figure",
    "-1,000.00  Sale S-1: the agreement's rate is 2%, not 3%",
    "2,000.00  Amount owed",
  ])
}

test "a company that took the discount twice, or forgot it, is corrected" with scenarios {
  (used, stated, figure, gap) =
    each((102, Amount(3060), "3,060.00", "+120.00"), (110, 3300, "3,300.00", "-120.00"))

  var case = wet_case(discount: 4, stated)
  case.sales[0].reported = Reported { quantity: 1000, percent: 3, price: Price(used) }
  expect_bridge(:case(case), [
    "{figure}  Company's figure",
    "{gap}  Sale S-1: the price should be 106, not {used}",
    "3,180.00  Amount owed",
  ])
}

test "a discount counts in the value of the whole mine's sales" with scenarios {
  expect_rows(:case(wet_mine()), ["Value of the whole mine's sales 200,000.00"])
  expect_bridge(:case(wet_mine()), [
    "2,880.00  Company's figure",
    "+141.00  Cost port: 4,700.00 belongs to other land",
    "3,021.00  Amount owed",
  ])
}

test "only the land's sale has a line for its discount, in a case or an audit" with scenarios {
  input: Input = each(:case(wet_case()), :case(wet_mine()), :audit(wet_audit()))
  expect report_on(input).lines().filter(line => line.contains("discount"))
    == ["Sale S-1: invoiced at 110, less a discount of 4"]
}

test "discounts of 0 leave a report as it was" with scenarios {
  (plain, discounted) = (`"sources"`, `"discount": 0, "sources"`)
  expect report_on(:case_json(examples.case_json.replace(plain, discounted)))
    == examples.case_report
  expect report_on(:audit_json(examples.audit_json.replace(plain, discounted)))
    == examples.audit_report
}

test "a discount that's above the price, negative or too fine is refused" with scenarios {
  (discount, message) = each(
    ("110.0001", "sale S-1 has a discount of 110.0001, which is above its price of 110"),
    ("-1", `"sales[0].discount": must be at least 0`),
    ("4.00001", `"sales[0].discount": must have at most 4 digits after the point`),
  )

  source = examples.case_json.replace(`"price": 110`, `"price": 110, "discount": ` + discount)
  expect_refusal(:case_json(source), message)
}

test "a sale in an audit may have a discount, up to its price" with scenarios {
  var given = wet_audit()
  expect_rows(:audit(given), [
    "Total royalty owed 3,180.00",
    "Total interest 318.00",
    "Balance 3,498.00",
  ])

  given.statements[0].sales[0].discount = 111
  expect_refusal(
    :audit(given),
    "in the statement for 2026-07 to 2026-09, "
      + "sale S-1 has a discount of 111, which is above its price of 110",
  )
}
