// Imports the library by its name, and so sees only what another project would.
import json
import royalty { Case, Cost, Problem, Reason }

const example: [u8] = embed "../examples/red-range.json"
const example_report: [u8] = embed "../examples/red-range.txt"

test "a caller can read a case, and get the figure, the reasons and the report" {
  case = json.decode_strict<Case>(example)
  result = royalty.recalculate(case)
  expect result.owed == 336_319.44
  expect result.differences[0].reason == Reason.related_price("S-2", 90, 125)
  expect royalty.describe(result.differences[3].reason) == "Cost rail: 125,000.00 is over its cap"
  expect royalty.write_report(case, result) == example_report.utf8_lossy()
}

test "a caller can change a case, and tell why one is refused" {
  case = json.decode_strict<Case>(example)
  rail = Cost { category: "rail", claimed: 135_000 }
  expect royalty.recalculate(Case { ..case, costs: [rail] }).owed == 358_875
  expect royalty.recalculate(Case { ..case, other_land: [] }) fails Problem.unknown_area(
    "S-3",
    "ML 207",
  )
}
