import ./recalculation { recalculate }
import ./samples { case_of, sale }

test "an area or a sale that's listed twice is refused" {
  case = case_of([sale(10, price: 100)])
  expect recalculate(Case { ..case, other_land: ["west"] }) fails Problem.area_listed_twice("west")
  expect recalculate(Case {
    ..case,
    sales: case.sales + case.sales,
  }) fails Problem.sale_listed_twice("S1")
}

test "an exact repeat is called one, even after a name that only looks alike" {
  case = Case { ..case_of([sale(10, price: 100)]), other_land: ["East"] }
  expect recalculate(case) fails Problem.areas_look_alike("east", "East")
  expect recalculate(Case { ..case, other_land: ["East", "west"] }) fails Problem.area_listed_twice(
    "west"
  )

  alike = Sale { ..case.sales[0], id: "s1" }
  expect recalculate(Case {
    ..case,
    sales: case.sales + [alike, alike],
  }) fails Problem.sale_listed_twice("s1")
}
