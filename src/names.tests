import ./agreement
import ./cases { Case }
import ./problem { AuditProblem, Problem }
import ./recalculation { recalculate }
import ./sales { Sale }
import ./samples
import ./stories { Kind, Story }

fn chars_with(property: Str) -> List<Char> {
  bounds = unicode.property_ranges(property) else panic("Unicode has that property")
  var chars = List<Char>()
  for range in bounds.chunks(2) {
    for code in range[0]..=range[1] { chars.push(Char.of(u32(code)) else never) }
  }

  chars
}

test "every space and invisible character is ignored, wherever it is" {
  for c in chars_with(each("White_Space", "Default_Ignorable_Code_Point", "Cc", "Cf", "Co")) {
    expect key("{c}ra{c}il{c}") == key("rail")
  }
}

test "a message shows each invisible character and unusual space by its code" {
  for c in chars_with(each("White_Space", "Default_Ignorable_Code_Point", "Cc", "Cf", "Co")) {
    if c != ' ' {
      expect quoted("{c}").starts_with("\"<U+") and quoted("{c}").bytes.is_ascii()
    }
  }

  expect quoted(" Uluṟu\t1\u{2800}\u{e0001} ") == `" Uluṟu<U+0009>1<U+2800><U+E0001> "`
}

test "each refusal shows the odd characters in both names" {
  (a, b) = ("x\u{a0}", "x\u{200b}")
  problem = each(
    Problem.areas_look_alike(a, b),
    Problem.sales_look_alike(a, b),
    Problem.categories_look_alike(a, b),
    Problem.category_looks_named(a, b),
  )
  expect "{problem}".contains(`"x<U+00A0>"`) and "{problem}".contains(`"x<U+200B>"`)
}

test "no refusal has an odd character that isn't shown by its code" (
  in_case: Problem,
  in_audit: AuditProblem,
) {
  for message in ["{in_case}", "{in_audit}"] { expect quoted(message) == "\"{message}\"" }
}

test "capitals are ignored in any alphabet" {
  (a, b) = each(
    ("Uluṟu", "ULUṞU"),
    ("Straße", "STRASSE"),
    ("οδός", "ΟΔΌΣ"),
    ("руда", "Руда"),
    ("kırma", "KIRMA"),
    ("ipek", "İPEK"),
  )
  expect key(a) == key(b)
}

test "every letter looks like its capital and its small form" {
  for c in chars_with("Cased") {
    for other in [unicode.upper("{c}"), unicode.lower("{c}"), unicode.lower_simple("{c}")] {
      expect key(other) == key("{c}")
    }
  }
}

test "a different letter, accent or digit, or a missing dash, makes a different name" {
  (a, b) = each(
    ("rail", "rails"),
    ("rail", "rial"),
    ("rail", "r\u{430}il"),
    ("S-1", "S1"),
    ("S1", "S\u{2013}1"),
    ("S-1", "S-01"),
    ("Uluru", "Ulur\u{331}u"),
    ("Ulu\u{1e5f}u", "Ulur\u{331}u"),
  )
  expect key(a) != key(b)
}

// This doesn't go by `key`, so that a character which it overlooked would show up.
table Stray       | char: Char {
  space           | ' '
  tab             | '\t'
  line_break      | '\n'
  null            | '\u{0}'
  no_break_space  | '\u{a0}'
  soft_hyphen     | '\u{ad}'
  thin_space      | '\u{2009}'
  zero_width      | '\u{200b}'
  direction_mark  | '\u{200e}'
  braille_blank   | '\u{2800}'
  wide_space      | '\u{3000}'
  hangul_filler   | '\u{3164}'
  symbol_space    | '\u{f020}'
  emoji_selector  | '\u{fe0f}'
  byte_order_mark | '\u{feff}'
  lost_picture    | '\u{fffc}'
}

// Each position wraps around to fit the name.
type Slip = flip_capital(u8) | insert(u8, Stray)

fn with_slips(name: Str, slips: [Slip]) -> Text {
  var chars = name.char_list()
  for slip in slips {
    match slip {
      :flip_capital(at) => {
        edit c = chars[at % chars.size]
        c = if c is 'a'..='z' { c.upper_ascii() } else { c.lower_ascii() }
      }
      :insert(at, stray) => chars.insert(at % (chars.size + 1), stray.char)
    }
  }

  chars.map(c => "{c}").join("")
}

// This is none if the case is refused.
fn owed(case: Case) -> Int? {
  result = recalculate(case) catch Problem(_) { return none }
  result.owed.units
}

test "a slip in a category is refused just when the agreement names it" (
  story: Story,
  kind: Kind,
  slips: [Slip],
) {
  var case = story.to_case()
  case.costs.push(samples.cost(kind.name, 100))
  before = owed(case)
  pasted = with_slips(kind.name, slips)
  case.costs[case.costs.size - 1].category = pasted
  expect owed(case) == if kind is :fines or pasted == kind.name { before } else { none }
}

test "a slip can't name a category twice" (story: Story, slips: [Slip]) {
  var case = story.to_case()
  name = each(case.agreement.deductions.keys())
  pasted = with_slips(name, slips)
  case.agreement.deductions[pasted] = agreement.Cap {}
  expect (owed(case) is none) == (pasted != name)
}

test "a slip can't get a sale counted twice" (story: Story, slips: [Slip]) {
  case = story.to_case()
  for sale in case.sales {
    again = Sale { ..sale, id: with_slips(sale.id, slips) }
    expect owed(Case { ..case, sales: case.sales + [again] }) is none
  }
}

test "a slip can't list our land as someone else's" (story: Story, slips: [Slip]) {
  var case = story.to_case()
  case.other_land.push(with_slips(each(case.agreement.land), slips))
  expect owed(case) is none
}

test "products or areas in one list may look alike, and a slip may be made every time" (
  story: Story,
  slips: [Slip],
) {
  var case = story.to_case()
  before = owed(case)
  case.agreement.land.push(with_slips("east", slips))
  case.other_land.push(with_slips("far", slips))
  case.agreement.rates[with_slips("ore", slips)] = case.agreement.rates.get("ore") else never
  case.agreement.deductions =
    Map.of_pairs(case.agreement.deductions.map((name, cap) => (with_slips(name, slips), cap)))
  for edit cost in case.costs { cost.category = with_slips(cost.category, slips) }
  for edit sale in case.sales { sale.id = with_slips(sale.id, slips) }
  expect before is not none and owed(case) == before
}

type Mark = dash | apostrophe | quotation_mark

// The plain one comes first.
fn Mark.styles(self) -> List<Char> {
  match self {
    :dash => chars_with("Dash_Punctuation") + ['\u{2212}']
    :apostrophe => ['\'', '\u{2018}', '\u{2019}', '\u{2bc}']
    :quotation_mark => ['"', '\u{201c}', '\u{201d}']
  }
}

test "each style of a mark looks like the plain one, and not like another mark or none" {
  mark = each(Mark.all)
  for style in mark.styles() {
    expect key("a{style}b") != key("ab")
    for other in Mark.all {
      expect (key("a{style}b") == key("a{other.styles()[0]}b")) == (other == mark)
    }
  }
}

test "a message shows each style of a mark by its code, apart from the plain one" {
  for at, style in each(Mark.all).styles() {
    expect quoted("{style}").starts_with("\"<U+") == (at > 0)
  }
}

// Each mark is written in two styles, whose positions wrap around.
test "no style of a mark gets a cost disallowed, a sale counted twice or our land lost" (
  story: Story,
  marks: [(Mark, u8, u8)],
  slips: [Slip],
) {
  var typed = "a", restyled = "a"
  for (mark, this, that) in marks {
    styles = mark.styles()
    typed.add("{styles[this % styles.size]}n")
    restyled.add("{styles[that % styles.size]}n")
  }

  var case = story.to_case()
  sale = Sale { ..samples.sale(10, price: 100), id: typed }
  case.sales.push(sale)
  case.agreement.land.push(typed)
  case.agreement.deductions[typed] = agreement.Cap {}
  expect owed(case) is not none

  pasted = with_slips(restyled, slips)
  expect (owed(Case { ..case, costs: [samples.cost(pasted, 100)] }) is none) == (pasted != typed)
  expect owed(Case { ..case, sales: case.sales + [Sale { ..sale, id: pasted }] }) is none
  expect owed(Case { ..case, other_land: case.other_land + [pasted] }) is none

  case.agreement.deductions[pasted] = agreement.Cap {}
  expect (owed(case) is none) == (pasted != typed)
}
