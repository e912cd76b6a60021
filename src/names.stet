// Tells when two names only look alike, as they often do if one was pasted from a PDF.
import unicode

// Whether the names are the same once capitals, white space, invisible characters, and the styles
// of dashes, apostrophes and quotation marks are ignored.
pub spec fn look_alike(a: Str, b: Str) -> Bool { key(a) == key(b) }

pub spec fn only_look_alike(a: Str, b: Str) -> Bool { a != b and look_alike(a, b) }

pub spec fn are_distinct(names: [Text]) -> Bool {
  every i in 0..names.size {
    every j in 0..i { not look_alike(names[j], names[i]) }
  }
}

// Whether no name in one list looks like a name in the other.
pub spec fn are_apart(these: [Text], those: [Text]) -> Bool {
  every this in these {
    every that in those { not look_alike(this, that) }
  }
}

// Finds two names that look alike, and returns them in the list's order.
pub fn alike_within(names: [Text]) -> (Text, Text)? {
  claim (result is none) == are_distinct(names)
  claim if result is some((first, second)) { look_alike(first, second) }
  claim if result is some((first, second)) {
    any i in 0..names.size {
      any j in 0..i { names[j] == first and names[i] == second }
    }
  }

  var positions = Map<Text, Int>()
  for at, name in names {
    invariant every seen, i in positions { 0 <= i < at and key(names[i]) == seen }
    invariant every i in 0..at { positions.has(key(names[i])) }

    first = positions.get_or_insert(key(name), at)
    if first != at { return (names[first], name) }
  }

  none
}

// Finds a name from each list, such that the two look alike.
pub fn alike_between(these: [Text], those: [Text]) -> (Text, Text)? {
  claim (result is none) == are_apart(these, those)
  claim if result is some((this, that)) {
    these.has(this) and those.has(that) and look_alike(this, that)
  }

  var by_key = Map<Text, Text>()
  for at, this in these {
    invariant every seen, name in by_key { these.has(name) and key(name) == seen }
    invariant every i in 0..at { by_key.has(key(these[i])) }

    by_key[key(this)] = this
  }

  for that in those {
    if by_key.get(key(that)) is some(this) { return (this, that) }
  }

  none
}

pub fn quoted(name: Str) -> Text { "\"{with_codes(name)}\"" }

// Writes a code such as <U+00A0> for each invisible character, and for each space, dash, apostrophe
// or quotation mark that isn't the plain one.
pub fn with_codes(name: Str) -> Text {
  var shown = ""
  for c in name.chars {
    if (c != ' ' and is_blank(c)) or plain_style(c) != c {
      shown.add("<U+{Int(c).hex(4).upper_ascii()}>")
    } else {
      shown.push_char(c)
    }
  }

  shown
}

// `unicode.name_key` won't do, since it keeps inner spaces and invisible characters.
fn key(name: Str) -> Text {
  claim never panics
  claim terminates

  // Folding comes first, since it turns ŉ into an apostrophe and an n.
  var visible = ""
  for c in unicode.fold_full(name).chars {
    if not is_blank(c) { visible.push_char(plain_style(c)) }
  }

  // Folding leaves the Turkish ı apart from its capital, I, and İ apart from its small form, i.
  visible.replace("ı", "i").replace("i\u{307}", "i")
}

fn plain_style(c: Char) -> Char {
  match c {
    '\u{2018}' | '\u{2019}' | '\u{2bc}' => '\''
    '\u{201c}' | '\u{201d}' => '"'
    '\u{2212}' => '-'
    else => if unicode.category(c) is :dash_punctuation { '-' } else { c }
  }
}

// The last two are symbols that are drawn as nothing: an empty Braille cell, and the mark that's
// left where a picture was.
fn is_blank(c: Char) -> Bool {
  c.is_space()
    or unicode.is_default_ignorable(c)
    or unicode.category(c) is :control | :format | :private_use
    or c is '\u{2800}' | '\u{fffc}'
}
