// Tells when two names only look alike, as they often do if one was pasted from a PDF.
import unicode

// Whether the names are the same once capitals, white space and invisible characters are ignored.
pub spec fn look_alike(a: Str, b: Str) -> Bool { key(a) == key(b) }

pub spec fn are_distinct(names: [Text]) -> Bool {
  every i in 0..names.size {
    every j in 0..i { not look_alike(names[j], names[i]) }
  }
}

// Whether no name in one list looks like a name in the other.
pub spec fn are_apart(these: [Text], those: [Text]) -> Bool {
  every this in these {
    every that in those { not look_alike(this, that) }
  }
}

// `unicode.name_key` won't do, since it keeps inner spaces and invisible characters.
pub fn key(name: Str) -> Text {
  claim never panics
  claim terminates

  var visible = ""
  for c in name.chars {
    if not is_blank(c) { visible.push_char(c) }
  }

  unicode.fold_full(visible)
}

// The last two are symbols that are drawn as nothing: an empty Braille cell, and the mark that's
// left where a picture was.
fn is_blank(c: Char) -> Bool {
  c.is_space()
    or unicode.is_default_ignorable(c)
    or unicode.category(c) is :control | :format
    or c is '\u{2800}' | '\u{fffc}'
}
