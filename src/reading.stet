// Reads a case or an audit, and words a mistake in it for the person who wrote the file.
import json
import ./audit { Audit }
import ./cases { Case }
import ./names { quoted, with_codes }

pub data Unreadable { message: Text }

pub Unreadable is Shown {
  fn text(self) -> Text { @message }
}

// A misspelled name is refused, since skipping one could drop a cap.
pub fn read_case(source: [u8]) -> Case {
  json.decode_strict<Case>(source) catch e { fail Unreadable { message: explain(source, e) } }
}

pub fn read_audit(source: [u8]) -> Audit {
  json.decode_strict<Audit>(source) catch e {
    fail Unreadable { message: with_codes(place(source, e.path) else "") + explain(source, e) }
  }
}

// JSON's own message is meant for a log, so it hides the names that only the file has. This puts
// them back.
fn explain(source: [u8], error: json.Error) -> Text {
  members = members_around(source, error) else return with_codes(error.public_message())
  reason = reword(error.reason.unquoted(), members)
  path = named_path(error.logged_path(), members)
  if path.is_empty() { reason } else { "{quoted(path)}: {reason}" }
}

// The names that lead to the value at fault, from the outside in. The error's own path won't do,
// since it cuts a long name short, leaves escapes in, and can't tell a name's dots from its own.
// There are none if the fault is in the syntax or in an escape.
fn members_around(source: [u8], error: json.Error) -> List<Text>? {
  if error.cause is :not_json { return none }

  // With the file cut off at that value, the way to it is always through the last member or item.
  start = try source[..try error.offset].utf8()
  closed = try json.complete_partial(start + `""`)
  document = try parse(closed)
  var members = List<Text>(), node = document.root()
  loop {
    if node.as_object()?.last() is some(member) {
      members.push(member.name)
      node = member.value
    } else {
      node = node.as_list()?.last() else return members
    }
  }
}

// Turns a path such as "benchmarks.*.*, line 9" into "benchmarks.iron ore.2025-07, line 9".
fn named_path(path: Str, members: [Text]) -> Text {
  var steps = List<Text>()
  for at, step in path.split('.').list() {
    steps.push(if step.strip_prefix("*") is some(rest) { members[at] + rest } else { step })
  }

  steps.join(".")
}

// Only the reason for an unknown field changes. JSON gives it as "line 14: the name at column 16
// isn't allowed here. Did you mean max_amount?", and will suggest a field that's only a bit alike.
fn reword(reason: Str, members: [Text]) -> Text {
  if not reason.contains(" isn't allowed here") { return reason }

  typed = members.last() else panic("an unknown field is a member")
  is_word = not typed.is_empty() and typed.bytes.all(c => c.is_letter() or c == '_')
  refusal = "{reason.cut(':').0}: {if is_word { typed } else { quoted(typed) }} isn't allowed here"
  if reason.cut_last(' ').1?.strip_suffix("?") is some(field) and is_slip(typed, field) {
    return "{refusal}. Did you mean {field}?"
  }

  refusal
}

// Whether what was typed has the field's letters, in any order or with one left out. Adding or
// changing even one can give another meaning, as in scales for sales, or tax_amount for max_amount.
fn is_slip(typed: Str, field: Str) -> Bool {
  (given, wanted) = (letters(typed), letters(field))
  if given.sorted() == wanted.sorted() { return true }
  for at in 0..wanted.size {
    if given == wanted[..at] + wanted[at + 1..] { return true }
  }

  false
}

fn letters(name: Str) -> List<u8> {
  name.lower_ascii().bytes.filter(c => c is not '_' | '-' | ' ')
}

fn parse(source: [u8]) -> json.Doc? {
  json.parse_with(source, json.Options { allow_duplicates: true }) catch _ { return none }
}

// The period or date that goes with a path, since statements[17] is hard to find among years of
// statements. It's as the file has it, and is none if the file has none.
fn place(source: [u8], path: Str) -> Text? {
  document = try parse(source)
  if path == "as_at" {
    return "in the demand as at {try document.at("as_at").as_text()}, "
  }

  (list, rest) = path.cut('[')
  (index, field) = (try rest).cut(']')
  item = document.at(list).item(try index.to_int())
  match list {
    "statements" => {
      period = "{try item.at("from").as_text()} to {try item.at("to").as_text()}"
      if field == ".due" and item.at("due").as_text() is some(due) {
        "in the statement for {period}, due on {due}, "
      } else {
        "in the statement for {period}, "
      }
    }
    "payments" => "in the payment on {try item.at("date").as_text()}, "
    "interest" => "in the interest rate from {try item.at("from").as_text()}, "
    else => none
  }
}
