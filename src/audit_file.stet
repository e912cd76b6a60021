// Reads an audit. JSON's errors give a position such as statements[17], which is hard to find among
// years of statements, so the period or date is added.
import json
import ./audit { Audit }

pub data Unreadable { message: Text }

pub Unreadable is Shown {
  fn text(self) -> Text { @message }
}

pub fn read(source: [u8]) -> Audit {
  json.decode_strict<Audit>(source) catch e {
    fail Unreadable { message: (place(source, e.path) else "") + "{e}" }
  }
}

// The period or date that goes with a path, as the file has it. It's none if the file has none.
fn place(source: [u8], path: Str) -> Text? {
  document = json.parse_with(source, json.Options { allow_duplicates: true }) catch _ {
    return none
  }

  if path == "as_at" {
    return "in the demand as at {try document.at("as_at").as_text()}, "
  }

  (list, rest) = path.cut('[')
  (index, field) = (try rest).cut(']')
  item = document.at(list).item(try index.to_int())
  match list {
    "statements" => {
      period = "{try item.at("from").as_text()} to {try item.at("to").as_text()}"
      if field == ".due" and item.at("due").as_text() is some(due) {
        "in the statement for {period}, due on {due}, "
      } else {
        "in the statement for {period}, "
      }
    }
    "payments" => "in the payment on {try item.at("date").as_text()}, "
    "interest" => "in the interest rate from {try item.at("from").as_text()}, "
    else => none
  }
}
