// Reads a number as a person might type it.
import fields { Fields }

// Why an entry was turned down, in a sentence.
pub data Misread { why: Text }

data Entry<T> { number: T }

Entry<T: Fields> is Fields

// The number's type says what's allowed, and has the sentence for one that's out of range.
pub fn read_number<T: Fields + Owned + Copy>(typed: Str) -> T fails Misread {
  texts = Map.of([respell(typed)], text => (Text("number"), text))
  if fields.read<Entry<T>>(texts) is some(entry) { return entry.number }

  field = fields.inspect<Entry<T>>(texts).last() else panic("an entry has one field")
  fail Misread {
    why: match (field.problem, field.kind) {
      (some(:breaks(_)), _) => "{field.problem else :unreadable}"
      (_, :decimal(places)) =>
        "Enter a number with up to {places.with_noun("decimal", "decimals")}."
      else => "Enter a whole number."
    },
  }
}

// Commas that mark off thousands are dropped, and any other is taken for a decimal point.
fn respell(typed: Str) -> Text {
  text = typed.trim().replace("−", "-")
  is_grouped = text.replace(",", "").to_int() is some(whole)
    and whole.with_commas() == (text.strip_prefix("+") else text)
  text.replace(",", if is_grouped { "" } else { "." })
}
