import ./ship { Kilograms, Metres, Offset }

expect read_number<Kilograms>(" 1,200,000 ") == 1_200_000
expect read_number<Kilograms>("050") == 50
expect read_number<Offset>("−1,5") == -1.5
expect read_number<Offset>(".5") == 0.5
expect read_number<Offset>("15.01") fails Misread { why: "Enter -15 to 15 metres." }
expect read_number<Offset>("1.234") fails Misread { why: "Enter a number with up to 2 decimals." }

test "a comma that can't be marking thousands isn't dropped" {
  expect read_number<Kilograms>("1500,250") fails Misread { why: "Enter a whole number." }
  expect read_number<Offset>(each("+0,010", "-,010", "1,2.5")) fails Misread { .. }
}

test "a weight has to be whole kilograms" {
  typed = each("12.5", "12,5", "0,500", "", "lots", "1,2,3")
  expect read_number<Kilograms>(typed) fails Misread { why: "Enter a whole number." }
}

// Every text of up to `size` of these keys.
fn texts_of(keys: [Str], size: Int) -> List<Text> {
  if size == 0 { return [""] }
  [Text("")] + texts_of(keys, size - 1).flat_map(rest => keys.map(key => "{key}{rest}"))
}

fn figure_in(typed: Str) -> Metres? {
  some(read_number<Metres>(typed)) catch _ { none }
}

test "a comma is a decimal point, unless it's just where the page itself would put one" {
  sign = each("", "+", "-")
  for digits in texts_of(["0", "1", ",", "."], 8) {
    figure = figure_in("{sign}{digits}") else continue
    is_grouped = figure.units % 100 == 0 and digits == (figure.units.abs() / 100).with_commas()
    expect is_grouped or figure_in("{sign}{digits.replace(",", ".")}") == figure
  }
}

test "a weight reads back as the page writes it" (kg: Kilograms) {
  expect read_number<Kilograms>(kg.with_commas()) == kg
}
