import ./ship { Kilograms, Offset }

expect read_number<Kilograms>(" 1,200,000 ") == 1_200_000
expect read_number<Kilograms>("050") == 50
expect read_number<Offset>("−1,5") == -1.5
expect read_number<Offset>(".5") == 0.5
expect read_number<Offset>("15.01") fails Misread { why: "Enter -15 to 15 metres." }
expect read_number<Offset>("1.234") fails Misread { why: "Enter a number with up to 2 decimals." }

test "a comma that can't be marking thousands isn't dropped" {
  expect read_number<Kilograms>("1500,250") fails Misread { why: "Enter a whole number." }
  expect read_number<Offset>(each("+0,010", "-,010", "1,2.5")) fails Misread { .. }
}

test "a weight has to be whole kilograms" {
  typed = each("12.5", "12,5", "0,500", "", "lots", "1,2,3")
  expect read_number<Kilograms>(typed) fails Misread { why: "Enter a whole number." }
}
