test "orders are read as a number or a range" {
  (text, meaning) = each(
    ("6", "6"),
    (" 4 - 12 ", "4-12"),
    ("4-", "4 or more"),
    ("-12", "1-12"),
    ("500", "500"),
    ("", "any"),
  )

  expect Orders.read(text)?.describe() == meaning
}

test "other text is refused" {
  expect Orders.read(each("six", "12-4", "1-2-3", "--3", "4 6", "99999999999999999999")) is none
}
