test "orders are read as a number or a range" {
  (text, meaning) = each(
    ("6", "6"),
    (" 4 - 12 ", "4-12"),
    ("4-", "4 or more"),
    ("-12", "1-12"),
    ("500", "500"),
    ("", "any"),
  )

  expect Orders.read(text)?.describe() == meaning
}

test "orders that aren't a number or a rising range are refused" {
  expect Orders.read(each("six", "12-4", "1-2-3", "--3", "4 6", "99999999999999999999")) is none
}

fn a4() -> Catalog { Catalog(notation.read_all("(1 2 3), (2 3 4)")) }

test "permutations are kept as they were typed, and written in the order given" {
  typed = " (4 3)(2 1),(1 2)(2 3), (), (2 3 1)"
  contents = Contents.read(typed, a4())
  expect contents.typed == typed and contents.written == "(1 2)(3 4), (1 2 3), e, (1 2 3)"
  expect a4().names_of(contents.elements) == ["(1 2)(3 4)", "(1 2 3)", "e"]
}

test "a blank asks for no permutations" {
  expect Contents.read(each("", " \t"), a4()) == Contents {}
}

test "the first permutation that isn't in the group is refused" {
  expect Contents.read("(1 2 3), (2 1), (1 5)", a4()) fails :not_in_group("(1 2)")
}

test "text that can't be read is refused for that, whatever comes before the mistake" {
  expect Contents.read("(1 2), (1 2 1)", a4()) fails :unreadable(:repeated_point(1, "1 2 1"))
}

test "a subgroup has to contain all of the permutations" {
  (typed, positions): (Str, List<Size>) =
    each(("(1 2 3)", [0, 2]), ("(1 2)(3 4), (1 3)(2 4)", [0, 1]), ("(1 2 3), (1 2)(3 4)", [0]))
  expect Filter { contents: Contents.read(typed, a4()) }.matching(a4()) == positions
}
