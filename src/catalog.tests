fn s4() -> Catalog { Catalog(notation.read_all("(1 2), (1 2 3 4)")) }

fn Catalog.over(self, number: Int) -> Catalog {
  @quotient(number - 1) else panic("it isn't normal")
}

// The name of the element that a permutation stands for.
fn Catalog.name_for(self, typed: Str) -> Text? {
  @element_names[try @element_for(notation.read_all(typed)[0])]
}

test "a permutation stands for itself, however it's written" {
  expect s4().name_for(each("(1 2 3)", "(2 3 1)", "(1 2)(2 3)", "(1 2 3)(9)")) == "(1 2 3)"
}

test "in a quotient, a permutation stands for its coset" {
  expect s4().over(13).name_for(each("(1 2)", "(3 4)", "(1 3 2 4)")) == "(1 2)H13"
  expect s4().over(13).name_for("(1 2)(3 4)") == "eH13"
}

test "in a quotient of a quotient, a permutation stands for its coset's coset" {
  expect s4().over(13).over(2).name_for(each("(2 4)", "(1 2 3 4)")) == "(1 2)H13J2"
  expect s4().over(13).over(2).name_for("(2 3 4)") == "eH13J2"
}

test "a permutation from outside the group stands for nothing" {
  expect s4().name_for("(1 5)") is none
  expect s4().over(each(1, 13, 30)).name_for("(1 5)") is none
}
