import ./helpers { images }
import ./model
import ./refusals { Refusal }
import ./samples { Recipe }

fn rewritten(text: Str) -> Text { read_all(text).map(read => write(read)).join(", ") }

test "a permutation is written one way, however it was typed" {
  expect rewritten(each("(1 2 3)", "(2 3 1)", " ( 3,1, 2 ) ", "(123)", "(1 2 3)(4)")) == "(1 2 3)"
  expect rewritten("(10 9) (2 1), (5 1000000000000)") == "(1 2)(9 10), (5 1000000000000)"
}

test "the identity is e" {
  expect rewritten(each("e", "()", "(7)", "(1 2)(1 2)")) == "e"
}

test "cycles are applied from right to left" {
  expect rewritten("(1 2)(2 3)") == "(1 2 3)"
  expect rewritten("(2 3)(1 2)") == "(1 3 2)"
}

test "spare commas after a permutation are ignored" (recipe: Recipe, choices: [u8; 3]) {
  var text = ""
  for at, permutation in recipe.permutations() {
    text.add(permutation + [",", ", ", ",,", " , ,\t, "][choices[at] % 4])
  }

  expect read_all(text).map(read => images(read)) == model.read_all(text)
  expect read_all(text) == read_all(recipe.permutations().join(", "))
}

test "a missing permutation is refused" {
  expect read_all(each("", " ", "1 2", ",", ",(1 2)", "(1 2), , 3", "é")) fails :expected_cycle
}

test "an unfinished cycle is refused" {
  expect read_all(
    each("(1 2", "(a b)", "(1 -2)", "(1,,2)", "(1,2,)", "((1 2))")
  ) fails :expected_point
}

expect read_all("(1 2) 3") fails :expected_comma
expect read_all("(0 1)") fails :bad_point("0")
expect read_all("(1 9223372036854775808)") fails :bad_point("9223372036854775808")
expect read_all("(1 2 1)") fails :repeated_point(1, "1 2 1")
expect read_all("(12), (1 2 3)") fails :ambiguous_cycle("12")

type FewPoints = Int where 1 <= it <= 12

test "a product of swaps moves points as the swaps do, and reads back" (
  swaps: List<(FewPoints, FewPoints)>,
) {
  var text = "()", images = List.filled_by(13, point => point)
  for (a, b) in swaps {
    if a == b { continue }
    text.add("({a} {b})")
    images.swap(a, b)
  }

  product = read_all(text)[0]
  for point in 1..=12 { expect product.image(point) == images[point] }
  expect read_all(write(product)) == [product]
}

type Token = Int where 0 <= it < 9

test "any text is read or refused with a message" (tokens: List<Token>) {
  text = tokens.map(at => ["(", ")", "(1 2)", " ", ",", "0", "3", "e", "é"][at]).join("")
  _ = read_all(text) catch mistake { expect not Refusal.unreadable(mistake).message().is_empty() }
}
