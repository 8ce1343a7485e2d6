import ./combinations { TooLarge }
import ./helpers { generated, images }
import ./model
import ./notation
import ./samples { Recipe, cycle }

test "the simplest elements come first, whichever generators were used" {
  made = generated(each("(1 2), (1 2 3)", "(2 3), (1 3), e, (1 3)"))
  expect made.permutations.map(element => notation.write(element))
    == ["e", "(1 2)", "(1 3)", "(2 3)", "(1 2 3)", "(1 3 2)"]
  expect List.filled_by(6, a => Int(made.group.order_of(a))) == [1, 2, 2, 2, 3, 3]
}

expect generated("e").group.order == 1

test "120 elements are allowed, and 121 aren't" {
  expect generated("(1 2), (1 2 3 4 5)").group.order == 120
  expect generated(cycle(120)).group.order == 120
  expect generated(cycle(121)) fails TooLarge {}
  expect generated("(1 2), {cycle(50)}") fails TooLarge {}
}

test "the elements and their products match the model's" (recipe: Recipe) {
  set_time_limit(120s)  // The model is slow on groups of 120.
  typed = recipe.permutations().join(", ")
  expected = model.combinations(model.read_all(typed)) else {
    expect generated(typed) fails TooLarge {}
    return
  }

  made = generated(typed)
  elements = made.permutations.map(element => images(element))
  expect elements.sorted() == expected
  expect made.permutations.map(element => notation.write(element))
    == elements.map(element => model.write(element))
  for a, left in elements {
    for b, right in elements {
      expect elements[made.group.product(a, b)] == model.combine(left, right)
    }
  }
}
