import ./helpers { generated, images, modeled }
import ./model
import ./samples { Recipe }

test "the left and right cosets of a swap in S3 differ" {
  // The elements are e, (1 2), (1 3), (2 3), (1 2 3) and (1 3 2).
  group = generated("(12), (123)").group
  swap_group = span.span(group, [1])
  expect cosets_of(group, swap_group, :left).map(coset => coset.members.list())
    == [[0, 1], [2, 4], [3, 5]]
  expect cosets_of(group, swap_group, :right).map(coset => coset.members.list())
    == [[0, 1], [2, 5], [3, 4]]
}

test "the cosets match the model" (recipe: Recipe, first: u8, second: u8, side: Side) {
  made = generated(recipe.typed())
  subgroup = span.span(made.group, [first % made.group.order, second % made.group.order])
  set = modeled(made, subgroup)
  expected = made.permutations.map(g => match side {
    :left => model.left_coset(images(g), set)
    :right => model.right_coset(set, images(g))
  })

  listed = cosets_of(made.group, subgroup, side)
  expect listed.map(coset => modeled(made, coset.members)) == Set.of(expected).keys()
  expect listed.all(coset => coset.representative == coset.members.list()[0])
}
