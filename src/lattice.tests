import ./helpers { generated, images, modeled }
import ./model
import ./samples { Recipe, Sample }

test "S4's largest proper subgroups are A4, three D4s and four S3s" {
  lattice = Lattice(generated("(12), (1234)").group)
  sizes =
    lattice.maximal_in(whole_group).map(inner => Int(lattice.subgroups[inner].members.count()))
  expect sizes == [12, 8, 8, 8, 6, 6, 6, 6]
}

expect Lattice(generated("e").group).maximal_in(whole_group).is_empty()

test "the subgroups, their generators and what's below each match the model" (recipe: Recipe) {
  set_time_limit(120s)  // The model is slow on groups of 120.
  made = generated(recipe.typed())
  lattice = Lattice(made.group)
  elements = made.permutations.map(element => images(element))
  expected = model.subgroups(elements)
  listed = lattice.subgroups.map(subgroup => modeled(made, subgroup.members))
  expect listed.sorted() == expected
  expect listed.map(set => -set.size).is_sorted()
  for at, subgroup in lattice.subgroups {
    expect model.combinations(subgroup.generators.map(element => elements[element])) == listed[at]
    expect lattice.maximal_in(at).map(inner => listed[inner]).sorted()
      == model.maximal(expected, listed[at])
  }
}

test "the subgroups' positions don't depend on which generators were typed" {
  sample = each(Sample.all)
  every_element = sample.elements().reversed().map(element => model.write(element)).join(", ")
  expect Lattice(generated(every_element).group) == Lattice(generated(sample.typed).group)
}

test "going up is the reverse of going down" {
  lattice = Lattice(generated(each(Sample.all).typed).group)
  below = lattice.positions().map(outer => lattice.maximal_in(outer))
  for inner in lattice.positions() {
    expect lattice.just_above(inner) == lattice.positions().filter(outer => below[outer].has(inner))
  }
}
