import ./helpers { generated, images, modeled }
import ./lattice { Lattice }
import ./model
import ./samples { Recipe }

test "S4 has quotients of order 1, 2, 6 and 24, and no others" {
  lattice = Lattice(generated("(12), (1234)").group)
  quotients = lattice.subgroups.filter_map(subgroup => quotient(lattice.group, subgroup.members))
  expect quotients.map(made => Int(made.group.order)) == [1, 2, 6, 24]
}

test "only normal subgroups have quotients, whose cosets multiply as sets" (recipe: Recipe) {
  set_time_limit(120s)  // The model is slow on groups of 120.
  made = generated(recipe.typed())
  elements = made.permutations.map(element => images(element))
  for subgroup in Lattice(made.group).subgroups {
    found = quotient(made.group, subgroup.members)
    expect (found is not none)
      == (model.conjugates(elements, modeled(made, subgroup.members)).size == 1)

    factor = found else continue
    sets = factor.cosets.map(coset => modeled(made, coset.members))
    for a, left in sets {
      for b, right in sets {
        products = Set.of(left.flat_map(x => model.left_coset(x, right)))
        expect sets[factor.group.product(a, b)] == products.keys().sorted()
      }
    }
  }
}
