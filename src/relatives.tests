import ./helpers { generated, images, modeled }
import ./model
import ./samples { Recipe }

fn derived_orders(text: Str) -> List<Int> {
  lattice = Lattice(generated(text).group)
  var orders = List<Int>(), position: Size = 0
  loop {
    orders.push(lattice.subgroups[position].members.count())
    next = relative(lattice, position, :commutator)
    if next == position { return orders }
    position = next
  }
}

test derived_orders {
  "e"                          => [1]
  "(12), (1234)"               => [24, 12, 4, 1]
  "(12), (12345)"              => [120, 60]
  "(1234)(5678), (1537)(2846)" => [8, 2, 1]
  "(147)(285), (13)(26)(57)"   => [48, 24, 8, 2, 1]
}

test "every subgroup's relatives, and the subgroups above it, are the model's" (recipe: Recipe) {
  set_time_limit(120s)  // The model is slow on groups of 120.
  made = generated(recipe.typed())
  lattice = Lattice(made.group)
  elements = made.permutations.map(element => images(element))
  sets = lattice.subgroups.map(subgroup => modeled(made, subgroup.members))
  for at, set in sets {
    expect relatives_of(lattice, at).map(other => sets[other]) == model.relatives(elements, set)
    expect smallest_above(lattice, at).map(above => (sets[above.position], above.normalizes))
      == model.above(sets, set).map(outer => (outer, model.is_normal_in(set, outer)))
  }
}
