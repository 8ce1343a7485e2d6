import ./helpers { generated, images, modeled }
import ./model
import ./samples { Recipe }

fn normal_orders(text: Str) -> List<Int> {
  lattice = Lattice(generated(text).group)
  normal = lattice.subgroups.filter(subgroup => is_normal(lattice.group, subgroup.members))
  normal.map(subgroup => Int(subgroup.members.count()))
}

test "well-known groups have their known normal subgroups" {
  expect normal_orders("e") == [1]
  expect normal_orders("(12), (1234)") == [24, 12, 4, 1]
  expect normal_orders("(123), (345)") == [60, 1]
  expect normal_orders("(1234)(5678), (1537)(2846)") == [8, 4, 4, 4, 2, 1]
}

test "the conjugates are the copies that relabeling points gives" (recipe: Recipe) {
  set_time_limit(120s)  // The model is slow on groups of 120.
  made = generated(recipe.typed())
  lattice = Lattice(made.group)
  elements = made.permutations.map(element => images(element))
  sets = lattice.subgroups.map(subgroup => modeled(made, subgroup.members))
  for at, subgroup in lattice.subgroups {
    listed = conjugates(lattice, at)
    expected = model.conjugates(elements, sets[at])
    expect listed.map(other => sets[other.position]).sorted() == expected
    expect listed[0] == Conjugate { position: at, relabeling: 0 }
    expect is_normal(lattice.group, subgroup.members) == (expected.size == 1)
    for other in listed {
      expect model.relabeled(sets[at], elements[other.relabeling]) == sets[other.position]
    }
  }
}
