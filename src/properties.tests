import ./helpers { generated }

// How many subgroups are normal, abelian, cyclic, maximal and Sylow.
fn counts(text: Str) -> List<Int> {
  lattice = Lattice(generated(text).group)
  labels = lattice.positions().map(position => properties_of(lattice, position))
  Property.all.map(property => labels.count(held => held.has(property)))
}

test "well-known groups have their known numbers of each kind of subgroup" {
  expect counts("e") == [1, 1, 1, 0, 0]
  expect counts("(1234)(567)") == [6, 6, 6, 2, 2]                 // C12
  expect counts("(1234)(5678), (1537)(2846)") == [6, 5, 5, 3, 1]  // Q8
  expect counts("(12), (1234)") == [4, 21, 17, 8, 7]              // S4
  expect counts("(123), (345)") == [2, 37, 32, 21, 21]            // A5
  expect counts("(12), (12345)") == [3, 87, 67, 22, 31]           // S5
}
