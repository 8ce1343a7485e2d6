import ./helpers { generated }

test "spans in S3, whose elements are e, three swaps and two rotations" {
  group = generated("(1 2), (1 2 3)").group
  expect span(group, []).list() == [0]
  expect span(group, [2, 0, 2]).list() == [0, 2]
  expect span(group, [4]).list() == [0, 4, 5]
  expect span(group, [1, 2]).count() == 6
}

test "different generators of one subgroup give equal sets" {
  group = generated("(1 2), (1 2 3)").group
  expect span(group, [4]) == span(group, [5])
  expect span(group, [4]).is_within(span(group, [1, 3]))
  expect not span(group, [1]).is_within(span(group, [4]))
}
