import ./helpers { generated }

test "well-known groups have their published numbers of subgroups" {
  (text, count) = each(
    ("e", 1),
    ("(1234)(567)", 6),                 // C12
    ("(1234)(5678), (1537)(2846)", 6),  // Q8
    ("(1234), (13)", 10),               // D4
    ("(123), (234)", 10),               // A4
    ("(12), (1234)", 30),               // S4
    ("(123), (345)", 59),               // A5
    ("(12), (123), (45), (456)", 60),   // S3 × S3
    ("(12), (1234), (56)", 98),         // S4 × C2
    ("(12), (12345)", 156),             // S5
    ("(123), (345), (67)", 164),        // A5 × C2
  )

  expect find_subgroups(generated(text).group).size == count
}

test "subgroups that need many generators are found, and get no more than they need" {
  found = find_subgroups(generated("(1 2), (3 4), (5 6), (7 8), (9 10)").group)
  expect found.size == 374
  for members, generators in found { expect members.count() == 1 << generators.size }
}
