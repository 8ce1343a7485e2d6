import ./helpers { generated }
import ./lattice { Lattice, whole_group }
import ./properties { element_orders, properties_of }

fn name_of(text: Str) -> Text? {
  lattice = Lattice(generated(text).group)
  orders = element_orders(lattice.group, lattice.subgroups[whole_group].members)
  familiar_name(orders, properties_of(lattice, whole_group).has(:abelian))
}

test "an abelian group is a product of cyclic ones" {
  expect name_of("e") == "C1"
  expect name_of("(12), (345)") == "C6"
  expect name_of("(12), (34), (56)") == "C2×C2×C2"
  expect name_of("(1234), (5678)") == "C4×C4"
  expect name_of("(1234), (56)(789)") == "C12×C2"
}

test "familiar nonabelian groups are named" {
  expect name_of("(12), (123)") == "S3"
  expect name_of("(1234), (13)") == "D4"
  expect name_of("(12345), (25)(34)") == "D5"
  expect name_of("(12), (123), (45)") == "D6"
  expect name_of("(1234)(5678), (1537)(2846)") == "Q8"
  expect name_of("(123), (12)(4567)") == "Dic3"
  expect name_of("(12345), (25)(34)(6789)") == "Dic5"
  expect name_of("(123), (234)") == "A4"
  expect name_of("(12345), (2354)") == "F20"
  expect name_of("(12), (1234)") == "S4"
  expect name_of("(147)(285), (345)(687)") == "SL(2,3)"
  expect name_of("(123), (345)") == "A5"
  expect name_of("(12), (12345)") == "S5"
}

test "groups that only resemble familiar ones get no name" {
  expect name_of("(12345678), (24)(37)(68)") is none  // semidihedral, of order 16
  expect name_of("(12345678), (26)(48)") is none      // modular, of order 16
  expect name_of("(12), (123), (456)") is none        // S3 × C3
  expect name_of("(1234567), (235)(476)") is none     // of order 21
  expect name_of("(123), (234), (56)") is none        // A4 × C2
  expect name_of("(123), (345), (67)") is none        // A5 × C2
}
