// Recognizes familiar groups, such as C2×C2 and D4, by the orders of their elements.

// `orders` has the order of each element. Returns none for a group that isn't recognized.
pub fn familiar_name(orders: [Int], is_abelian: Bool) -> Text? {
  if is_abelian {
    return cyclic_factors(orders).map(factor => "C{factor}").join("×")
  }

  // No other nonabelian group of the same size has these numbers of elements of order 2, 3 and 4.
  match (orders.size, count_of(orders, 2), count_of(orders, 3), count_of(orders, 4)) {
    (6, 3, 2, 0) => "S3"
    (12, 3, 8, 0) => "A4"
    (20, 5, 0, 10) => "F20"
    (24, 9, 8, 6) => "S4"
    (24, 1, 8, 6) => "SL(2,3)"
    (60, 15, 20, 0) => "A5"
    (120, 25, 20, 30) => "S5"
    else => dihedral_or_dicyclic(orders)
  }
}

fn count_of(orders: [Int], wanted: Int) -> Int { orders.count(order => order == wanted) }

// Half of such a group is a cyclic subgroup. The other half all have order 2 if it's dihedral, and
// 4 if it's dicyclic.
fn dihedral_or_dicyclic(orders: [Int]) -> Text? {
  half = orders.size / 2
  if orders.size % 2 != 0 or not orders.has(half) { return none }

  outside_of_order_2 = count_of(orders, 2) - (if half % 2 == 0 { 1 } else { 0 })
  outside_of_order_4 = count_of(orders, 4) - (if half % 4 == 0 { 2 } else { 0 })
  if outside_of_order_2 == half { return "D{half}" }
  if outside_of_order_4 == half {
    return if half == 4 { "Q8" } else { "Dic{half / 2}" }
  }

  none
}

// The sizes of the cyclic groups whose product is this abelian group. Each divides the one before.
//
// In Cn, xᵈ = e has gcd(d, n) solutions, and in a product those counts multiply. So the next factor
// is the least d for which every element of the remaining factors is a solution.
fn cyclic_factors(orders: [Int]) -> List<Int> {
  var factors = List<Int>(), remaining: Int = orders.size
  loop {
    var d = 1
    while orders.count(order => d % order == 0) != remaining * solution_count(factors, d) { d += 1 }
    factors.push(d)
    remaining /= d
    if remaining == 1 { return factors }
  }
}

fn solution_count(factors: [Int], d: Int) -> Int {
  var count = 1
  for factor in factors { count *= factor.gcd(d) }
  count
}
