// Why it's enough to try the powers of an order's least factor.
part of sylow

spec fn is_least_factor(factor: Int, number: Int) -> Bool {
  2 <= factor <= number
    and divides(factor, number)
    and every divisor in 2..factor { not divides(divisor, number) }
}

proof fn least_factor_decides(order: Order, group_order: Order, least: Int, power: Int) {
  require is_least_factor(least, order), is_highest_power(power, least, group_order)
  claim (order == power) == is_highest_prime_power(order, group_order)

  prove every divisor in 2..least { not divides(divisor, least) } by {
    divides_through(divisor, least, order)
  }

  prove every prime in 2..=order {
    if is_prime(prime) and is_highest_power(order, prime, group_order) { order == power }
  } by {
    prime_is_least_factor(order, prime, least)
    highest_is_largest(order, power, prime, group_order)
  }
}

proof fn divides_through(a: Int, b: Int, c: Int) {
  claim if divides(a, b) and divides(b, c) { divides(a, c) }
}

// A prime whose square is within 120 is at most 7, so those few can be tried in turn.
proof fn prime_is_least_factor(order: Order, prime: Int, least: Int) {
  require is_prime(prime), is_power_of(order, prime), is_least_factor(least, order)
  claim least == prime

  prove least <= prime

  if order != prime { prove prime is 2 | 3 | 5 | 7 }
}

proof fn highest_is_largest(highest: Int, other: Int, base: Int, whole: Int) {
  require base >= 2, is_highest_power(highest, base, whole)
  require is_power_of(other, base), divides(other, whole)
  claim other <= highest

  if other > highest {
    smaller_power_divides(highest, other, base)
    divides_through(highest * base, other, whole)
  }
}

proof fn smaller_power_divides(small: Int, large: Int, base: Int) {
  require base >= 2, is_power_of(small, base), is_power_of(large, base), small < large
  decreases small
  claim divides(small * base, large)

  if small > 1 { smaller_power_divides(small / base, large / base, base) }
}
