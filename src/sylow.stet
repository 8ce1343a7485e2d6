// The orders that a group's Sylow subgroups have.
part proofs/sylow

import ./group { Order }

// `order` is a power of a prime, and the highest one that divides the group's order.
pub spec fn is_highest_prime_power(order: Int, group_order: Int) -> Bool {
  opaque

  any prime in 2..=order {
    is_prime(prime) and is_highest_power(order, prime, group_order)
  }
}

spec fn is_prime(number: Int) -> Bool {
  opaque

  number >= 2 and every divisor in 2..number { not divides(divisor, number) }
}

spec fn is_highest_power(power: Int, base: Int, whole: Int) -> Bool {
  is_power_of(power, base) and divides(power, whole) and not divides(power * base, whole)
}

spec fn is_power_of(number: Int, base: Int) -> Bool {
  decreases number

  number == 1
    or (number > 1 and base > 1 and divides(base, number) and is_power_of(number / base, base))
}

spec fn divides(divisor: Int, number: Int) -> Bool {
  opaque

  divisor >= 1 and number >= 1 and number % divisor == 0
}

pub fn is_sylow_order(order: Order, group_order: Order) -> Bool {
  claim result == is_highest_prime_power(order, group_order)

  if order == 1 { return false }
  var prime = 2, power = 1
  while order % prime != 0 { prime += 1 }

  while group_order % (power * prime) == 0 {
    invariant power >= 1 and is_power_of(power, prime) and divides(power, group_order)

    power *= prime
  }

  proof least_factor_decides(order, group_order, prime, power)
  order == power
}
