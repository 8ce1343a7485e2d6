// Why an element generates no more elements than its order.
part of properties

proof fn order_limits_span(group: Group, set: Subset, a: Element, order: Int) {
  require a < group.order, order >= 1, group.power(a, order) == identity
  claim if is_generated_by(group, set, [a]) { set.count() <= order }

  // The powers are a subgroup that has `a`, so they have all that it generates.
  powers = first_powers(group, a, order)
  prove every x in 0..group.order {
    every count in 0..=order {
      if powers.has(x) { powers.has(group.product(x, group.power(a, count))) }
    }
  } by {
    stays_among_powers(group, a, order, x, count)
  }

  prove powers.has(group.power(a, 0)) and powers.has(group.product(identity, group.power(a, 1)))
  prove is_subgroup(group, powers) and powers.has(a)
  if is_generated_by(group, set, [a]) and set != powers { proper_subset_is_smaller(set, powers) }
}

spec fn first_powers(group: Group, a: Element, count: Int) -> Subset {
  require a < group.order, count >= 0
  claim result.count() <= count
  claim every x in 0..max_order {
    result.has(x) == any exponent in 0..count { group.power(a, exponent) == x }
  }

  if count == 0 { return Subset.empty() }
  var powers = first_powers(group, a, count - 1)
  powers.add(group.power(a, count - 1))
  powers
}

proof fn stays_among_powers(group: Group, a: Element, order: Int, x: Element, count: Int) {
  require a < group.order, order >= 1, group.power(a, order) == identity
  require x < group.order, first_powers(group, a, order).has(x), count >= 0
  claim first_powers(group, a, order).has(group.product(x, group.power(a, count)))

  if count > 0 {
    stays_among_powers(group, a, order, x, count - 1)
    regroup(group, x, group.power(a, count - 1), a)
    prove group.power(a, 0) == identity
    prove every exponent in 0..order {
      first_powers(group, a, order).has(group.product(group.power(a, exponent), a))
    } by {
      prove group.power(a, exponent + 1) == group.product(group.power(a, exponent), a)
    }
  }
}
