// A finite group as a multiplication table. Its elements are numbered from 0, the identity.

// The spec asks for "about a hundred". This is enough for all the permutations of five points.
pub const max_order = 120

pub type Element = Int where 0 <= it < max_order
pub type Order = Int where 1 <= it <= max_order
pub const identity: Element = 0

pub type Group { pub readonly order: Order, products: List<List<Element>>, inverses: List<Element> }
  claim is_square(@products, @order)
  claim every a in 0..@order { @products[identity][a] == a and @products[a][identity] == a }
  claim are_inverses(@products, @inverses, @order)
  claim is_associative(@products, @order)

spec fn is_square(products: [List<Element>], order: Int) -> Bool {
  products.size == order
    and (every a in 0..order { products[a].size == order })
    and every a in 0..order {
      every b in 0..order { products[a][b] < order }
    }
}

spec fn are_inverses(products: [List<Element>], inverses: [Element], order: Int) -> Bool {
  require is_square(products, order)

  inverses.size == order and every a in 0..order {
    inverses[a] < order
      and products[a][inverses[a]] == identity
      and products[inverses[a]][a] == identity
  }
}

spec fn is_associative(products: [List<Element>], order: Int) -> Bool {
  opaque

  require is_square(products, order)

  every a in 0..order {
    every b in 0..order {
      every c in 0..order { associates(products, order, a, b, c) }
    }
  }
}

spec fn associates(products: [List<Element>], order: Int, a: Int, b: Int, c: Int) -> Bool {
  opaque

  require is_square(products, order), 0 <= a < order, 0 <= b < order, 0 <= c < order

  products[products[a][b]][c] == products[a][products[b][c]]
}

// Panics unless the table obeys the laws of a group. Every proof about groups rests on this check.
pub fn Group.new(take products: List<List<Element>>) -> Group {
  claim result.order == products.size
  claim every a in 0..result.order {
    every b in 0..result.order { result.product(a, b) == products[a][b] }
  }

  order: Order = products.size
  if not products.all(row => row.size == order and row.all(product => product < order)) {
    panic("the table isn't closed")
  }

  var inverses = List<Element>()
  for a in 0..order {
    inverse = products[a].find(identity) else panic("an element has no inverse")
    if products[inverse][a] != identity { panic("an inverse only works on one side") }
    if products[identity][a] != a or products[a][identity] != a { panic("0 isn't the identity") }
    inverses.push(inverse)
  }

  check_associative(products, order)
  Group { order, products, inverses }
}

fn check_associative(products: [List<Element>], order: Order) {
  proved require is_square(products, order)
  claim is_associative(products, order)

  for a in 0..order {
    for b in 0..order {
      invariant every y in 0..b {
        every z in 0..order { associates(products, order, a, y, z) }
      }

      for c in 0..order {
        if products[products[a][b]][c] != products[a][products[b][c]] {
          panic("the table isn't associative")
        }
      }
    }
  }
}

pub fn Group.product(self, a: Element, b: Element) -> Element {
  require a < @order, b < @order
  claim result < @order

  @products[a][b]
}

pub fn Group.inverse(self, a: Element) -> Element {
  require a < @order
  claim result < @order and @product(a, result) == identity and @product(result, a) == identity

  @inverses[a]
}

pub proof fn regroup(group: Group, a: Element, b: Element, c: Element) {
  require a < group.order, b < group.order, c < group.order
  claim group.product(group.product(a, b), c) == group.product(a, group.product(b, c))
}

// The product of `count` copies of `a`.
pub spec fn Group.power(self, a: Element, count: Int) -> Element {
  require a < @order
  claim result < @order

  if count <= 0 { identity } else { @product(@power(a, count - 1), a) }
}

// How many copies of `a` combine to give the identity.
pub fn Group.order_of(self, a: Element) -> Order {
  require a < @order
  claim @power(a, result) == identity and every fewer in 1..result { @power(a, fewer) != identity }

  var power = a, count = 1
  while power != identity {
    invariant count >= 1 and power == @power(a, count)

    power = @product(power, a)
    count += 1
  }

  count
}
