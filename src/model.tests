// A slow, plain version of the spec, which calls none of the program's code. A set of permutations
// is a sorted list.

// A permutation is its list of images, as far as the last point that moves. Points start at 0.
pub type Images = List<Int>

pub const identity: Images = []

fn trimmed(take images: Images) -> Images {
  while images.last() == images.size - 1 { _ = images.pop() }
  images
}

fn image(permutation: Images, point: Int) -> Int { permutation.get(point) else point }

pub fn combine(a: Images, b: Images) -> Images {
  trimmed(List.filled_by(max(a.size, b.size), point => image(a, image(b, point))))
}

// Reads "e" or a product of cycles, such as "(1 2)(2 3 4)".
pub fn read(text: Str) -> Images {
  var product = identity
  for cycle in text.split('(').list()[1..] {
    points = cycle.trim_suffix(")").words().map(word => word.to_int() else panic("a bad point"))
    var images = List.filled_by(points.max() else 0, point => Int(point))
    for at, point in points { images[point - 1] = points[(at + 1) % points.size] - 1 }
    product = combine(product, images)
  }

  product
}

pub fn read_all(text: Str) -> List<Images> {
  text.split(',').filter(part => not part.is_blank()).map(part => read(part.trim()))
}

// Each cycle starts at its lowest point, and its points are numbered from 1.
pub fn cycles(permutation: Images) -> List<List<Int>> {
  var found = List<List<Int>>()
  for start in 0..permutation.size {
    var cycle: List<Int> = [start + 1], point = permutation[start]
    while point != start {
      cycle.push(point + 1)
      point = permutation[point]
    }

    if cycle.size > 1 and cycle.min() == start + 1 { found.push(cycle) }
  }

  found
}

pub fn write(permutation: Images) -> Text {
  if permutation == identity { return "e" }
  var text = ""
  for cycle in cycles(permutation) {
    for at, point in cycle {
      text.add(if at == 0 { "({point}" } else { " {point}" })
    }

    text.add(")")
  }

  text
}

// Combines every pair until nothing new appears. Returns none once there are more than 120.
pub fn combinations(generators: [Images]) -> List<Images>? {
  var all = Set.of(generators)
  all.add(identity)
  while all.size <= 120 {
    known = all.keys()
    for a in known {
      for b in known { all.add(combine(a, b)) }
    }

    if all.size == known.size { return known.sorted() }
  }

  none
}

// Every subgroup is a join of cyclic ones, so this joins those until nothing new appears.
pub fn subgroups(group: [Images]) -> List<List<Images>> {
  var generators_of = Map<List<Images>, List<Images>>()
  generators_of[[identity]] = []
  for element in group {
    for generators in generators_of.values() {
      more = generators + [element]
      _ = generators_of.get_or_insert(words_in(more), more)
    }
  }

  generators_of.keys().sorted()
}

// The same set as `combinations`, found faster by making longer and longer products.
pub fn words_in(generators: [Images]) -> List<Images> {
  var all = Set<Images>(), pending: List<Images> = [identity]
  while pending.pop() is some(word) {
    if all.add(word) {
      pending.append(generators.map(generator => combine(generator, word)))
    }
  }

  all.keys().sorted()
}

fn is_inside(inner: [Images], outer: [Images]) -> Bool {
  inner.size < outer.size and inner.all(element => outer.has(element))
}

pub fn maximal(all: [List<Images>], outer: [Images]) -> List<List<Images>> {
  all.filter(inner => {
    is_inside(inner, outer)
      and not all.any(other => is_inside(inner, other) and is_inside(other, outer))
  })
}

// The subgroups that have all of the elements, in the order of `all`.
pub fn containing(all: [List<Images>], elements: [Images]) -> List<List<Images>> {
  all.filter(set => elements.all(element => set.has(element)))
}

// The subgroups that have `inner` among their largest proper subgroups, in the order of `all`.
pub fn above(all: [List<Images>], inner: [Images]) -> List<List<Images>> {
  larger = all.filter(outer => is_inside(inner, outer))
  larger.filter(outer => not larger.any(other => is_inside(other, outer)))
}

// Where a permutation sent p to q, its copy sends labels[p] to labels[q].
pub fn relabeled(set: [Images], labels: Images) -> List<Images> {
  set
    .map(permutation => {
      var renamed = List.filled_by(max(permutation.size, labels.size), point => Int(point))
      for p, q in permutation { renamed[image(labels, p)] = image(labels, q) }
      trimmed(renamed)
    })
    .sorted()
}

pub fn conjugates(group: [Images], set: [Images]) -> List<List<Images>> {
  Set.of(group.map(labels => relabeled(set, labels))).keys().sorted()
}

pub fn is_normal_in(set: [Images], outer: [Images]) -> Bool { conjugates(outer, set).size == 1 }

fn inverse(permutation: Images) -> Images {
  List.filled_by(permutation.size, point => Int(permutation.find(point) else panic("it's lost")))
}

// The normalizer, centralizer, center, commutator, core and normal closure. The program searches
// the normal subgroups for the last two, so this intersects and joins the conjugates.
pub fn relatives(group: [Images], set: [Images]) -> List<List<Images>> {
  centralizer = group.filter(g => set.all(h => combine(g, h) == combine(h, g))).sorted()
  commutators = set.flat_map(a => set.map(b => combine(combine(a, b), inverse(combine(b, a)))))
  copies = conjugates(group, set)
  [
    group.filter(g => relabeled(set, g) == set).sorted(),
    centralizer,
    set.filter(h => centralizer.has(h)),
    words_in(Set.of(commutators).keys()),
    set.filter(h => copies.all(other => other.has(h))),
    words_in(Set.of(copies.flat_map(other => other)).keys()),
  ]
}

pub fn left_coset(g: Images, set: [Images]) -> List<Images> { set.map(h => combine(g, h)).sorted() }

pub fn right_coset(set: [Images], g: Images) -> List<Images> {
  set.map(h => combine(h, g)).sorted()
}

// How multiplying by g rearranges the left cosets.
pub fn action_on(cosets: [List<Images>], g: Images) -> Images {
  trimmed(cosets.map(coset => {
    moved = combine(g, coset[0])
    Int(cosets.find_where(other => other.has(moved)) else panic("the cosets cover the group"))
  }))
}

pub fn order_of(element: Images) -> Int { words_in([element]).size }

// The ones that move the fewest points come first, and then those with the lowest cycles.
pub fn simplest_first(set: [Images]) -> List<Images> {
  set.sorted_by(element => (cycles(element).sum(cycle => cycle.size), cycles(element)))
}

// A Sylow subgroup's order has one prime factor, which its index doesn't have.
fn is_sylow(order: Int, index: Int) -> Bool {
  divisors = List.filled_by(order - 1, at => at + 2).filter(divisor => order % divisor == 0)
  order > 1 and divisors.all(divisor => divisor % divisors[0] == 0) and order.gcd(index) == 1
}

fn is_abelian(set: [Images]) -> Bool { set.all(a => set.all(b => combine(a, b) == combine(b, a))) }

// `all` is the group's subgroups.
pub fn labels(group: [Images], all: [List<Images>], set: [Images]) -> Text {
  tests = [
    ("normal", group.all(g => relabeled(set, g) == set)),
    ("abelian", is_abelian(set)),
    ("cyclic", set.any(element => order_of(element) == set.size)),
    ("maximal", all.count(other => is_inside(set, other)) == 1),
    ("Sylow", is_sylow(set.size, group.size / set.size)),
  ]

  tests.filter(((_, holds)) => holds).map(((label, _)) => label).join(" ")
}

// Whether adding `count` more of the set's members to `chosen` can produce all of it.
pub fn can_generate(set: [Images], count: Int, chosen: List<Images> = []) -> Bool {
  if count == 0 { return words_in(chosen) == set }
  set.any(member => can_generate(set, count - 1, chosen + [member]))
}

// A familiar name, or a blank. The program goes by how many elements have each order, so this goes
// by generators and the relations between them.
pub fn type_name(set: [Images]) -> Text {
  if is_abelian(set) { return abelian_name(set) }
  orders = Map.of(set, element => (element, order_of(element)))
  for a, a_order in orders {
    for b, b_order in orders {
      ab = combine(a, b)
      name: Text = match (set.size, a_order, b_order, orders[ab]) {
        (6, 2, 2, 3) => "S3"
        (size, 2, 2, n) if size == 2 * n => "D{n}"
        (8, 4, 4, 4) => "Q8"
        (size, n, 4, 4) if size == 2 * n and combine(ab, a) == b => "Dic{n / 2}"
        (12, 2, 3, 3) => "A4"
        (24, 2, 3, 4) => "S4"
        (60, 2, 3, 5) => "A5"
        (120, 2, 4, 5) => "S5"
        (20, 5, 4, 4) if combine(b, a) == combine(a, ab) => "F20"
        (24, 3, 3, 6) if combine(ab, a) == combine(b, ab) => "SL(2,3)"
        else => continue
      }

      if words_in([a, b]) == set { return name }
    }
  }

  ""
}

// An element of the highest order splits off as a factor, and so on in the quotient by it.
fn abelian_name(set: [Images]) -> Text {
  var chosen = List<Images>(), factors = List<Text>()
  loop {
    size_before = words_in(chosen).size
    chosen.push(set.max_by(member => words_in(chosen + [member]).size) else panic("it's empty"))
    factors.push("C{words_in(chosen).size / size_before}")
    if words_in(chosen) == set { return factors.join("×") }
  }
}
