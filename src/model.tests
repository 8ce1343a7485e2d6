// A slow, plain version of the spec, which calls none of the program's code. A permutation is a
// list of images, with points numbered from 0, and a set of them is a sorted list.

pub type Images = List<Int>

pub const point_count = 6
pub type SmallPoint = Int where 0 <= it < point_count
pub type Swaps = List<(SmallPoint, SmallPoint)> where it.size <= 5

// Up to three permutations. Five swaps are enough to make any permutation of six points.
pub type Recipe = List<Swaps> where 1 <= it.size <= 3

pub fn from_swaps(swaps: Swaps) -> Images {
  var images = List.filled_by(point_count, point => Int(point))
  for (a, b) in swaps { images.swap(a, b) }
  images
}

// What a student would type for these permutations.
pub fn typed(recipe: Recipe) -> Text {
  recipe
    .map(swaps => {
      var text = "()"
      for (a, b) in swaps {
        if a != b { text.add("({a + 1} {b + 1})") }
      }

      text
    })
    .join(", ")
}

pub fn combine(a: Images, b: Images) -> Images { b.map(point => a[point]) }

// Combines every pair until nothing new appears. Returns none once there are more than 120.
pub fn combinations(generators: [Images]) -> List<Images>? {
  var all = Set.of(generators)
  all.add(from_swaps([]))
  while all.size <= 120 {
    known = all.keys()
    for a in known {
      for b in known { all.add(combine(a, b)) }
    }

    if all.size == known.size { return known.sorted() }
  }

  none
}

// Every subgroup is a join of cyclic ones, so this joins those until nothing new appears.
pub fn subgroups(group: [Images]) -> List<List<Images>> {
  var generators_of = Map<List<Images>, List<Images>>()
  generators_of[[from_swaps([])]] = []
  for element in group {
    for generators in generators_of.values() {
      more = generators + [element]
      _ = generators_of.get_or_insert(words_in(more), more)
    }
  }

  generators_of.keys().sorted()
}

// The same set as `combinations`, found faster by making longer and longer products.
fn words_in(generators: [Images]) -> List<Images> {
  var all = Set<Images>(), pending: List<Images> = [from_swaps([])]
  while pending.pop() is some(word) {
    if all.add(word) {
      pending.append(generators.map(generator => combine(generator, word)))
    }
  }

  all.keys().sorted()
}

fn is_inside(inner: [Images], outer: [Images]) -> Bool {
  inner.size < outer.size and inner.all(element => outer.has(element))
}

pub fn maximal(all: [List<Images>], outer: [Images]) -> List<List<Images>> {
  all.filter(inner => {
    is_inside(inner, outer)
      and not all.any(other => is_inside(inner, other) and is_inside(other, outer))
  })
}

// Where a permutation sent p to q, its copy sends labels[p] to labels[q].
pub fn relabeled(set: [Images], labels: Images) -> List<Images> {
  set
    .map(permutation => {
      var renamed = from_swaps([])
      for point, image in permutation { renamed[labels[point]] = labels[image] }
      renamed
    })
    .sorted()
}

pub fn conjugates(group: [Images], set: [Images]) -> List<List<Images>> {
  Set.of(group.map(labels => relabeled(set, labels))).keys().sorted()
}

pub fn left_coset(g: Images, set: [Images]) -> List<Images> { set.map(h => combine(g, h)).sorted() }

pub fn right_coset(set: [Images], g: Images) -> List<Images> {
  set.map(h => combine(h, g)).sorted()
}
