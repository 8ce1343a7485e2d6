// Rearrangements of numbered points.

pub type Point = Int where it >= 1

// Only the points that move are stored. So equal permutations compare equal however they were
// written, and a point with a large number costs no more than another.
pub type Permutation { moves: Map<Point, Point> }
  claim every point, image in @moves { image != point }

pub proof fn equal_means_same_images(a: Permutation, b: Permutation) {
  claim (a == b) == every point: Point { a.image(point) == b.image(point) }
}

pub fn Permutation.identity() -> Permutation {
  claim every point: Point { result.image(point) == point }

  Permutation { moves: Map() }
}

// Sends each point to the next, and the last to the first. Returns none if a point is repeated.
pub fn Permutation.cycle(points: [Point]) -> Permutation? {
  claim (result is not none) == points.all_distinct(point => point)
  claim if result is some(made) {
    every at, point in points { made.image(point) == (points.get(at + 1) else points[0]) }
  }

  claim if result is some(made) {
    every point: Point { points.has(point) or made.image(point) == point }
  }

  if Set.of(points).size < points.size { return none }
  var moves = Map<Point, Point>()
  if points.size > 1 {
    for at, point in points {
      invariant every done in 0..at {
        moves.get(points[done]) == (points.get(done + 1) else points[0])
      }

      moves[point] = points[(at + 1) % points.size]
    }
  }

  Permutation { moves }
}

pub fn Permutation.image(self, point: Point) -> Point { @moves.get(point) else point }

pub fn Permutation.moved_count(self) -> Size { @moves.size }

pub spec fn is_product(product: Permutation, a: Permutation, b: Permutation) -> Bool {
  opaque

  every point: Point { product.image(point) == a.image(b.image(point)) }
}

// The product that applies `first`, and then this permutation.
pub fn Permutation.after(self, first: Permutation) -> Permutation {
  claim every point: Point { result.image(point) == @image(first.image(point)) }

  var moves = copy @moves
  for point, middle in first.moves { moves[point] = @image(middle) }
  prove every point: Point { (moves.get(point) else point) == @image(first.image(point)) }
  moves.retain((point, image) => point != image)
  Permutation { moves }
}

// The disjoint cycles. Each starts at its lowest point, and they're in the order of those points.
pub fn Permutation.cycles(self) -> List<List<Point>> {
  var cycles = List<List<Point>>(), seen = Set<Point>()
  for start in @moves.keys().sorted() {
    var cycle = List<Point>(), point = start
    while seen.add(point) {
      cycle.push(point)
      point = @image(point)
    }

    if not cycle.is_empty() { cycles.push(cycle) }
  }

  cycles
}
