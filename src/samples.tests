// The groups that the tests try, as a student would type them.
import random
import ./model { Images }

pub const s4 = "(1 2), (1 2 3 4)"
pub const s5 = "(1 2), (1 2 3 4 5)"

pub table Sample | order: Int | typed: Str {
  trivial        | 1          | "e"
  q8             | 8          | "(1 2 3 4)(5 6 7 8), (1 5 3 7)(2 8 4 6)"
  c6_c2          | 12         | "(1 2)(3 4 5), (9 11)"
  dic3           | 12         | "(1 2 3), (1 2)(4 5 6 7)"
  f20            | 20         | "(1 2 3 4 5), (2 3 5 4)"
  s4             | 24         | s4
  sl23           | 24         | "(1 4 7)(2 8 5), (3 4 5)(6 8 7)"
  dic6           | 24         | "(1 2 3 4)(5 6 7 8)(9 10 11), (1 5 3 7)(2 8 4 6)(9 10)"
  heisenberg     | 27         | "(1 4 7)(2 5 8)(3 6 9), (4 5 6)(7 9 8)"
  f42            | 42         | "(1 2 3 4 5 6 7), (1 3 2 6 4 5)"
  gl23           | 48         | "(1 4 7)(2 8 5), (1 3)(2 6)(5 7)"
  dic15          | 60         | "(1 2 3)(4 5 6 7 8), (2 3)(5 8)(6 7)(9 10 11 12)"
  s5             | 120        | s5
  sl25           | 120        | sl25_generators
}

const sl25_generators = "(1 6 11 16 21)(2 12 22 7 17)(3 18 8 23 13)(4 24 19 14 9), (5 6 7 8 9)(10 12 14 11 13)(15 18 16 19 17)(20 24 23 22 21)"

pub fn Sample.elements(self) -> List<Images> { model.words_in(model.read_all(@typed)) }

test "the model gives each sample its known order" {
  sample = each(Sample.all)
  expect sample.elements().size == sample.order
  expect model.combinations(model.read_all(sample.typed)) == sample.elements()
}

// The cycle of the points from 1 up to `last`.
pub fn cycle(last: Size) -> Text { "(" + List.filled_by(last, at => "{at + 1}").join(" ") + ")" }

// The symmetries of a polygon, whose elements take a lot of room to write.
pub fn polygon(corners: Size) -> Text {
  reflection = List.filled_by(corners / 2, at => "({at + 1} {corners - at})").join("")
  "{cycle(corners)}, {reflection}"
}

pub type SmallPoint = Int where 1 <= it <= 6

// Five swaps are enough to make any permutation of six points.
pub type Swaps = List<(SmallPoint, SmallPoint)> where it.size <= 5
pub type SwapLists = List<Swaps> where 1 <= it.size <= 3

// Up to three permutations. Six points are too few for groups such as Q8, and random permutations
// of more points nearly always generate too much, so those are picked from a sample.
pub type Recipe = of_swaps(SwapLists) | from_sample(Sample, seed: u32)

// What a student would type for each permutation.
pub fn Recipe.permutations(self) -> List<Text> {
  match self {
    :of_swaps(lists) => lists.map(swaps => {
      "()" + swaps.filter(((a, b)) => a != b).map(((a, b)) => "({a} {b})").join("")
    })
    :from_sample(sample, seed) => {
      elements = sample.elements()
      var rng = random.new(seed)
      List.filled_by(2 + rng.below(2), _ => model.write(elements[rng.below(elements.size)]))
    }
  }
}

// Leaves out the last permutations until the group is small enough, so that no recipe is wasted.
pub fn Recipe.typed(self) -> Text {
  var kept = @permutations()
  while model.words_in(kept.map(text => model.read(text))).size > 120 { _ = kept.pop() }
  kept.join(", ")
}
