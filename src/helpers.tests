// Connects the tests to the program's types.
import ./generate { Generated, generate }
import ./model
import ./notation
import ./permutation { Permutation }
import ./subset { Subset }

pub fn generated(text: Str) -> Generated { generate(notation.read_all(text)) }

pub fn images(permutation: Permutation) -> model.Images {
  last_moved = permutation.cycles().flat_map(cycle => cycle).max() else 0
  List.filled_by(last_moved, point => permutation.image(point + 1) - 1)
}

// A set of elements, as the model writes it.
pub fn modeled(made: Generated, set: Subset) -> List<model.Images> {
  set.list().map(element => images(made.permutations[element])).sorted()
}
