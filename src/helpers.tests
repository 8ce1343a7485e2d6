// Connects the tests to the program's types.
import ./generate { Generated, generate }
import ./model
import ./notation
import ./permutation { Permutation }

pub fn generated(text: Str) -> Generated { generate(notation.read_all(text)) }

pub fn images(permutation: Permutation) -> model.Images {
  List.filled_by(model.point_count, point => permutation.image(point + 1) - 1)
}
