// Connects the tests to the program's types.
import ./combinations { TooLarge }
import ./generate { Generated, generate }
import ./model
import ./notation
import ./permutation { Permutation }
import ./subset { Subset }

pub fn generated(text: Str) -> Generated { generate(notation.read_all(text)) }

pub fn images(permutation: Permutation) -> model.Images {
  List.filled_by(model.point_count, point => permutation.image(point + 1) - 1)
}

// A set of elements, as the model writes it.
pub fn modeled(made: Generated, set: Subset) -> List<model.Images> {
  set.list().map(element => images(made.permutations[element])).sorted()
}

// Leaves out the last permutations until the group is small enough, so that no recipe is wasted.
pub fn from_recipe(recipe: model.Recipe) -> Generated {
  generated(model.typed(recipe)) catch TooLarge {} { from_recipe(recipe[..recipe.size - 1]) }
}
