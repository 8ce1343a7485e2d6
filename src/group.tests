import sim
import tasks

fn is_accepted(table: List<List<Element>>) -> Bool {
  _ = tasks.isolated(() => Group(table)) catch _ { return false }
  true
}

test "a table that breaks a law isn't accepted as a group" {
  sim.allow_panics(4)
  expect is_accepted([[0, 1], [1, 0]])
  expect not is_accepted([[0, 1], [2, 0]])  // It isn't closed.
  expect not is_accepted([[0, 1], [1, 1]])  // 1 has no inverse.
  expect not is_accepted([[1, 0], [0, 1]])  // The identity isn't 0.

  // This one only lacks associativity.
  expect not is_accepted([
    [0, 1, 2, 3, 4],
    [1, 0, 3, 4, 2],
    [2, 4, 0, 1, 3],
    [3, 2, 4, 0, 1],
    [4, 3, 1, 2, 0],
  ])
}
