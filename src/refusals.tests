// Why permutations are refused. However much was typed, the reason is on the screen.
import ./keys { end, paste }
import ./samples { cycle }
import ./student { Field, Student, unspaced }
import ./terminals { Columns }

test "a refusal says why, and leaves the text to be mended" {
  var student = Student.at_start().after("(1 2\r")
  expect student.text().contains("to close the cycle")
  student.press(")\r")
  expect student.text().contains("G ≅ C2")
  expect Student.at_start().after("(12), (123456)\r").text().contains("more than 120 elements")
}

test "a comma may be spare after a permutation, but not before the first or inside a cycle" {
  (typed, shown) = each(
    ("(1 2),", "G ≅ C2, order 2, generated by (1 2)\n"),
    ("(1 2), , (1 2 3)", "G ≅ S3, order 6, generated by (1 2), (1 2 3)\n"),
    (", (1 2)", "Expected a permutation, written in cycles such as (1 2 3)."),
    (",", "Expected a permutation, written in cycles such as (1 2 3)."),
    ("(1,,2)", "Expected a point's number, or a ) to close the cycle."),
  )

  expect Student.at_start().after("{typed}\r").text().contains(shown)
}

test "a repeated point is named before its cycle, which stays in the field" {
  short = Student.at_start().after("(1 2 2 1)\r").text()
  expect short.contains("│ > (1 2 2 1) │\n│ Point 2 is repeated in the cycle (1 2 2 1). │")

  long = Student(cycle(400).replace(")", " 7)")).text()
  expect long.contains(" 399 400 7) │\n│ Point 7 is repeated in the cycle (1 2 3 ")
}

test "a very long number doesn't hide why it's refused" {
  digits = "9".repeat(2000)
  expect Student("(1 {digits})").text().contains("can't be a point")
  expect Student("(1 2), ({digits})").text().contains("could be one point or several")
}

type Length = Int where 0 <= it <= 600
type FewPoints = Int where 1 <= it <= 6

// What she can read after pasting this into the lowest terminal of its width, without the spaces.
fn refusal(field: Field, typed: Str, columns: Columns) -> Text {
  var student = Student("(1 2)", terminals.lowest(columns))
  student.press(field.keys + paste(typed) + "\r")
  student.read().panel(field.title).unspaced()
}

test "the first point that's met a second time is named" (
  drawn: [FewPoints; 7],
  between: Length,
  columns: Columns,
) {
  // Seven of six points must repeat. The ones between them are all different.
  var points = drawn.map(point => Int(point))
  points = points[..1] + List.filled_by(between, at => at + 7) + points[1..]
  var met = Set<Int>()
  repeated = points.first_where(point => not met.add(point)) else panic("none repeats")

  typed = "(1 2), (" + points.map(point => "{point}").join(" ") + ")"
  reason = "Point {repeated} is repeated in the cycle ({points[0]}"
  expect refusal(each(Field.all), typed, columns).contains(unspaced(reason))
}

test "a number of any length leaves room for what's wrong with it" (
  length: Length,
  columns: Columns,
) {
  (zeros, nines) = ("0".repeat(length + 1), "9".repeat(length + 19))
  (typed, reason) = each(
    ("(1 {zeros})", "can't be a point."),
    ("(1 {nines})", "can't be a point."),
    ("(1 2), (1{zeros})", "could be one point or several."),
    ("(1{"2".repeat(length + 2)})", "Point 2 is repeated"),
  )

  expect refusal(each(Field.all), typed, columns).contains(unspaced(reason))
}

test "a permutation of any length leaves room to say that it isn't in the group" (
  length: Length,
  columns: Columns,
) {
  field = each(Field.filter, Field.quotient_filter)
  expect refusal(field, cycle(length + 3), columns).contains(unspaced("Not in this group: (1 2 3"))
}

test "any name from a quotient's rows is refused as a name, whatever else is wrong" (
  length: Length,
  columns: Columns,
  choices: [u8; 3],
) {
  // Six quotients use every letter, and then the first again.
  descent = "{end}\r/".repeat(each(1..=6))
  var reader = Student("(1 2)"), asker = Student("(1 2)", terminals.lowest(columns))
  reader.press(descent)
  names = reader.read_whole().panels()[0].rows().flat_map(row => [row["Name"], row["Generators"]])

  others: List<Text> = ["", "(1 2), ", ",", "(1 1)", "(0 1), ", "(1 ", "é", cycle(length + 3)]
  (before, after) = (others[choices[0] % others.size], others[choices[1] % others.size])
  asker.press("{descent}e" + paste(before + names[choices[2] % names.size] + after) + "\r")
  reason = "Leave out the subgroup's name, and type only the permutation."
  expect asker.read().panel("Contains").unspaced().ends_with(unspaced(reason))
}
