import ../keys { end }
import ../samples { s5 }
import ../student { Student }

test "the cosets that differ between the sides are marked" {
  screen = Student("(12), (123)").after("o2\r\rc").text()
  expect screen.contains("H3 splits G into 3 cosets of 2 elements\nH3 isn't normal")
  expect screen.contains("│eH3: e, (1 2) ││H3e: e, (1 2) │")
  expect screen.contains("│(1 3)H3*: (1 3), (1 2 3) ││H3(1 3)*: (1 3), (1 3 2) │")
  expect screen.contains("│(2 3)H3*: (2 3), (1 3 2) ││H3(2 3)*: (2 3), (1 2 3) │")
}

test "a normal subgroup has the same cosets on both sides" {
  screen = Student("(12), (123)").after("o3\r\rc").text()
  expect screen.contains("as H2 is normal") and not screen.contains("*")
}

test "each side's cosets scroll to the last one" {
  keys = "o1\r\rc"
  expect Student(s5).after("{keys}{end}").text().contains("(1 5 4 3 2)H156:")
  expect Student(s5).after("{keys}\t{end}").text().contains("H156(1 5 4 3 2):")
}

test "a second Tab comes back to the left cosets, which scroll by themselves" {
  screen = Student(s5).after("{end}\rc\t\t{end}").read()
  expect screen.lines[0].starts_with("G › H156 › cosets ")
  expect screen.panel("Left").sections().last() == "(1 5 4 3 2)H156: (1 5 4 3 2)"
  expect screen.panel("Right").sections()[0] == "H156e: e"
}
