// Choosing a group. pasting.tests and refusals.tests say more about its field.
import ../keys { clear_field, ctrl, down, escape, home }
import ../samples { s4 }
import ../student { Student }

test "typed permutations lead to their subgroups" {
  screen = Student.at_start().after("(12), (123)\r").text()
  expect screen.contains("G ≅ S3, order 6, generated by (1 2), (1 2 3)")
  expect screen.contains("6 subgroups")
  expect screen.contains("H2 3 C3 normal abelian cyclic maximal Sylow (1 2 3)")
  expect screen.contains("H3 2 C2 abelian cyclic maximal Sylow (1 2)")
  expect screen.contains("H6 1 C1 normal abelian cyclic e")
}

test "each example is the group that its title says" {
  example = each(Example.all)
  screen = Student.at_start().after(down.repeat(Int(example) + 1) + "\r").text()
  expect screen.contains("G ≅ {example.title.cut(',').0},")
}

test "on coming back to the field, the cursor is at its end" {
  expect Student.at_start().after("(1 2){home}\rg, e").text().contains("│ > (1 2), e │")
}

test "the old group stays until a new one is accepted" {
  expect Student(s4).after("g(\r{escape}").text().contains("G ≅ S4")
  expect Student(s4).after("g, (4 5)\r").text().contains("G ≅ S5")
}

test "on coming back to the field, refused text is still there, but its refusal isn't" {
  var student = Student(s4).after("g{clear_field}(1 1)\r")
  expect student.shows("Point 1 is repeated")
  student.press(escape)
  expect student.read() == Student(s4).read()
  student.press("g")
  expect student.text().contains("│ > (1 1) │") and not student.shows("repeated")
}

test "a short refusal doesn't move the examples" {
  var student = Student.at_start()
  examples = student.read().panel("Examples")
  student.press("(1 1)\r")
  expect student.shows("Point 1 is repeated") and student.read().panel("Examples") == examples
}

test "Ctrl with H, A, E, B and F deletes and moves in the field" {
  var student = Student.at_start()
  student.press("1 2), (3 5{ctrl('h')}4)")
  student.press("{ctrl('a')}(")
  student.press(ctrl('e') + ctrl('b').repeat(2) + ctrl('f') + " 5")
  expect student.text().contains("│ > (1 2), (3 4 5) │")
  student.press("\r")
  expect student.shows("G ≅ C6,") and student.title() == "4 subgroups"
}
