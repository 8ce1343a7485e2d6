// The filter on the permutations that a subgroup contains, as the student sees it.
import ./keys { backspace, clear_field, down, end, escape, paste }
import ./samples { s4, s5 }
import ./student { Student }

const dialog = "Contains"

fn Student.ask_for(edit self, typed: Str) { @press("e{clear_field}{typed}\r") }

// The field, and then any reason for refusing what's in it.
fn Student.field(edit self) -> List<Text> { @read().panel(dialog).texts()[1..] }

test "a permutation keeps the subgroups that contain it, however it's written" {
  var student = Student(s4)
  expect student.shows("s Sylow  e contains")
  student.ask_for(each("(1 2 3)", "(2 3 1)", "(123)", "(1 2)(2 3)"))
  expect student.title() == "4 of 30 subgroups" and student.names() == "H1 H2 H6 H17"
  expect student.shows("e [contains (1 2 3)]")
}

test "two permutations aren't the same as their product" {
  var student = Student(s4)
  student.ask_for("(1 2), (3 4)")
  expect student.names() == "H1 H3 H10" and student.shows("e [contains (1 2), (3 4)]")
  student.ask_for("(1 2)(3 4)")
  expect student.names() == "H1 H2 H3 H4 H5 H10 H13 H14 H27"
}

test "the filter on elements combines with the others, and x clears it with them" {
  var student = Student(s4)
  student.ask_for("(1 2)(3 4)")
  student.press("n")
  expect student.names() == "H1 H2 H13"
  student.press("o8\r")
  expect student.title() == "0 of 30 subgroups" and student.shows("No subgroup matches")
  student.press("x")
  expect student.read() == Student(s4).read()
  student.press("e")
  expect student.field() == [""]
}

test "the text can be added to, and going back keeps the filter and the row" {
  var student = Student(s5)
  student.ask_for("(1 2 3 4 5)")
  expect student.names() == "H1 H2 H11 H32 H80"
  student.press("e, (2 5)(3 4)\r")
  expect student.names() == "H1 H2 H11 H32"
  student.press("{end}\r")
  expect student.shows("H32 ≅ D5, order 10")
  student.press(escape)
  expect student.names() == "H1 H2 H11 H32" and student.selection() == "H32"
}

test "a whole permutation has to be in the group, and the first that isn't is named" {
  var student = Student("(1 2 3), (2 3 4)")
  student.ask_for("(1 2)(2 3)")
  expect student.names() == "H1 H3"
  student.ask_for("(1 2 3), (2 1), (1 5)")
  expect student.field() == ["(1 2 3), (2 1), (1 5)", "Not in this group: (1 2)."]
  student.press(escape)
  expect student.names() == "H1 H3"
  student.press("e")
  expect student.field() == ["(1 2)(2 3)"]
}

test "text that can't be read is refused as a new group's is, and can be mended" {
  var student = Student(s4)
  student.ask_for("(1 2 1)")
  expect student.field() == ["(1 2 1)", "Point 1 is repeated in the cycle (1 2 1)."]
  student.press(escape)
  expect student.read() == Student(s4).read()

  student.ask_for("(1 2 3")
  student.press(")\r")
  expect student.names() == "H1 H2 H6 H17"
}

test "the identity keeps every subgroup, and a blank turns just this filter off" {
  var student = Student(s4)
  student.ask_for("e")
  student.press(end)
  expect student.title() == "30 of 30 subgroups" and student.selection() == "H30"
  expect student.shows("s Sylow  e [contains e]")
  student.press("n")
  student.ask_for(each("", "  "))
  expect student.names() == "H1 H2 H13 H30" and not student.shows("[contains")
}

test "Enter selects the first row, and Esc keeps the one that was selected" {
  var student = Student(s4)
  student.press("{down}{down}e(1 2){escape}")
  expect student.selection() == "H3" and student.title() == "30 subgroups"
  student.ask_for(each("(1 2)", ""))
  expect student.selection() == "H1"
}

test "permutations can be pasted one to a line" {
  var student = Student(s4)
  student.press("e" + paste("(3 4)\r\n(1 2)\r\n") + "\r")
  expect student.names() == "H1 H3 H10" and student.shows("e [contains (3 4), (1 2)]")
}

test "a pasted line can be added to the text that's in force" {
  var student = Student(s4)
  student.ask_for("(1 2)")
  student.press("e" + paste("\n(3 4)"))
  expect student.field() == ["(1 2), (3 4)"]
  student.press("\r")
  expect student.names() == "H1 H3 H10" and student.shows("e [contains (1 2), (3 4)]")
}

test "a quotient starts without the filter, and there a permutation stands for its coset" {
  var student = Student(s4)
  student.ask_for("(1 2)(3 4), (1 3)(2 4)")
  student.press("{end}\r/")
  expect student.shows("G/H13 ≅ S3") and student.title() == "6 subgroups"
  student.ask_for("(3 4), (1 3)(2 4)")
  expect student.names() == "J1 J3" and student.shows("e [contains (3 4), (1 3)(2 4)]")
  student.ask_for("(1 5)")
  expect student.field() == ["Each stands for its coset.", "(1 5)", "Not in this group: (1 5)."]
  student.press(escape.repeat(3))
  expect student.names() == "H1 H2 H3 H4 H5 H13"
}

const leave_out_name = "Leave out the subgroup's name, and type only the permutation."

test "a coset's name is refused with what to leave out, and can be mended" {
  var student = Student(s4)
  student.press("no4\r\r/")
  student.ask_for("(1 2)H13")
  expect student.field()[1..] == ["(1 2)H13", leave_out_name]
  student.press(backspace.repeat(3) + "\r")
  expect student.names() == "J1 J3"
}

test "a refusal replaces the one before, and is gone when the field opens again" {
  var student = Student(s4).after("no4\r\r/e(1 2)H13\r")
  expect student.field()[1..] == ["(1 2)H13", leave_out_name]
  student.press("{clear_field}(1 5)\r")
  expect student.field()[1..] == ["(1 5)", "Not in this group: (1 5)."]
  student.press("{escape}e")
  expect student.field()[1..] == [""]
}

test "in a further quotient, a coset's name is refused before any other reason" {
  var student = Student(s4)
  student.press("no4\r\r/o3\r\r/")
  expect student.shows("(G/H13)/J2 ≅ C2")
  typed = each("(1 2)H13J2", "eH13J2", "(1 1)H13", "(1 5), (1 2)N1")
  student.ask_for(typed)
  expect student.field()[1..] == [typed, leave_out_name]
}

test "a near miss for a name, or a name outside a quotient, is refused as any stray text is" {
  (keys, typed) = each(
    ("e", "(1 2)H13"),
    ("g{clear_field}", "(1 2)H13"),
    ("no4\r\r/g{clear_field}", "(1 2)H13"),
    ("no4\r\r/e", "(1 2)H 13"),
    ("no4\r\r/e", "(1 2)h13"),
    ("no4\r\r/e", "(1 2)K4"),
    ("no4\r\r/e", "(1 2)H"),
  )

  var student = Student(s4)
  student.press("{keys}{typed}\r")
  expect student.shows("Expected a comma before the next permutation.")
}

test "e does nothing outside the list" {
  var student = Student(s4)
  student.press(each("\r", "\rc", "\rr", "?"))
  before = student.read()
  student.press("e")
  expect student.read() == before
}
