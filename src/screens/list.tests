// The filters on properties and order. contents.tests has the one on elements.
import ../keys { backspace, escape, paste }
import ../samples { s4 }
import ../student { Student }

test "a property's key requires it, then excludes it, and then ignores it" {
  (key, label, count) = each(
    ("n", "normal", 4),
    ("a", "abelian", 21),
    ("c", "cyclic", 17),
    ("m", "maximal", 8),
    ("s", "Sylow", 7),
  )

  once = Student(s4).after(key).text()
  expect once.contains("[{label}]") and once.contains(" {count} of 30 subgroups")
  twice = Student(s4).after(key.repeat(2)).text()
  expect twice.contains("[not {label}]") and twice.contains(" {30 - count} of 30 subgroups")
  expect Student(s4).after(key.repeat(3)).text().contains("╭ 30 subgroups")
}

test "filters on size and properties combine, and x clears them" {
  expect Student(s4).after("o4\r").text().contains(" 7 of 30")
  expect Student(s4).after("o4-8\r").text().contains(" 14 of 30")
  expect Student(s4).after("cco4\r").text().contains(" 4 of 30")
  expect Student(s4).after("o4\rccnn").text().contains(" 3 of 30")
  expect Student(s4).after("o4\rccnnx").text().contains("╭ 30 subgroups")
}

test "A4 has no subgroup of order 6" {
  expect Student("(123), (234)").after("o6\r").text().contains("No subgroup matches")
}

test "Enter opens nothing when no subgroup matches" {
  expect Student(s4).after("o5\r\r").text().contains("No subgroup matches")
}

test "a size that's refused or canceled leaves the filter as it was" {
  expect Student(s4).after("o4\ronq\r").text().contains("isn't a number")
  expect Student(s4).after("o4\ronq\r{escape}").text() == Student(s4).after("o4\r").text()
}

// The field for orders, and then any reason for refusing what's in it.
fn Student.orders_field(edit self) -> List<Text> { @read().panel("How many").texts()[1..] }

test "the field for orders opens empty, and entering nothing turns just that filter off" {
  var student = Student(s4).after("no4-8\r")
  expect student.names() == "H13"
  student.press("o")
  expect student.orders_field() == [""]
  student.press("\r")
  expect student.names() == "H1 H2 H13 H30"
}

test "a refused range can be mended, and its refusal stays until Enter" {
  refusal = "That isn't a number or a rising range."
  var student = Student(s4).after("o4\ro12-4\r")
  expect student.orders_field() == ["12-4", refusal] and student.title() == "7 of 30 subgroups"
  student.press(backspace)
  expect student.orders_field() == ["12-", refusal]
  student.press("\r")
  expect student.names() == "H1 H2" and student.shows("[order 12 or more]")
}

test "in the field for orders, a pasted line break is a blank" {
  var student = Student(s4).after("o" + paste("4-\n8\n"))
  expect student.orders_field() == ["4- 8"]
  student.press("\r")
  expect student.title() == "14 of 30 subgroups"
}
