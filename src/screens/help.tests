import ../keys { down, end, escape, page_down }
import ../samples { s4 }
import ../student { Student }

test "the help opens over a page, and Esc closes only the help" {
  expect Student(s4).after("\r?").text().contains("Applied from right to left")
  expect Student(s4).after("\r?{escape}").text() == Student(s4).after("\r").text()
}

test "the help explains r, and opens over the relatives too" {
  expect Student(s4).after("\rr?").text().contains("│ r In a subgroup, open its relatives")
}

test "the help explains e, and fits at 80 by 24" {
  screen = Student(s4).after("?").text()
  expect screen.contains("│ e In the list, keep the subgroups that contain")
  expect screen.contains("isn't recognized")
}

test "the help scrolls to its end on a short terminal" {
  keys = each(down.repeat(30), end, page_down.repeat(5))
  expect not Student(s4, size: (80, 10)).after("?").text().contains("isn't recognized")
  expect Student(s4, size: (80, 10)).after("?{keys}").text().contains("isn't recognized")
}
