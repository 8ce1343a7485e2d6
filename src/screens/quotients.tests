// Opening a quotient, which has the same screens as any group.
import ../keys { down }
import ../samples { s4 }
import ../student { Student }

test "of S4's subgroups, just the four with no other conjugate offer a quotient" {
  number = each(1..=30)
  is_normal = [1, 2, 13, 30].has(number)
  opened = down.repeat(number - 1) + "\r"
  expect Student(s4).after(opened).text().contains("No conjugate but itself") == is_normal
  expect Student(s4).after(opened).text().contains("not normal") == not is_normal

  keys = opened + each("", "c")
  expect Student(s4).after(keys).text().contains("/ quotient") == is_normal
  expect Student(s4).after("{keys}/").text().contains("G/H{number} ≅") == is_normal
}

test "a quotient is explored like any group, and its elements are cosets" {
  keys = "no4\r\r/"
  list = Student(s4).after(keys).text()
  expect list.contains("G/H13 ≅ S3, order 6, made of the cosets of H13 in G")
  expect list.contains("╭ 6 subgroups")

  swap = Student(s4).after("{keys}o2\r\r").text()
  expect swap.contains("generators: (1 2)H13 │") and swap.contains("3 conjugates")
  expect swap.contains("(1 2)H13, order 2: (1 2), (3 4), (1 3 2 4), (1 4 2 3) │")
  expect Student(s4).after("{keys}o3\r\r/").text().contains("(G/H13)/J2 ≅ C2")
}

test "Q8 over its center is C2×C2, though it has no such subgroup" {
  expect Student("(1234)(5678), (1537)(2846)").after("o2\r\r/").text().contains("G/H5 ≅ C2×C2")
}

test "the first walk in README.md goes as it says" {
  var student = Student.at_start().after("{s4}\r")
  expect student.shows("G ≅ S4") and student.title() == "30 subgroups"
  student.press("n")
  expect student.names() == "H1 H2 H13 H30"
  student.press("{down}\r")
  expect student.shows("H2 ≅ A4")
  student.press("\r")
  expect student.shows("H13 ≅ C2×C2")
  student.press("c")
  expect student.shows("H13 splits G into 6 cosets")
  student.press("/")
  expect student.shows("G/H13 ≅ S3")
}
