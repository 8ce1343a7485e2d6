import ../helpers { images }
import ../keys { down, end, escape, shift_tab }
import ../model
import ../notation
import ../samples { polygon, s4, s5 }
import ../student { Student }
import ../terminals

test "an opened subgroup shows its elements, largest proper subgroups and conjugates" {
  screen = Student(s4).after("o6\r\r").text()
  expect screen.contains("H6 ≅ S3, order 6, index 4 in G")
  expect screen.contains("maximal (not normal")
  expect screen.contains("generators: (1 2), (1 3) │")
  expect screen.contains(
    "order 1: e │\n│order 2: (1 2), (1 3), (2 3) │\n│order 3: (1 2 3), (1 3 2) │"
  )
  expect screen.contains("4 largest proper subgroups") and screen.contains("3 C3 (1 2 3)")
  expect screen.contains("4 conjugates") and screen.contains("H7 (3 4) (1 2), (1 4)")
}

test "Enter descends as far as the trivial subgroup" {
  screen = Student(s4).after("\r".repeat(9)).text()
  expect screen.starts_with("G › H1 › H2 › H13 › H27 › H30 ? help\n")
  expect screen.contains("0 largest proper subgroups")
    and screen.contains("No conjugate but itself")
}

// The text between two marks on a screen.
fn between(screen: Str, before: Str, after: Str) -> Text {
  rest = screen.cut_text(before).1 else panic("the screen doesn't show {before}")
  rest.cut_text(after).0
}

test "the generators on the screen produce exactly the elements on the screen" {
  screen = Student(s4, size: (200, 40)).after(down.repeat(each(0..30)) + "\r").text()
  generators = notation.read_all(between(screen, "generators:", "│"))
  rows = screen.lines().filter(line => line.starts_with("│order "))
  listed = notation.read_all(rows.map(row => between(row, ":", "│")).join(","))
  expect model.combinations(generators.map(generator => images(generator)))
    == listed.map(element => images(element)).sorted()
}

test "all of a large subgroup's elements can be scrolled to" {
  expect not Student(s5).after("\r").text().contains("(1 5 4)(2 3)")
  expect Student(s5).after("\r\t\t" + down.repeat(30)).text().contains("(1 5 4)(2 3)")
}

test "a generator that's longer than the screen hides nothing, and scrolls to its end" {
  swaps = List.filled_by(300, at => "({2 * at + 1} {2 * at + 2})").join("")
  var student = Student(swaps).after("\r")
  expect student.text().contains("H2 1 C1 e")

  student.press("\t\t" + down.repeat(38))
  scrolled = student.text()
  expect scrolled.contains("600)") and scrolled.contains("order 1: e")
}

test "long relabelings leave room for the largest proper subgroups" {
  (corners, number, below) = each((24, 29, [43, 49, 61]), (60, 87, [119, 134, 164]))
  screen = Student(polygon(corners)).after(down.repeat(number - 1) + "\r").text()
  expect screen.contains("╭ 3 largest proper subgroups ") and screen.contains("│H{number} e ")
  for inner in below { expect screen.contains("│H{inner} 2 C2 ") }
}

test "a relabeling is shown in full where there's room for it" {
  screen = Student(polygon(24), size: (120, 24)).after(down.repeat(28) + "\r").text()
  expect screen.contains("│H30 (1 2 3 4 5 6 7 8 9 10 11 12 13 14 15 16 17 18 19 20 21 22 23 24) ")
  expect screen.contains("│H43 2 C2 ")
}

test "b shows a relabeling that's too long for its row" {
  var student = Student(polygon(24)).after(down.repeat(28) + "\r\t" + down.repeat(4))
  before = student.text()
  expect not before.contains("23 24)")
  student.press("b")
  expect student.text().contains("23 24)") and student.text().contains("H30 = gH29g⁻¹")
  student.press(escape)
  expect student.text() == before
}

test "a short terminal still lists the largest proper subgroups and the conjugates" {
  screen = Student(s4, size: each(terminals.smallest)).after("o8\r\r").text()
  expect screen.contains("│H10 4 ") and screen.contains("│H3 e ")
}

test "on a short terminal, the elements take the lists' place while they have the focus" {
  (there, back) = each(("\t\t", "\t"), (shift_tab, shift_tab))
  var reader = Student(s4, size: (80, 10))
  for (keys, shown) in [("\r", "│H2 "), (there, "│order 1: "), (back, "│H2 ")] {
    reader.press(keys)
    expect reader.read().lines.any(line => line.starts_with(shown))
  }
}

test "a summary that gives way to the lists is whole while the elements have the focus" {
  var student = Student("(1 2), (1 2 3)", size: (40, 12))
  student.press("{end}\r/".repeat(12) + "{down}{down}\r\t")
  expect student.text().contains("Sylow (not …\n╭")
  student.press("\t")
  expect student.text().contains("so it has no quotient)\n╭")
}

test "a subgroup's own row among its conjugates opens nothing, and b opens and closes another's g" {
  var student = Student(s4).after("{down}{down}\r\t\r")
  expect student.trail() == "G › H3"
  student.press(down)
  before = student.read()
  student.press("b")
  expect student.read().panel("H5 = gH3g⁻¹").texts() == ["g = (1 3)"]
  student.press("b")
  expect student.read() == before
}

test "b does nothing where a subgroup has no conjugate but itself" {
  var student = Student(s4).after("{down}\r\t")
  before = student.read()
  student.press("b")
  expect student.trail() == "G › H2" and student.read() == before
}
