// Walks that a worksheet might ask for. tour.tests compares every page of relatives with the model.
import ../keys { down, end, escape, home, shift_tab }
import ../samples { s4, s5 }
import ../student { Student }
import ../terminals

// The keys that open a subgroup from an unfiltered list, by the number in its name.
fn open(number: Int) -> Text { home + down.repeat(number - 1) + "\r" }

// The names of the subgroups above, each with its yes or no.
fn Student.above(edit self) -> List<Text> {
  panel = @read().panels().first_where(shown => shown.title.ends_with("above"))
    else panic("the list isn't shown")
  panel.rows().map(row => "{row["Name"]} {row.values()[3]}")
}

test "r shows the relatives of S4's (1 2 3), and the two subgroups above it" {
  var reader = Student(s4).after(open(17))
  expect reader.shows("generators: (1 2 3) ") and reader.shows("r relatives")

  reader.press("r")
  expect reader.trail() == "G › H17 › relatives" and reader.selection() == "Normalizer"
  expect reader.names() == "H6 H17 H17 H30 H30 H2"
  expect reader.read().panel("Relatives").texts()[..2]
    == ["Role Name Order Index Type Generators", "Normalizer H6 6 4 S3 (1 2), (1 3)"]
  expect reader.shows("╭ 2 smallest subgroups above ") and reader.above() == ["H2 no", "H6 yes"]
}

test "being normal in each subgroup above doesn't make a subgroup normal" {
  var reader = Student(s4).after(open(27))
  page = reader.read()
  expect reader.shows("generators: (1 2)(3 4) ") and reader.shows("(not normal")

  reader.press("r")
  expect reader.names() == "H3 H3 H27 H30 H30 H13"
  expect reader.above() == ["H10 yes", "H13 yes", "H14 yes"]

  reader.press("{escape}/")
  expect reader.read() == page
}

test "S4's derived series can be followed down, and back" {
  var reader = Student(s4).after("\rr")
  expect reader.names() == "H1 H30 H30 H2 H1 H1"
  expect reader.shows("Nothing is above") and reader.above().is_empty()

  to_commutator = down.repeat(3) + "\rr"
  reader.press(to_commutator)
  expect reader.trail() == "G › H1 › relatives › H2 › relatives"
  expect reader.names() == "H1 H30 H30 H13 H2 H2"

  reader.press(to_commutator)
  expect reader.names() == "H1 H13 H13 H30 H13 H13"

  reader.press(escape + escape)
  expect reader.trail() == "G › H1 › relatives › H2 › relatives"
  expect reader.selection() == "Commutator"
}

test "Shift-Tab goes round to the subgroups above, and Enter opens the selected one" {
  var reader = Student(s4).after("{open(21)}r{shift_tab}{end}\r")
  expect reader.trail() == "G › H21 › relatives › H10"
}

test "a filter hides no relative, and is still set on going back" {
  var reader = Student(s4).after("o8\r\rr")
  expect reader.names() == "H3 H27 H27 H27 H13 H1" and reader.above() == ["H1 no"]

  reader.press(escape + escape)
  expect reader.names() == "H3 H4 H5"
}

test "the normalizer of S5's (1 2 3 4 5) is F20, and only a D5 is above it" {
  var reader = Student(s5).after(open(80))
  expect reader.shows("generators: (1 2 3 4 5) ")

  reader.press("r")
  expect reader.names() == "H11 H80 H80 H156 H156 H2" and reader.above() == ["H32 yes"]
  expect reader.read().panels()[0].texts()[1].starts_with("Normalizer H11 20 6 F20 ")
  expect reader.read().panels()[1].texts()[1].starts_with("H32 10 D5 yes ")
}

test "at 40 by 12, the last of the 41 subgroups above S5's trivial one can be read and opened" {
  var reader = Student(s5, size: (40, 12)).after(open(156) + "r\t")
  expect reader.shows("╭ 41 smallest subgroups above ") and reader.selection() == "H80"

  reader.press(end)
  expect reader.selection() == "H155" and reader.above().last() == "H155 yes"

  page = reader.read()
  reader.press("\r")
  expect reader.shows("H155 ≅ C2, order 2")

  reader.press(escape)
  expect reader.selection() == "H155" and reader.read() == page
}

test "on the smallest terminals too, the page says that nothing is above the whole group" {
  var reader = Student(s4, size: each(terminals.smallest)).after("\rr\t")
  expect reader.shows("Nothing is above the whole group.")
}

test "in D4 over its center, the relatives are the quotient's, and J2 comes from H2" {
  var reader = Student("(1 2 3 4), (1 3)").after("\rr")
  expect reader.names() == "H1 H8 H8 H8 H1 H1"

  reader.press("{down}{down}\r/{open(2)}r")
  expect reader.trail() == "G › H1 › relatives › H8 › G/H8 › J2 › relatives"
  expect reader.names() == "J1 J1 J2 J5 J2 J2" and reader.above() == ["J1 yes"]
  expect reader.shows("J2 = H2/H8 ")
}

test "in a quotient of a quotient, a subgroup's source goes back one step" {
  var reader = Student(s4).after("{open(13)}/{open(3)}r")
  expect reader.names() == "J3 J3 J3 J6 J6 J1" and reader.above() == ["J1 no"]
  expect reader.shows("J3 = H3/H13 ")

  reader.press("{escape}{escape}{open(2)}/{open(2)}r")
  expect reader.names() == "L1 L1 L2 L2 L2 L2" and reader.shows("L2 = J2/J2 ")
}

test "the trivial group is all of its own relatives, and Enter opens it" {
  var reader = Student("e").after("\rr")
  expect reader.names() == "H1 H1 H1 H1 H1 H1" and reader.shows("Nothing is above")

  reader.press("\t\r")  // There's nothing to open in that list.
  expect reader.trail() == "G › H1 › relatives"

  reader.press("\t{end}\r")
  expect reader.trail() == "G › H1 › relatives › H1"
}

test "the selected role is explained while its list has the focus" {
  (row, sentence) = each(
    (0, "The normalizer is every g in the whole group for which gH17g⁻¹ is H17."),
    (1, "The centralizer is every g in the whole group that commutes with all of H17."),
    (2, "The center is every element of H17 that commutes with all of H17."),
    (3, "The commutator is generated by every aba⁻¹b⁻¹, for a and b in H17."),
    (4, "The core is the largest subgroup of H17 that's normal in the whole group."),
    (5, "The normal closure is the smallest normal subgroup that contains H17."),
  )

  var reader = Student(s4).after(open(17) + "r" + down.repeat(row))
  expect reader.shows(sentence)
  reader.press("\t")
  expect not reader.shows("The ") and reader.shows("says whether H17 is normal in that subgroup")
}

test "r does nothing on the list, the cosets or the relatives, or in a dialog" {
  keys = each("", "\rc", "\rr", "\r?", "o8\r\r\tb")
  expect Student(s4).after("{keys}r").read() == Student(s4).after(keys).read()
}

test "only an opened subgroup's keys open its cosets and its quotient" {
  expect Student(s4).after("\rrc/").read() == Student(s4).after("\rr").read()
}

test "at 80 columns, an opened subgroup's hints keep each key beside its meaning" {
  lines = Student(s4).after(open(each(1, 3, 30)) + "\t".repeat(each(0..3))).read().lines
  expect lines[23].ends_with("q quit") and lines[22..].any(line => line.contains("r relatives"))
}
