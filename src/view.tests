import ./helpers { images }
import ./keys { backspace, down, end, escape, home, page_down, shift_tab }
import ./model
import ./notation
import ./samples { polygon, s4, s5 }
import ./student { Student }
import ./terminals

test "typed permutations lead to their subgroups" {
  screen = Student.at_start().after("(12), (123)\r").text()
  expect screen.contains("G ≅ S3, order 6, generated by (1 2), (1 2 3)")
  expect screen.contains("6 subgroups")
  expect screen.contains("H2 3 C3 normal abelian cyclic maximal Sylow (1 2 3)")
  expect screen.contains("H3 2 C2 abelian cyclic maximal Sylow (1 2)")
  expect screen.contains("H6 1 C1 normal abelian cyclic e")
}

test "on coming back to the field, the cursor is at its end" {
  expect Student.at_start().after("(1 2){home}\rg, e").text().contains("│ > (1 2), e │")
}

test "each example is the group that its title says" {
  example = each(start.Example.all)
  screen = Student.at_start().after(down.repeat(Int(example) + 1) + "\r").text()
  expect screen.contains("G ≅ {example.title.cut(',').0},")
}

test "the old group stays until a new one is accepted" {
  expect Student(s4).after("g(\r{escape}").text().contains("G ≅ S4")
  expect Student(s4).after("g, (4 5)\r").text().contains("G ≅ S5")
}

test "a property's key requires it, then excludes it, and then ignores it" {
  (key, label, count) = each(
    ("n", "normal", 4),
    ("a", "abelian", 21),
    ("c", "cyclic", 17),
    ("m", "maximal", 8),
    ("s", "Sylow", 7),
  )

  once = Student(s4).after(key).text()
  expect once.contains("[{label}]") and once.contains(" {count} of 30 subgroups")
  twice = Student(s4).after(key.repeat(2)).text()
  expect twice.contains("[not {label}]") and twice.contains(" {30 - count} of 30 subgroups")
  expect Student(s4).after(key.repeat(3)).text().contains("╭ 30 subgroups")
}

test "filters on size and properties combine, and x clears them" {
  expect Student(s4).after("o4\r").text().contains(" 7 of 30")
  expect Student(s4).after("o4-8\r").text().contains(" 14 of 30")
  expect Student(s4).after("cco4\r").text().contains(" 4 of 30")
  expect Student(s4).after("o4\rccnn").text().contains(" 3 of 30")
  expect Student(s4).after("o4\rccnnx").text().contains("╭ 30 subgroups")
}

test "A4 has no subgroup of order 6" {
  expect Student("(123), (234)").after("o6\r").text().contains("No subgroup matches")
}

test "a size that's refused or canceled leaves the filter as it was" {
  expect Student(s4).after("o4\ronq\r").text().contains("isn't a number")
  expect Student(s4).after("o4\ronq\r{escape}").text() == Student(s4).after("o4\r").text()
}

test "an opened subgroup shows its elements, largest proper subgroups and conjugates" {
  screen = Student(s4).after("o6\r\r").text()
  expect screen.contains("H6 ≅ S3, order 6, index 4 in G")
  expect screen.contains("maximal (not normal")
  expect screen.contains("generators: (1 2), (1 3) │")
  expect screen.contains(
    "order 1: e │\n│order 2: (1 2), (1 3), (2 3) │\n│order 3: (1 2 3), (1 3 2) │"
  )
  expect screen.contains("4 largest proper subgroups") and screen.contains("3 C3 (1 2 3)")
  expect screen.contains("4 conjugates") and screen.contains("H7 (3 4) (1 2), (1 4)")
}

test "Enter descends as far as the trivial subgroup" {
  screen = Student(s4).after("\r".repeat(9)).text()
  expect screen.starts_with("G › H1 › H2 › H13 › H27 › H30 ? help\n")
  expect screen.contains("0 largest proper subgroups")
    and screen.contains("No conjugate but itself")
}

test "a trail that doesn't fit drops whole steps, and says so" {
  var student = Student(s5, size: (40, 12)).after("\r".repeat(6) + "c")
  expect student.text().starts_with("… › H101 › H141 › H156 › cosets ? help\n")
  student.press(escape.repeat(3))
  expect student.text().starts_with("G › H1 › H2 › H24 › H101 ? help\n")
}

test "a last step that's too long by itself keeps its end" {
  var student = Student("(1 2)", size: (40, 12)).after("{end}\r/".repeat(8))
  expect student.text().starts_with("…/H2)/J2)/L2)/M2)/N2)/H2)/J2)/L2 ? help\n")
}

test "going back restores the filter, the focus and the selection" {
  keys =
    each("o8\r{down}", "o8\r\r{down}", "o8\r\r\t{down}", "o2\r\rr{down}", "o2\r\rr{end}\t{down}")
  before = Student(s4).after(keys).look()
  expect Student(s4).after("{keys}\r").look().text() != before.text()
  after = Student(s4).after("{keys}\r{each(escape, backspace)}").look()
  expect after.text() == before.text() and ui.highlighted_text(after) == ui.highlighted_text(before)
}

test "Enter opens the selected conjugate after a look at the cosets" {
  expect Student(s4).after("o8\r\r\t{down}c{escape}\r").text().starts_with("G › H3 › H5 ")
}

test "Enter opens nothing when no subgroup matches" {
  expect Student(s4).after("o5\r\r").text().contains("No subgroup matches")
}

test "all of a large subgroup's elements can be scrolled to" {
  expect not Student(s5).after("\r").text().contains("(1 5 4)(2 3)")
  expect Student(s5).after("\r\t\t" + down.repeat(30)).text().contains("(1 5 4)(2 3)")
}

test "the cosets that differ between the sides are marked" {
  screen = Student("(12), (123)").after("o2\r\rc").text()
  expect screen.contains("H3 splits G into 3 cosets of 2 elements\nH3 isn't normal")
  expect screen.contains("│eH3: e, (1 2) ││H3e: e, (1 2) │")
  expect screen.contains("│(1 3)H3*: (1 3), (1 2 3) ││H3(1 3)*: (1 3), (1 3 2) │")
  expect screen.contains("│(2 3)H3*: (2 3), (1 3 2) ││H3(2 3)*: (2 3), (1 2 3) │")
}

test "a normal subgroup has the same cosets on both sides" {
  screen = Student("(12), (123)").after("o3\r\rc").text()
  expect screen.contains("as H2 is normal") and not screen.contains("*")
}

test "each side's cosets scroll to the last one" {
  keys = "o1\r\rc"
  expect Student(s5).after("{keys}{end}").text().contains("(1 5 4 3 2)H156:")
  expect Student(s5).after("{keys}\t{end}").text().contains("H156(1 5 4 3 2):")
}

test "of S4's subgroups, just the four with no other conjugate offer a quotient" {
  number = each(1..=30)
  is_normal = [1, 2, 13, 30].has(number)
  opened = down.repeat(number - 1) + "\r"
  expect Student(s4).after(opened).text().contains("No conjugate but itself") == is_normal
  expect Student(s4).after(opened).text().contains("not normal") == not is_normal

  keys = opened + each("", "c")
  expect Student(s4).after(keys).text().contains("/ quotient") == is_normal
  expect Student(s4).after("{keys}/").text().contains("G/H{number} ≅") == is_normal
}

test "a quotient is explored like any group, and its elements are cosets" {
  keys = "no4\r\r/"
  list = Student(s4).after(keys).text()
  expect list.contains("G/H13 ≅ S3, order 6, made of the cosets of H13 in G")
  expect list.contains("╭ 6 subgroups")

  swap = Student(s4).after("{keys}o2\r\r").text()
  expect swap.contains("generators: (1 2)H13 │") and swap.contains("3 conjugates")
  expect swap.contains("(1 2)H13, order 2: (1 2), (3 4), (1 3 2 4), (1 4 2 3) │")
  expect Student(s4).after("{keys}o3\r\r/").text().contains("(G/H13)/J2 ≅ C2")
}

test "Q8 over its center is C2×C2, though it has no such subgroup" {
  expect Student("(1234)(5678), (1537)(2846)").after("o2\r\r/").text().contains("G/H5 ≅ C2×C2")
}

test "the help opens over a page, and Esc closes only the help" {
  expect Student(s4).after("\r?").text().contains("Applied from right to left")
  expect Student(s4).after("\r?{escape}").text() == Student(s4).after("\r").text()
}

test "the help explains r, and opens over the relatives too" {
  expect Student(s4).after("\rr?").text().contains("│ r In a subgroup, open its relatives")
}

test "the help explains e, and fits at 80 by 24" {
  screen = Student(s4).after("?").text()
  expect screen.contains("│ e In the list, keep the subgroups that contain")
  expect screen.contains("isn't recognized")
}

test "the help scrolls to its end on a short terminal" {
  keys = each(down.repeat(30), end, page_down.repeat(5))
  expect not Student(s4, size: (80, 10)).after("?").text().contains("isn't recognized")
  expect Student(s4, size: (80, 10)).after("?{keys}").text().contains("isn't recognized")
}

type Columns = Int where 1 <= it <= 120
type Rows = Int where 1 <= it <= 40

test "any walk on any terminal stays on pages that fit their subgroups" (
  example: start.Example,
  columns: Columns,
  rows: Rows,
  choices: [u8; 40],
) {
  var student = Student(example.permutations, (columns, rows)).after("\r")
  for choice in choices {
    _ = student.look()
    visit = student.app.trail[student.app.trail.size - 1]
    if visit.page is :subgroup(page) {
      expect visit.catalog.facts[page.position].properties.has(:normal)
        == (page.conjugates.size == 1)
      expect page.maximal == visit.catalog.lattice.maximal_in(page.position)
    }

    var events = student.session.active_events().filter(event => event != :key(:char('q'), :plain))

    // A session doesn't list the keys that our own field takes.
    if student.app.is_choosing_group
        or (visit.page is :list(list_page) and list_page.contents_draft is not none) {
      events += [:key(:char('e'), :plain), :key(:backspace, :plain)]
    }

    student.session.send_event(events[choice % events.size])
  }
}

// The page, the panel that has the focus, and the row that's selected in it.
fn Student.place(edit self) -> (Size, Text?, Text) {
  frame = @look()
  (@app.trail.size, @session.focused_name(), ui.highlighted_text(frame))
}

table Move   | keys: Str {
  next       | "\t"
  previous   | shift_tab
  lower      | down
  open       | "\r"
  cosets     | "c"
  relatives  | "r"
  quotient   | "/"
  help       | "?"
  regenerate | "g"
}

test "however a page is left, Esc comes back to the same panel and row" (
  example: start.Example,
  moves: [Move; 12],
) {
  var student = Student(example.permutations).after("{down}\r")
  var left_from = List<(Size, Text?, Text)>()
  for move in moves {
    before = student.place()
    student.press(move.keys)
    after = student.place()
    if move is :help | :regenerate {
      student.press(escape)
      expect student.place() == before
    } else if after.0 > before.0 {
      expect ["maximal", "left", "roles", "subgroups"].any(first => after.1 == first)
      left_from.push(before)
    }
  }

  for before in reverse left_from {
    student.press(escape)
    expect student.place() == before
  }
}

// With fewer columns, the hint about help leaves the trail none.
type TrailColumns = Int where 9 <= it <= 60

test "on any walk, the trail is whole, or it says that it's cut and keeps all that it can" (
  moves: [u8; 24],
  columns: TrailColumns,
) {
  room = columns - "  ? help".size
  var cramped = Student(s4, (columns, 24))
  var roomy = Student(s4, (600, 10))
  for move in moves {
    keys = ["\r", "{end}\r", "/", "c"][move % 4]
    cramped.press(keys)
    roomy.press(keys)

    // All the ways that the trail may be written, from the best to the worst.
    whole = roomy.trail()
    steps = whole.split_text(" › ").list()
    last = steps[steps.size - 1]
    allowed = [whole]
      + List.filled_by(steps.size - 1, dropped => "… › " + steps[dropped + 1..].join(" › "))
      + List.filled_by(last.size + 1, dropped => "…{last[dropped..]}")
    expect allowed.first_where(text => text.char_count() <= room) == cramped.trail()
  }
}

// The text between two marks on a screen.
fn between(screen: Str, before: Str, after: Str) -> Text {
  rest = screen.cut_text(before).1 else panic("the screen doesn't show {before}")
  rest.cut_text(after).0
}

test "the generators on the screen produce exactly the elements on the screen" {
  screen = Student(s4, size: (200, 40)).after(down.repeat(each(0..30)) + "\r").text()
  generators = notation.read_all(between(screen, "generators:", "│"))
  rows = screen.lines().filter(line => line.starts_with("│order "))
  listed = notation.read_all(rows.map(row => between(row, ":", "│")).join(","))
  expect model.combinations(generators.map(generator => images(generator)))
    == listed.map(element => images(element)).sorted()
}

test "a generator that's longer than the screen hides nothing, and scrolls to its end" {
  swaps = List.filled_by(300, at => "({2 * at + 1} {2 * at + 2})").join("")
  var student = Student(swaps).after("\r")
  expect student.text().contains("H2 1 C1 e")

  student.press("\t\t" + down.repeat(38))
  scrolled = student.text()
  expect scrolled.contains("600)") and scrolled.contains("order 1: e")
}

test "long relabelings leave room for the largest proper subgroups" {
  (corners, number, below) = each((24, 29, [43, 49, 61]), (60, 87, [119, 134, 164]))
  screen = Student(polygon(corners)).after(down.repeat(number - 1) + "\r").text()
  expect screen.contains("╭ 3 largest proper subgroups ") and screen.contains("│H{number} e ")
  for inner in below { expect screen.contains("│H{inner} 2 C2 ") }
}

test "a relabeling is shown in full where there's room for it" {
  screen = Student(polygon(24), size: (120, 24)).after(down.repeat(28) + "\r").text()
  expect screen.contains("│H30 (1 2 3 4 5 6 7 8 9 10 11 12 13 14 15 16 17 18 19 20 21 22 23 24) ")
  expect screen.contains("│H43 2 C2 ")
}

test "a short terminal still lists the largest proper subgroups and the conjugates" {
  screen = Student(s4, size: each(terminals.smallest)).after("o8\r\r").text()
  expect screen.contains("│H10 4 ") and screen.contains("│H3 e ")
}

test "there the elements take the lists' place for as long as they have the focus" {
  (there, back) = each(("\t\t", "\t"), (shift_tab, shift_tab))
  var reader = Student(s4, size: (80, 10))
  for (keys, shown) in [("\r", "│H2 "), (there, "│order 1: "), (back, "│H2 ")] {
    reader.press(keys)
    expect reader.read().lines.any(line => line.starts_with(shown))
  }
}

test "a summary that gives way to the lists is whole while the elements have the focus" {
  var student = Student("(1 2), (1 2 3)", size: (40, 12))
  student.press("{end}\r/".repeat(12) + "{down}{down}\r\t")
  expect student.text().contains("Sylow (not …\n╭")
  student.press("\t")
  expect student.text().contains("so it has no quotient)\n╭")
}

test "b shows a relabeling that's too long for its row" {
  var student = Student(polygon(24)).after(down.repeat(28) + "\r\t" + down.repeat(4))
  before = student.text()
  expect not before.contains("23 24)")
  student.press("b")
  expect student.text().contains("23 24)") and student.text().contains("H30 = gH29g⁻¹")
  student.press(escape)
  expect student.text() == before
}
