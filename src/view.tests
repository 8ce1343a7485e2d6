// The trail at the top, and going from page to page and back.
import ./keys { backspace, down, end, escape, shift_tab }
import ./samples { s4, s5 }
import ./student { Student }

test "a trail that doesn't fit drops whole steps, and says so" {
  var student = Student(s5, size: (40, 12)).after("\r".repeat(6) + "c")
  expect student.text().starts_with("… › H101 › H141 › H156 › cosets ? help\n")
  student.press(escape.repeat(3))
  expect student.text().starts_with("G › H1 › H2 › H24 › H101 ? help\n")
}

test "a trail's last step that's too long by itself keeps its end" {
  var student = Student("(1 2)", size: (40, 12)).after("{end}\r/".repeat(8))
  expect student.text().starts_with("…/H2)/J2)/L2)/M2)/N2)/H2)/J2)/L2 ? help\n")
}

test "going back restores the filter, the focus and the selection" {
  keys =
    each("o8\r{down}", "o8\r\r{down}", "o8\r\r\t{down}", "o2\r\rr{down}", "o2\r\rr{end}\t{down}")
  before = Student(s4).after(keys).look()
  expect Student(s4).after("{keys}\r").look().text() != before.text()
  after = Student(s4).after("{keys}\r{each(escape, backspace)}").look()
  expect after.text() == before.text() and ui.highlighted_text(after) == ui.highlighted_text(before)
}

test "Enter opens the selected conjugate after a look at the cosets" {
  expect Student(s4).after("o8\r\r\t{down}c{escape}\r").text().starts_with("G › H3 › H5 ")
}

type Columns = Int where 1 <= it <= 120
type Rows = Int where 1 <= it <= 40

test "any walk on any terminal stays on pages that fit their subgroups" (
  example: start.Example,
  columns: Columns,
  rows: Rows,
  choices: [u8; 40],
) {
  var student = Student(example.permutations, (columns, rows)).after("\r")
  for choice in choices {
    _ = student.look()
    visit = student.app.trail[student.app.trail.size - 1]
    if visit.page is :subgroup(page) {
      expect visit.catalog.facts[page.position].properties.has(:normal)
        == (page.conjugates.size == 1)
      expect page.maximal == visit.catalog.lattice.maximal_in(page.position)
    }

    var events = student.session.active_events().filter(event => event != :key(:char('q'), :plain))

    // A session doesn't list the keys that our own field takes.
    if student.app.is_choosing_group
        or (visit.page is :list(list_page) and list_page.dialog is some(:contents(_))) {
      events += [:key(:char('e'), :plain), :key(:backspace, :plain)]
    }

    student.session.send_event(events[choice % events.size])
  }
}

// The page, the panel that has the focus, and the row that's selected in it.
fn Student.place(edit self) -> (Size, Text?, Text) {
  frame = @look()
  (@app.trail.size, @session.focused_name(), ui.highlighted_text(frame))
}

table Move   | keys: Str {
  next       | "\t"
  previous   | shift_tab
  lower      | down
  open       | "\r"
  cosets     | "c"
  relatives  | "r"
  quotient   | "/"
  help       | "?"
  regenerate | "g"
}

test "however a page is left, Esc comes back to the same panel and row" (
  example: start.Example,
  moves: [Move; 12],
) {
  var student = Student(example.permutations).after("{down}\r")
  var left_from = List<(Size, Text?, Text)>()
  for move in moves {
    before = student.place()
    student.press(move.keys)
    after = student.place()
    if move is :help | :regenerate {
      student.press(escape)
      expect student.place() == before
    } else if after.0 > before.0 {
      expect ["maximal", "left", "roles", "subgroups"].any(first => after.1 == first)
      left_from.push(before)
    }
  }

  for before in reverse left_from {
    student.press(escape)
    expect student.place() == before
  }
}

// With fewer columns, the hint about help leaves the trail none.
type TrailColumns = Int where 9 <= it <= 60

test "on any walk, the trail is whole, or it says that it's cut and keeps all that it can" (
  moves: [u8; 24],
  columns: TrailColumns,
) {
  room = columns - "  ? help".size
  var cramped = Student(s4, (columns, 24))
  var roomy = Student(s4, (600, 10))
  for move in moves {
    keys = ["\r", "{end}\r", "/", "c"][move % 4]
    cramped.press(keys)
    roomy.press(keys)

    // All the ways that the trail may be written, from the best to the worst.
    whole = roomy.trail()
    steps = whole.split_text(" › ").list()
    last = steps[steps.size - 1]
    allowed = [whole]
      + List.filled_by(steps.size - 1, dropped => "… › " + steps[dropped + 1..].join(" › "))
      + List.filled_by(last.size + 1, dropped => "…{last[dropped..]}")
    expect allowed.first_where(text => text.char_count() <= room) == cramped.trail()
  }
}
