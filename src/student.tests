// A student at a terminal, who knows only what she reads on its screen.
import extra/term_ui as ui
import extra/tui
import ./app { App }
import ./keys { clear_field, down, paste, pause }
import ./view

const scrollbar = "┃"

// Where permutations are asked for, and the keys that lead there from the first group's list.
pub table Field   | keys: Text       | title: Str {
  new_group       | "g{clear_field}" | "Small Group Explorer"
  filter          | "e"              | "Contains"
  quotient_filter | "\r/e"           | "Contains"
}

// Only the random walks go behind the screen, to the app and the session.
pub type Student { pub readonly app: App, pub session: ui.Session, size: (Int, Int) }

// She's on the first screen, and has typed nothing.
pub fn Student.at_start(size: (Int, Int) = (80, 24)) -> Student {
  Student { app: App.new(), session: ui.Session.new(size), size }
}

// She starts by pasting her permutations.
pub fn Student.new(typed: Str, size: (Int, Int) = (80, 24)) -> Student {
  Student.at_start(size).after(paste(typed) + "\r")
}

pub fn Student.press(edit self, keys: Str) {
  for burst in keys.split_text(pause) { @session.send_keys(burst) }
}

// The same student, once she has pressed these keys.
pub fn Student.after(take self, keys: Str) -> Student {
  @press(keys)
  self
}

pub fn Student.look(edit self) -> tui.Frame {
  @session.render((edit provider) => with ui.View = edit provider { view.show(edit @app) })
}

pub fn Student.read(edit self) -> Screen { Screen(@look().text()) }

// The whole screen, with one space between the words of a row.
pub fn Student.text(edit self) -> Text {
  @look().text().lines().map(line => line.words().list().join(" ")).join("\n")
}

// Whether a line has this text, spaced just so.
pub fn Student.shows(edit self, text: Str) -> Bool {
  @read().lines.any(line => line.contains(text))
}

pub fn Student.trail(edit self) -> Text { @read().lines[0].trim_suffix("? help").trim() }

// The title of the first panel.
pub fn Student.title(edit self) -> Text { @read().panels()[0].title }

// The names in the first panel's rows.
pub fn Student.names(edit self) -> Text {
  @read().panels()[0].rows().map(row => row["Name"]).join(" ")
}

// The row that's selected, with one space between its words.
pub fn Student.selected_row(edit self) -> Text {
  ui.highlighted_text(@look()).words().list().join(" ")
}

// The first word of the row that's selected, which is a subgroup's name or its role.
pub fn Student.selection(edit self) -> Text { ui.highlighted_text(@look()).cut(' ').0 }

// Enlarges the terminal until nothing is cut short or needs scrolling.
pub fn Student.read_whole(edit self) -> Screen {
  loop {
    text = @look().text()
    (columns, rows) = @size
    if text.contains("…") {
      @size = (columns + columns / 4, rows)
    } else if text.contains(scrollbar) {
      @size = (columns, rows + rows / 4)
    } else {
      return Screen(text)
    }

    expect columns < 5000 and rows < 2000  // Something is cut short however much room it has.
    @session.resize(@size)
  }
}

// A panel with all the lines that pass through it as she scrolls down.
pub fn Student.unroll(edit self, title: Str) -> Panel {
  var shown = @read().panel(title), whole = copy shown
  loop {
    @press(down)
    next = @read().panel(title)
    if next == shown { return whole }
    whole.lines.push(next.lines[next.lines.size - 1])
    shown = next
  }
}

// The same, as one text without its spaces.
pub fn Student.scroll_through(edit self, title: Str) -> Text { @unroll(title).unspaced() }

pub fn unspaced(text: Str) -> Text { text.replace(" ", "") }

pub data Screen { lines: List<Text> }

fn Screen.new(text: Str) -> Screen {
  Screen { lines: text.lines().map(line => line.replace(scrollbar, " ")) }
}

// The lines are those inside the border.
pub data Panel { title: Text, lines: List<List<Char>> }

// The panels whose titles start with this, in reading order.
pub fn Screen.panels(self, title: Str = "") -> List<Panel> {
  grid = @lines.map(line => line.char_list())
  var panels = List<Panel>()
  for top, line in grid {
    for left, cell in line {
      if cell != '╭' or not text_of(line[left + 1..]).starts_with(title) { continue }
      right = left + (line[left..].find('╮') else panic("a panel has no right edge"))
      height = grid[top..].find_where(below => below.get(left) == '╰')
        else panic("a panel has no bottom edge")
      panels.push(Panel {
        title: text_of(line[left + 1..right].filter(c => c != '─')),
        lines: grid[top + 1..top + height].map(inner => copy inner[left + 1..right]),
      })
    }
  }

  panels
}

pub fn Screen.panel(self, title: Str) -> Panel {
  @panels(title).first() else panic("a panel isn't shown")
}

fn text_of(cells: [Char]) -> Text {
  var text = ""
  for cell in cells { text.push_char(cell) }
  text.trim()
}

// The lines, with one space between their words.
pub fn Panel.texts(self) -> List<Text> {
  @lines.map(line => text_of(line).words().list().join(" "))
}

// The lines, each with the spaces that it starts with.
pub fn Panel.indented(self) -> List<Text> {
  @lines.map(line => " ".repeat(line.find_where(cell => cell != ' ') else 0) + text_of(line))
}

pub fn Panel.unspaced(self) -> Text { unspaced(@texts().join("")) }

// A row's cells, by the titles of their columns.
pub type Row = Map<Text, Text>

// Reads a table, each of whose columns starts where its title does, at a capital letter.
pub fn Panel.rows(self) -> List<Row> {
  top = @lines.find_where(line => text_of(line).contains("Name")) else panic("it has no table")
  header = @lines[top]
  var edges: List<Int> = [0]
  for at in 1..header.size {
    if header[at - 1] == ' ' and header[at] is 'A'..='Z' { edges.push(at) }
  }

  edges.push(header.size)
  filled = @lines[top + 1..].filter(line => line[0] != ' ')
  filled.map(line => Map.of_pairs(List.filled_by(edges.size - 1, at => {
    (text_of(header[edges[at]..edges[at + 1]]), text_of(line[edges[at]..edges[at + 1]]))
  })))
}

// Reads a panel of elements, with each section on one line, such as "order 2: (1 2), (1 3)". Only a
// section's first line starts at the edge.
pub fn Panel.sections(self) -> List<Text> {
  var sections = List<Text>()
  for at, line in @texts() {
    if line.is_empty() { continue }
    if @lines[at][0] == ' ' and edit sections.last() is some(section) {
      section.add(if is_at_a_space(section, line) { " {line}" } else { line })
    } else {
      sections.push(line)
    }
  }

  sections
}

// Whether a line break stands for a space. Between two cycles, say, it doesn't.
fn is_at_a_space(before: Str, after: Str) -> Bool {
  before.ends_with(",")
    or before.ends_with(":")
    or (after[0].is_digit() and not before.ends_with("("))
}
