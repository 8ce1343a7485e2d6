// A scrolling panel of elements, in sets that each have a heading.
import extra/term_ui as ui
import extra/tui
import ./breaks
import ./widgets { bold }

pub data Section { heading: Text, names: List<Text> }

// If either part is too long for the panel, the line takes several rows.
type Line { heading: Text, text: Text }

// How much further in the later rows start. A heading's go past its members', both first and later.
const element_overhang = 2
const heading_overhang = 6

pub fn panel(name: Str, title: Str, sections: [Section]) {
  ui.panel(title, () => ui.with_size((columns, _) => {
    // Names and headings are ASCII, so their sizes are their widths.
    widest = sections.map(section => section.heading.size).max() else 0

    // Headings go beside the elements, unless that would leave too little room for those.
    is_beside = widest <= columns / 2
    indent = if is_beside { widest + 1 } else { 2 }
    scrollbar = 1
    width = columns - scrollbar
    var lines = List<Line>()
    for section in sections {
      if not is_beside { lines.push(Line { heading: section.heading, text: "" }) }
      for at, text in pack(section.names, width - indent) {
        heading = if is_beside and at == 0 { section.heading[..] } else { "" }
        lines.push(Line { heading: heading.pad_end(indent), text })
      }
    }

    // Only the lines that are in view get broken, since the others could run to megabytes.
    ui.scroll_list(name, lines.size, at => {
      heading_rows = breaks.lines(lines[at].heading, width, heading_overhang)
      text_rows = breaks.lines(lines[at].text, width - indent, element_overhang)
      ui.styled_text([
        tui.Run { text: heading_rows.join("\n"), style: bold },
        tui.Run { text: text_rows.join("\n" + " ".repeat(indent)) },
      ])
    })
  }))
}

// Fills lines with whole names. Ordinary wrapping would break them at the spaces inside cycles.
fn pack(names: [Text], width: Int) -> List<Text> {
  var lines = List<Text>()
  for at, name in names {
    item = if at + 1 < names.size { "{name}," } else { "{name}" }
    if edit lines.last() is some(line) and line.size + 1 + item.size <= width {
      line.add(" {item}")
    } else {
      lines.push(item)
    }
  }

  lines
}

expect pack(["e", "(1 2)", "(1 2 3)"], 9) == ["e, (1 2),", "(1 2 3)"]
expect pack(["e", "(1 2)", "(1 2 3)"], -1) == ["e,", "(1 2),", "(1 2 3)"]
