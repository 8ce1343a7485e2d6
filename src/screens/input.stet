// The field that permutations are typed or pasted into. It's like a `ui.text_input` of one row, but
// that makes every pasted line break a blank, and has no way to insert other text at its cursor.
import extra/term_ui as ui
import extra/tui
import ../notation

// Returns true when Enter is pressed.
pub fn show(name: Str, edit editor: tui.Editor, placeholder: Str) -> Bool {
  var is_entered = false
  ui.control(name, width: :fill, has_focus => {
    is_entered = ui.is_pressed(:enter)
    ui.on_event(event => {
      match event {
        :paste(text) => insert_pasted(edit editor, text)
        :key(:char('j'), :ctrl) => insert_pasted(edit editor, "\n")  // That's how an LF arrives.
        :key(key, mods) if edits_one_line(key, mods) => return editor.handle_event(event)
        else => return false
      }

      true
    })

    ui.canvas(height: :fixed(1), (edit frame) => {
      cursor = tui.display_width(editor.before_cursor)
      scrolled = if has_focus { max(cursor + 1 - frame.columns, 0) } else { 0 }
      text = editor.text()
      if text.is_empty() { frame.put(0, 0, placeholder, ui.theme().muted) }
      frame.put(-scrolled, 0, text, tui.Style {})
      if has_focus { frame.cursor = (cursor - scrolled, 0) }
    })
  })

  is_entered
}

// What a line break means depends on the last character before it that isn't a blank, so a paste is
// read together with the text from there to the cursor.
fn insert_pasted(edit editor: tui.Editor, pasted: Str) {
  blanks_start = editor.before_cursor.trim_end().size
  last = editor.before_cursor[..blanks_start].last_bytes(1)
  blanks = editor.before_cursor[blanks_start..]
  line = notation.on_one_line("{last}{blanks}{pasted}")
  following = line[last.size..]
  if following.strip_prefix(blanks) is some(added) {
    _ = editor.handle_event(:paste(added))
  } else {
    // The blanks give way to a comma, in one step to undo.
    editor.end_undo_step()
    _ = editor.replace(blanks_start, editor.before_cursor.size, following)
    editor.end_undo_step()
  }
}

// The editor has other keys too, for a history and for text of several lines.
fn edits_one_line(key: tui.Key, mods: tui.Mods) -> Bool {
  match key {
    :char(letter) if mods.has_ctrl => "abefhkuwy_-/?".chars.has(letter)
    :char(letter) if mods.has_alt => "bdf".chars.has(letter)
    :char(_) | :left | :right | :home | :end | :backspace | :delete => true
    else => false
  }
}
