// The field that permutations are typed or pasted into. It's like a `ui.text_input` of one row, but
// that makes every pasted line break a blank, and has no way to insert other text at its cursor.
import extra/term_ui as ui
import extra/tui
import ../pasting

// Returns true when Enter is pressed.
pub fn show(name: Str, edit editor: tui.Editor, placeholder: Str) -> Bool {
  var is_entered = false
  ui.control(name, width: :fill, has_focus => {
    is_entered = ui.is_pressed(:enter)
    ui.on_event(event => {
      match event {
        :paste(text) => pasting.insert(edit editor, text)
        :key(:char('j'), :ctrl) => pasting.insert(edit editor, "\n")  // That's how an LF arrives.
        :key(key, mods) if edits_one_line(key, mods) => return editor.handle_event(event)
        else => return false
      }

      true
    })

    ui.canvas(height: :fixed(1), (edit frame) => {
      cursor = tui.display_width(editor.before_cursor)
      scrolled = if has_focus { max(cursor + 1 - frame.columns, 0) } else { 0 }
      text = editor.text()
      if text.is_empty() { frame.put(0, 0, placeholder, ui.theme().muted) }
      frame.put(-scrolled, 0, text, tui.Style {})
      if has_focus { frame.cursor = (cursor - scrolled, 0) }
    })
  })

  is_entered
}

// The editor has other keys too, for a history and for text of several lines.
fn edits_one_line(key: tui.Key, mods: tui.Mods) -> Bool {
  match key {
    :char(letter) if mods.has_ctrl => edits_with_ctrl(letter)
    :char(letter) if mods.has_alt => edits_with_alt(letter)
    :char(_) | :left | :right | :home | :end | :backspace | :delete => true
    else => false
  }
}

table edits_with_ctrl(key: Char) -> Bool {
  'a' or 'e'        => true  // Go to the start or the end.
  'b' or 'f'        => true  // Go back or forward a character.
  'h'               => true  // Delete as Backspace does.
  'u' or 'k'        => true  // Cut to the start or the end.
  'w'               => true  // Cut back to a blank.
  'y'               => true  // Put back the last cut.
  '_' or '-' or '/' => true  // Undo.
  '?'               => true  // Redo.
  else              => false
}

table edits_with_alt(key: Char) -> Bool {
  'b' or 'f' => true  // Go back or forward a word.
  'd'        => true  // Cut the next word.
  else       => false
}
