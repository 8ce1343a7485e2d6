// What a paste puts in a field for permutations.
//
// A gap is a run of blanks and line breaks. If one has a line break in it and follows a
// permutation, it becomes a comma, so long as it's before another permutation or ends the paste.
// Every other line break becomes a blank.
import scan
import extra/tui { Editor }

pub fn insert(edit editor: Editor, pasted: Str) {
  // Blanks before the cursor are part of any gap that starts the paste.
  gap_start = editor.before_cursor.trim_end().size
  blanks = editor.before_cursor[gap_start..]
  line = on_one_line(editor.before_cursor[..gap_start], "{blanks}{pasted}")

  if line.strip_prefix(blanks) is some(added) {
    // The blanks stay. As the editor's own paste, this is undone together with the pastes just
    // before it, which matters because a long one arrives in chunks.
    _ = editor.handle_event(:paste(added))
  } else {
    // The blanks give way to a comma. The editor's paste can't remove them, so this replaces them,
    // in one step to undo.
    editor.end_undo_step()
    _ = editor.replace(gap_start, editor.before_cursor.size, line)
    editor.end_undo_step()
  }
}

const blank_set = ascii_set_where(byte => byte.is_space())

// The text as it would be typed, after what's `before` it.
fn on_one_line(before: Str, text: Str) -> Text {
  var scanner = scan.new(text), line = ""
  while not scanner.is_at_end() {
    word = scanner.eat_until_one_of(blank_set)
    gap = scanner.eat_while(blank_set)
    previous = if word.is_empty() { before } else { word }
    line.add(word)
    if is_separator(previous, gap, scanner.peek()) {
      line.add(", ")
    } else {
      line.add(gap.replace("\r\n", " ").replace("\r", " ").replace("\n", " "))
    }
  }

  line
}

// A gap at the end counts, since the next paste may bring another permutation.
fn is_separator(previous: Str, gap: Str, next: Char?) -> Bool {
  (gap.has('\r') or gap.has('\n'))
    and previous.bytes.last() is some(')' | 'e')
    and next is none | some('(' | 'e')
}
