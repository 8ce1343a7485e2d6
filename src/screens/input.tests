import ../keys {
  alt, backspace, click, ctrl, delete, down, end, home, left, page_up, paste, right, undo, up,
}

table Key   | bytes: Text {
  cycle     | "(1 2 3)"
  wide      | "界"
  pasted    | paste("(4\t5\r\n6)")
  left      | left
  right     | right
  up        | up
  lower     | down
  to_start  | home
  to_end    | end
  delete    | delete
  backspace | backspace
  tab       | "\t"
  enter     | "\r"
  alt_enter | alt("\r")
  alt_b     | alt("b")
  alt_d     | alt("d")
  alt_f     | alt("f")
  alt_y     | alt("y")
  alt_erase | alt(backspace)
  ctrl_k    | ctrl('k')
  ctrl_n    | ctrl('n')
  ctrl_p    | ctrl('p')
  ctrl_r    | ctrl('r')
  ctrl_s    | ctrl('s')
  ctrl_t    | ctrl('t')
  page_up   | page_up
  ctrl_u    | ctrl('u')
  ctrl_w    | ctrl('w')
  ctrl_y    | ctrl('y')
  undo      | undo
  click     | click(2, 1)
}

type Widget = ours | library

type Outcome {
  screen: List<List<tui.Run>>,
  cursor: (Int, Int)?,
  entered: List<Text>,
  // The keys that the field left for the rest of the screen.
  passed_on: List<tui.Event>,
}

fn outcome(widget: Widget, keys: Str, columns: Int) -> Outcome {
  var session = ui.Session.new((columns, 2)), editor = tui.Editor.new([]), text = ""
  var entered = List<Text>(), passed_on = List<tui.Event>()
  session.send_keys(keys)
  frame = session.render((edit provider) => with ui.View = edit provider {
    match widget {
      :ours => if show("field", edit editor, "such as") { entered.push(editor.text()) }
      :library => if ui.text_input("field", edit text, "such as") { entered.push(text) }
    }

    _ = ui.button("other", "Other")
    ui.on_event(event => {
      if event is :key(..) { passed_on.push(event) }
      false
    })
  })

  Outcome { screen: frame.runs(), cursor: frame.cursor, entered, passed_on }
}

type Columns = Int where 1 <= it <= 30

test "apart from pasted lines, our field acts and looks like the library's" (
  pressed: List<Key>,
  columns: Columns,
) {
  keys = pressed.map(key => key.bytes).join("") + "\r"
  expect outcome(:ours, keys, columns) == outcome(:library, keys, columns)
}

test "pastes in a row are undone together, as in the library's field" {
  keys = [Key.cycle, :pasted, :pasted, :undo, :enter].map(key => key.bytes).join("")
  expect outcome(:ours, keys, 30) == outcome(:library, keys, 30)
}

test "among any other keys, an LF acts as a paste of one line break" (
  lines: [[Key; 6]; 4],
  columns: Columns,
) {
  typed = lines.map(line => line.map(key => key.bytes).join(""))
  expect outcome(:ours, typed.join("\n") + "\r", columns).entered
    == outcome(:ours, typed.join(paste("\n")) + "\r", columns).entered
}
