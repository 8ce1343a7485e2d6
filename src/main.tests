// These tests run the real main on a fake terminal. Time is simulated, so waiting takes no time.
import sockets { FakeSignals }
import system { FakeEnv, FakeLog, FakeStdin, FakeStdout }
import unix { FakeTerminal }
import extra/tui
import ./keys { alt, backspace, bare_escape, clear_field, ctrl, down, left }
import ./samples { s4 }

with Env = FakeEnv.new(),
  Log = FakeLog.new(),
  Signals = FakeSignals.new(),
  Stdin = FakeStdin { input: [], stays_open: true },
  Stdout, Console = FakeStdout.new(),
  Terminal = FakeTerminal.new()

test "q quits, and the terminal is put back" {
  // If the key were lost, the program would rightly keep running.
  run_as_written()
  Stdin.after(1s, "(1 2)\r")
  Stdin.after(2s, "q")
  expect main() == 0 and Terminal.mode is :normal
  expect Stdout.out.contains("subgroups")
}

test "Ctrl-C isn't a success" {
  run_as_written()
  Stdin.after(1s, ctrl('c'))
  expect main() == 130
}

test "the terminal is put back after SIGTERM" {
  run_as_written()  // If the signal were lost, the program would rightly keep running.
  Signals.after(1s, :term)
  _ = main()
  expect Terminal.mode is :normal and Signals.exit_signal == :term
}

test "the program says so if there's no terminal" {
  Terminal.attached = false
  expect main() == 1 and Log.lines.any(line => line.contains("can't use the terminal"))
}

const restore_shell_screen = "\x1b[?1049l"

// What a new run shows after these bursts of keys, which come a second apart. They mustn't quit.
fn frame_from_main(bursts: [Text]) -> tui.Frame {
  for at, keys in bursts { Stdin.after(1s * (at + 1), keys) }
  Stdin.after(1s * (bursts.size + 1), ctrl('c'))
  Stdout.out = []
  expect main() == 130

  (drawn, _) = Stdout.out.cut_bytes(restore_shell_screen)
  var pane = tui.Pane.new(80, 24, 0)
  _ = pane.push(drawn)
  pane.frame(0)
}

fn text_from_main(bursts: [Text]) -> Text { frame_from_main(bursts).text() }

test "Alt-Backspace deletes a word in the field, and does nothing on a page" {
  run_as_written()
  deleted = "(1 2), (1 2 3 45" + alt(backspace)
  expect text_from_main([deleted]).contains("│ > (1 2), (1 2 3  ")
  expect text_from_main([deleted, "4)\r"]).contains("G ≅ S4")

  opened = "{deleted}4)\r\r" + alt("q") + alt(backspace)
  expect text_from_main([opened]).starts_with("G › H1 ")
  expect text_from_main([opened, bare_escape]).contains("╭ 30 subgroups")
}

test "Alt with a letter keeps a quotient's field, its text and the other filters" {
  run_as_written()
  (typed, alts) = ("{s4}\rno4\r\r/ae(1 2)", alt("b") + alt("f") + alt("x"))
  expect text_from_main([typed, alts]) == text_from_main([typed])

  list = text_from_main([typed, alts, "\r"])
  expect list.contains("G/H13 ≅ S3") and list.contains("[abelian]")
  expect list.contains("╭ 1 of 6 subgroups") and list.contains("│J3 ")
}

// Everywhere that the focus can be, and the keys that lead there. In a field, they leave the cursor
// between 12 and 34.
table Place         | is_field: Bool | keys: Text {
  first_screen      | true           | two_words
  examples          | false          | "(1 2)\t"
  new_group         | true           | "{s3}\rg{clear_field}{two_words}"
  orders            | true           | "{s3}\ro{two_words}"
  contents          | true           | "{s3}\re{two_words}"
  quotient_contents | true           | "{s3}\ro1\r\r/ae{two_words}"
  list              | false          | "{s3}\ra{down}"
  quotient          | false          | "{s3}\ro1\r\r/a{down}"
  subgroup          | false          | "{s3}\r\r{down}"
  elements          | false          | "{s3}\r\r\t\t"
  relabeling        | false          | "{s3}\ro2\r\r\tb"
  cosets            | false          | "{s3}\r\rc"
  relatives         | false          | "{s3}\r\rr{down}"
  help              | false          | "{s3}\r\r?"
}

const s3 = "(12), (123)"
const two_words = "7 12 34 8" + left.repeat(5)

test "in every field, Alt moves and deletes by words" {
  run_as_written()
  place = each(Place.all.filter(place => place.is_field))

  // A typed | shows where the cursor is.
  (key, text) =
    each(("b", "7 |12 34 8"), ("f", "7 12 34| 8"), (backspace, "7 | 34 8"), ("d", "7 12| 8"))
  expect text_from_main([place.keys, alt(key), "|"]).contains(" {text}  ")
}

test "apart from a field's keys for words, Alt with a key changes nothing anywhere" {
  set_time_limit(120s)
  run_as_written()
  place = each(Place.all)
  before = frame_from_main([place.keys])
  letters = "abcdefghijklmnopqrstuvwxyz"
  for key in "{letters}{letters.upper_ascii()}é0123456789(),?/\r{backspace}".chars {
    if place.is_field and "bdf{backspace}".chars.has(key) { continue }
    after = frame_from_main([place.keys, alt("{key}")])
    expect after.runs() == before.runs() and after.cursor == before.cursor
  }
}

test "each Esc goes back by itself, even if it's held down" {
  run_as_written()
  escapes: List<Text> = each([bare_escape, bare_escape], [bare_escape.repeat(2)])
  expect text_from_main(["{s3}\r\rc"] + escapes) == text_from_main(["{s3}\r"])
}
