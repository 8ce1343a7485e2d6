// Types into the built program, PROGRAM, on a terminal of its own, and checks what it draws.
// It visits the largest group that's allowed, and the one with the most subgroups.
import exec
import net
import settings
import tasks
import extra/tui

// A script can't import src/keys.tests.
const backspace = "\x7f"
const alt_backspace = "\x1b\x7f"
const clear_field = "\x15"

fn paste(text: Str) -> Text { "\x1b[200~{text}\x1b[201~" }

// Plays the program's output on `screen`, which is a terminal emulator, until that shows `text`.
fn wait_for(terminal: net.Conn, edit screen: tui.Pane, text: Str) {
  while not screen.frame(0).text().contains(text) {
    output = tasks.limit_waits(10s, () => terminal.next()) catch _ { none }
    _ = screen.push(output else panic("it didn't show {text}, but {screen.frame(0).text()}"))
  }
}

fn main() {
  program = settings.program("PROGRAM") else panic("PROGRAM isn't set")
  options = exec.Start {
    input: :terminal,
    output: :terminal,
    rows: 24,
    columns: 80,
    input_permit: exec.any_input(),
  }

  :started(child) = exec.start(program, options) else panic("it didn't start")
  terminal = Exec.stream(child, :input) else panic("it has no terminal")
  var screen = tui.Pane.new(80, 24, 0)
  wait_for(terminal, edit screen, "Small Group Explorer")

  terminal.add(paste("(12)\r(12345)").bytes)
  wait_for(terminal, edit screen, "> (12), (12345)")
  terminal.add("\r".bytes)
  wait_for(terminal, edit screen, "156 subgroups")
  terminal.add("o1\r\r/".bytes)
  wait_for(terminal, edit screen, "G/H156 ≅ S5")

  // These lines have no paste marks, and Alt-Backspace deletes the name that's refused.
  terminal.add("e(12345)\n(25)(34)H156\r".bytes)
  wait_for(terminal, edit screen, "Leave out the subgroup's name")
  terminal.add("{alt_backspace}\r".bytes)
  wait_for(terminal, edit screen, "4 of 156 subgroups")
  terminal.add("\rr".bytes)
  wait_for(terminal, edit screen, "J1 = H1/H156")

  terminal.add("g{clear_field}(1 2), (3 4), (5 6), (7 8), (9 10), (11 12)\r".bytes)
  wait_for(terminal, edit screen, "2,825 subgroups")

  // A long paste, which asks for the same swap many times.
  terminal.add("e{paste("(1 2)\r".repeat(10_000))}\r".bytes)
  wait_for(terminal, edit screen, "374 of 2,825 subgroups")
  terminal.add("\r".bytes)
  wait_for(terminal, edit screen, "63 largest proper subgroups")

  // The trivial subgroup has all the others above it.
  terminal.add("{backspace}xo1\r\rr".bytes)
  wait_for(terminal, edit screen, "63 smallest subgroups above")
  terminal.add("{backspace}/o1\r\rr".bytes)
  wait_for(terminal, edit screen, "J2825 = H2825/H2825")
  terminal.add("q".bytes)

  // Read to the end, since it can't end while the terminal's buffer is full.
  while tasks.limit_waits(10s, () => terminal.next()) is not none {}
  if not exec.wait_for_end(child) is :exited(0) { panic("it didn't end cleanly") }
}
