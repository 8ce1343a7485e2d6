// The program's state, and what the student can do to it. It knows nothing about the screen.
import ./notation

pub type App { pub typed: Text = "", pub readonly reply: Text = "" }

pub fn App.new() -> App { App {} }

pub fn App.submit(edit self) {
  permutations = notation.read_all(@typed) catch mistake {
    @reply = mistake.message()
    return
  }

  @reply = permutations.map(permutation => notation.write(permutation)).join(", ")
}
