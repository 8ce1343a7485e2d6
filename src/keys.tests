// What a terminal sends for each key. Tests write Enter as \r and Tab as \t, and name the others.

pub const up = "\x1b[A"
pub const down = "\x1b[B"
pub const right = "\x1b[C"
pub const left = "\x1b[D"
pub const home = "\x1b[H"
pub const end = "\x1b[F"
pub const page_up = "\x1b[5~"
pub const page_down = "\x1b[6~"
pub const shift_tab = "\x1b[Z"
pub const backspace = "\x7f"
pub const delete = "\x1b[3~"

// These two are for a field.
pub const clear_field = ctrl('u')
pub const undo = ctrl('_')

// If another key follows this at once, the two are read as Alt with that key.
pub const bare_escape = "\x1b"

// This isn't a key. A Student who comes to it waits for a moment.
pub const pause = "⏸"
pub const escape = "{bare_escape}{pause}"

pub fn ctrl(key: u8) -> Text { "{Char(key & 0x1f)}" }

pub fn alt(key: Str) -> Text { "{bare_escape}{key}" }

// A paste, on a terminal that marks them.
pub fn paste(text: Str) -> Text { "\x1b[200~{text}\x1b[201~" }

// The top left cell is (1, 1).
pub fn click(column: Int, row: Int) -> Text { "\x1b[<0;{column};{row}M\x1b[<0;{column};{row}m" }
