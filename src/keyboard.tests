// The bytes that a terminal sends for keys and for the mouse.

pub const up = "\x1b[A"
pub const down = "\x1b[B"
pub const right = "\x1b[C"
pub const left = "\x1b[D"
pub const application_down = "\x1bOB"  // Some terminals send their arrows in this form.
pub const home = "\x1b[H"
pub const end = "\x1b[F"
pub const page_up = "\x1b[5~"
pub const page_down = "\x1b[6~"
pub const back_tab = "\x1b[Z"
pub const escape = "\x1b"
pub const backspace = "\x7f"
pub const ctrl_c = "\x03"

// Columns and rows count from 1.
pub fn click(column: Int, row: Int) -> Text { "\x1b[<0;{column};{row}M\x1b[<0;{column};{row}m" }

pub fn wheel_up(column: Int, row: Int) -> Text { "\x1b[<64;{column};{row}M" }

pub fn wheel_down(column: Int, row: Int) -> Text { "\x1b[<65;{column};{row}M" }

pub fn paste(text: Str) -> Text { "\x1b[200~{text}\x1b[201~" }
