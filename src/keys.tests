// What a terminal sends for each key, paste or click, for tests to type. Enter is "\r" and Tab is
// "\t".

pub const escape = "\x1b"
pub const backspace = "\x7f"
pub const shift_tab = "\x1b[Z"
pub const up = "\x1b[A"
pub const down = "\x1b[B"
pub const right = "\x1b[C"
pub const left = "\x1b[D"
pub const home = "\x1b[H"
pub const end = "\x1b[F"
pub const insert = "\x1b[2~"
pub const delete = "\x1b[3~"
pub const page_up = "\x1b[5~"
pub const page_down = "\x1b[6~"
pub const f1 = "\x1b[P"
pub const f2 = "\x1b[Q"
pub const f5 = "\x1b[15~"
pub const f12 = "\x1b[24~"

// It takes a capital letter, or _.
pub fn ctrl(key: u8) -> Text { "{Char(key - 64)}" }

pub table Modifier | code: Int {
  plain            | 1
  shift            | 2
  alt              | 3
  ctrl             | 5
}

// It takes one of the keys above, from `up` on.
pub fn Modifier.held_with(self, key: Str) -> Text {
  if key.strip_suffix("~") is some(start) { return "{start};{@code}~" }
  "\x1b[1;{@code}{key.last_bytes(1)}"
}

pub fn paste(text: Str) -> Text { "\x1b[200~{text}\x1b[201~" }

// The screen's columns and rows count from 1. A click only presses the button.
pub fn click(column: Int, row: Int) -> Text { "\x1b[<0;{column};{row}M" }

pub fn release_click(column: Int, row: Int) -> Text { "\x1b[<0;{column};{row}m" }

pub fn right_click(column: Int, row: Int) -> Text { "\x1b[<2;{column};{row}M" }

pub fn wheel_down(column: Int, row: Int) -> Text { "\x1b[<65;{column};{row}M" }

// These are where sheet 1 has them while no warning shows.
pub const click_second_edition: Text = click(13, 6)
pub const click_purchases_tab: Text = click(22, 2)

pub fn one_key_each(typed: Str) -> List<Text> { typed.chars.map(c => "{c}") }
