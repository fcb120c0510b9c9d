// What a terminal sends for each key. The Ctrl keys are named for what they do in the editor.

pub const enter = "\r"
pub const tab = "\t"
pub const shift_tab = "\x1b[Z"
pub const escape = "\x1b"
pub const backspace = "\x7f"
pub const delete = "\x1b[3~"
pub const f1 = "\x1bOP"

pub const up = "\x1b[A"
pub const down = "\x1b[B"
pub const left = "\x1b[D"
pub const right = "\x1b[C"
pub const ctrl_left = "\x1b[1;5D"
pub const ctrl_right = "\x1b[1;5C"
pub const home = "\x1b[H"
pub const page_up = "\x1b[5~"
pub const page_down = "\x1b[6~"

pub const alt_b = "\x1bb"
pub const alt_f = "\x1bf"
pub const alt_backspace = "\x1b\x7f"

pub const go_to_start = "\x01"    // Ctrl-A
pub const interrupt = "\x03"      // Ctrl-C
pub const go_to_end = "\x05"      // Ctrl-E
pub const pick = "\x06"           // Ctrl-F
pub const erase_letter = "\x08"   // Ctrl-H
pub const new_line = "\n"         // Ctrl-J
pub const lock = "\x0b"           // Ctrl-K
pub const edit_original = "\x0f"  // Ctrl-O
pub const quit = "\x11"           // Ctrl-Q
pub const restore = "\x12"        // Ctrl-R
pub const erase_word = "\x17"     // Ctrl-W
pub const strike = "\x18"         // Ctrl-X
pub const redo = "\x19"           // Ctrl-Y
pub const undo = "\x1a"           // Ctrl-Z

// Returns text between the marks that a terminal puts around a paste.
pub fn pasted(text: Str) -> Text { "\x1b[200~{text}\x1b[201~" }
