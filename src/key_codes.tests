// What a terminal sends for each key. A control key is named for what it does in the editor.
pub const accept = "\x0b"
pub const ctrl_c = "\x03"
pub const find = "\x06"
pub const fold = "\x02"
pub const glossary = "\x07"
pub const go_to_definition = "\x04"
pub const mark_as_name = "\x0e"
pub const open_another = "\x0f"
pub const problems = "\x10"
pub const quit = "\x11"
pub const reach = "\x12"
pub const redo = "\x19"
pub const rename = "\x05"
pub const save = "\x13"
pub const save_as = "\x17"
pub const switch_focus = "\x14"
pub const undo = "\x1a"
pub const unfold = "\x15"

// In a dialog, the key that unfolds clears what's been typed.
pub const clear_answer = unfold

pub const backspace = "\x7f"
pub const delete = "\x1b[3~"
pub const escape = "\x1b"
pub const help = "\x1bOP"

pub const up = "\x1b[A"
pub const down = "\x1b[B"
pub const page_up = "\x1b[5~"
pub const page_down = "\x1b[6~"
pub const home = "\x1b[H"
pub const end_key = "\x1b[F"
pub const word_left = "\x1b[1;5D"
pub const word_right = "\x1b[1;5C"
pub const draft_end = "\x1b[1;5F"
