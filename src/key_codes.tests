// The codes that pass between a terminal and the program, and some phrases to type.

pub const up = "\x1b[A"
pub const down = "\x1b[B"
pub const left = "\x1b[D"
pub const right = "\x1b[C"
pub const home = "\x1b[H"
pub const end = "\x1b[F"
pub const escape = "\x1b"
pub const erase_line = "\x15"
pub const page_up = "\x1b[5~"
pub const page_down = "\x1b[6~"

// The program sends this as its screen closes.
pub const leave_screen = "\x1b[?1049l"

pub const threes_keys = "{left}lh{up}{up}{right}r{down}l{up}{up}r"

// From the right foot: a step, a touch, a hold and a flagged point, turning right as they land.
pub const turning_keys = "f{up}{left}l]{up}{right}{right}rt]o{left}{left}lp]"

// Turns a generated byte into one of the keys that do something.
pub fn drawn_key(choice: u8) -> Text {
  pool: List<Str> = [
    up,
    down,
    left,
    right,
    home,
    end,
    escape,
    page_up,
    page_down,
    "\t",
    "\r",
    "a\r",
    "n\r",
  ]
  letters = "lroshpt[]f,.xmaDNuU?T&iRyY".char_list().map(char => "{char}")
  all = pool.map(key => "{key}") + letters
  all[choice % all.size]
}
