// Hands the screen only whole keys. Most keys that move about are Esc and some characters, and a
// poor connection can deliver those apart. The screen's own parser waits just 50 ms, and would then
// take the rest for typing, such as the D that ends a left arrow.
import screen_io { ScreenIo }
import tasks
import extra/tui

// Silence is counted in waits that found no input, and not by the clock, so that a slow save can't
// use up the time while the rest of a key is already there to be read.
const tick = 50ms

// A key's pieces may be half a second apart, and this leaves a little over.
const ticks_to_give_up = 12

// Far longer than any key.
const max_key_bytes = 256

const escape = "\x1b"

// The Esc key, spelled so that nothing after it can be taken for a part of it.
const whole_escape = "\x1b[27u"

// Alt-] begins a terminal's reply too. None is asked for, and waiting for its end would swallow all
// that's typed until the next pause.
const alt_bracket = "\x1b]"

pub type Joiner {
  parser: tui.InputParser,
  // The front of a key whose rest may be on its way.
  held: List<u8> = [],
  silent_ticks: Size = 0,
  has_sent_escape: Bool = false,
}

pub fn Joiner.new() -> Joiner { Joiner { parser: tui.InputParser.new(max_key_bytes) } }

fn Joiner.held_size(self) -> Size { @held.size }

// Returns the keys that these bytes complete.
fn Joiner.push(edit self, bytes: [u8]) -> List<u8> {
  var whole = List<u8>()
  @silent_ticks = 0
  for byte in bytes {
    @held.push(byte)
    @parser.push([byte])
    if @held.ends_with(alt_bracket) { @parser.flush() }
    while @parser.next() is not none {}
    if not @parser.is_waiting() {
      whole.append(replace(edit @held, []))
      @has_sent_escape = false
    }
  }

  whole
}

// Returns what to hand on after a tick of silence.
fn Joiner.wait(edit self) -> List<u8> {
  @silent_ticks += 1

  // Esc has to close a dialog at once. It's still held, in case it turns out to begin a key.
  if @held.ends_with(escape) and not @has_sent_escape {
    @has_sent_escape = true
    return copy whole_escape.bytes
  }

  if @silent_ticks < ticks_to_give_up { return [] }
  unfinished = replace(edit self, Joiner.new()).held
  if unfinished.ends_with(escape) { [] } else { unfinished }
}

pub shared port Pieces = Joiner { held_size, push, wait }

pub data WholeKeys {}

pub WholeKeys is ScreenIo {
  forward size, palette, is_full_screen, hold, release, draw, write, wait_for_resize, suspend

  fn read(self, max_bytes: Size) -> ScreenIo.read {
    loop {
      held = Pieces.held_size()
      patience = if held == 0 { forever } else { tick }
      whole = match tasks.limit_waits(patience, () => ScreenIo.read(max(max_bytes - held, 1))) {
        :bytes(bytes) => Pieces.push(bytes)
        :timed_out if not tasks.is_canceled() => Pieces.wait()
        other => return other
      }

      if not whole.is_empty() { return :bytes(whole) }
    }
  }
}
