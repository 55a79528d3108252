// Hands the screen only whole keys. Most keys that move about are Esc and some characters, and a
// poor connection can deliver those apart. The screen's own parser waits just 50 ms, and would then
// take the rest for typing, such as the D that ends a left arrow.
import screen_io { ScreenIo }
import tasks
import extra/tui

// One wait for the rest of a key. It's short, since the screen's timers interrupt it.
const tick = 10ms

// How soon Esc acts, if nothing follows it.
const escape_delay = 50ms

// A key's pieces may be half a second apart, and this leaves a little over.
const longest_silence = 600ms

// Far longer than any key.
const max_key_bytes = 256

const escape = "\x1b"

// The Esc key, spelled so that nothing after it can be taken for a part of it.
const whole_escape = "\x1b[27u"

// Alt-] begins a terminal's reply too. None is asked for, and waiting for its end would swallow all
// that's typed until the next pause.
const alt_bracket = "\x1b]"

pub type Joiner {
  parser: tui.InputParser,
  // The front of a key whose rest may be on its way.
  held: List<u8> = [],
  silence: Duration = 0s,
  has_sent_escape: Bool = false,
}

pub fn Joiner.new() -> Joiner { Joiner { parser: tui.InputParser.new(max_key_bytes) } }

fn Joiner.held_size(self) -> Size { @held.size }

// Returns the keys that these bytes complete.
fn Joiner.push(edit self, bytes: [u8]) -> List<u8> {
  var whole = List<u8>()
  @silence = 0s
  for byte in bytes {
    @held.push(byte)
    @parser.push([byte])
    if @held.ends_with(alt_bracket) { @parser.flush() }
    while @parser.next() is not none {}
    if not @parser.is_waiting() {
      whole.append(replace(edit @held, []))
      @has_sent_escape = false
    }
  }

  whole
}

// Only time that's spent listening counts, and at most a tick at once. Otherwise a slow save could
// use it all up while the rest of the key is already there to be read.
fn Joiner.add_silence(edit self, waited: Duration) { @silence += min(waited, tick) }

// Returns what to hand on now that a whole tick has brought nothing.
fn Joiner.time_out(edit self) -> List<u8> {
  // Esc has to close a dialog at once. It's still held, in case it turns out to begin a key.
  if @silence >= escape_delay and @held.ends_with(escape) and not @has_sent_escape {
    @has_sent_escape = true
    return copy whole_escape.bytes
  }

  if @silence < longest_silence { return [] }
  unfinished = replace(edit self, Joiner.new()).held
  if unfinished.ends_with(escape) { [] } else { unfinished }
}

pub shared port Pieces = Joiner { held_size, push, add_silence, time_out }

pub data WholeKeys {}

pub WholeKeys is ScreenIo {
  forward size, palette, is_full_screen, hold, release, draw, write, wait_for_resize, suspend

  fn read(self, max_bytes: Size) -> ScreenIo.read {
    loop {
      held = Pieces.held_size()
      patience = if held == 0 { forever } else { tick }
      started = Clock.monotonic()
      received = tasks.limit_waits(patience, () => ScreenIo.read(max(max_bytes - held, 1)))
      Pieces.add_silence(Clock.monotonic() - started)
      whole = match received {
        :bytes(bytes) => Pieces.push(bytes)
        :timed_out if not tasks.is_canceled() => Pieces.time_out()
        other => return other
      }

      if not whole.is_empty() { return :bytes(whole) }
    }
  }
}
