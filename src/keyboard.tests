// These tests run the real main, and send it keys as a poor connection or a Mac might.
import server/scenarios { HostProcess, read_file, set_disk_fault, wait }
import ./machine { open_reel, saved_rows, screen, shows, stop }
import ./main
import ./samples { reel }

fn send_apart(program: HostProcess, first: Str, gap: Duration, second: Str) {
  program.type_text(first)
  wait(gap)
  program.type_text(second)
  wait(1s)
}

fn quits_unchanged(program: HostProcess) -> Bool {
  stop(program, :quit) == 0 and read_file("class/steps.json") == reel.utf8()
}

test "a left arrow in two pieces isn't a D" with scenarios {
  scenarios.run(main.main, autostart: false, () => {
    program = open_reel()
    send_apart(program, each("\t\x1b[", "\t\x1bO"), each(100ms, 400ms, 500ms), "D")
    expect screen(program).contains("╭ First reel") and not screen(program).contains("Delete")
    program.type_text("\x1b[D")
    expect quits_unchanged(program)
  })
}

test "a key that's cut after its Esc, or has Alt, makes no edit" with scenarios {
  scenarios.run(main.main, autostart: false, () => {
    program = open_reel()
    (rest, gap) = each(("[A", 100ms), ("[F", 100ms), ("[6~", 100ms), ("f", 0s), ("\x7f", 0s))
    if gap == 0s { program.type_text("\x1b{rest}") } else { send_apart(program, "\x1b", gap, rest) }
    program.type_text("u")
    expect shows(program, "nothing to undo") and quits_unchanged(program)
  })
}

test "Esc closes a dialog at once, and a second later [ is a turn" with scenarios {
  scenarios.run(main.main, autostart: false, () => {
    program = open_reel()
    program.type_text("?")
    expect shows(program, "undo, redo")
    program.type_text("\x1b")
    wait(70ms)
    expect not screen(program).contains("undo, redo")

    wait(930ms)
    program.type_text("[")
    expect shows(program, "4 R step  on R ←")
  })
}

test "a slow save between a key's pieces doesn't part them" with scenarios {
  scenarios.run(main.main, autostart: false, () => {
    program = open_reel()
    set_disk_fault(:slow(4s))
    program.type_text("l")
    wait(10ms * each(0..10))
    send_apart(program, "\x1b", 400ms, "[A")
    wait(10s)
    program.type_text("u")
    expect shows(program, "4. Step onto")
  })
}

test "typing goes on after a key that's never finished" with scenarios {
  scenarios.run(main.main, autostart: false, () => {
    program = open_reel()
    (front, gap) = each(("\x1b", 700ms), ("\x1b[", 700ms), ("\x1b[1;", 2s), ("\x1b]", 100ms))
    send_apart(program, front, gap, "l")
    expect saved_rows() == 5
  })
}

// Each retry interrupts the wait for the rest of a key.
test "saves that keep failing don't hold an Esc for longer" with scenarios {
  scenarios.run(main.main, autostart: false, () => {
    program = open_reel()
    set_disk_fault(:full)
    program.type_text("l")
    wait(1s + 10ms * each(0..10))
    send_apart(program, "\x1b", 700ms, "o")
    expect screen(program).contains("6. Hold")
  })
}

test "a paste that's cut anywhere is still a paste" with scenarios {
  scenarios.run(main.main, autostart: false, () => {
    program = open_reel()
    paste = "\x1b[200~lx\x1b[201~"
    cut = each(0..paste.size)
    send_apart(program, paste[..cut], longest_gap, paste[cut..])
    program.type_text("N{paste}\r")
    expect shows(program, "Skip threeslx, as written")
    program.type_text("uu")
    expect shows(program, "nothing to undo")
  })
}

// The keys that only move about, in the ways that terminals send them.
const moving_keys = [
  "\x1b[A", "\x1b[B", "\x1b[C", "\x1b[D", "\x1bOA", "\x1bOB", "\x1bOC", "\x1bOD",
  "\x1b[H", "\x1b[F", "\x1bOH", "\x1bOF", "\x1b[1~", "\x1b[4~", "\x1b[5~", "\x1b[6~",
  "\x1b[1;2D", "\x1b[1;3D", "\x1b[1;5D", "\x1b\x1b[D", "\x1b[[D", "\x1b[Z", "\x1b", "\t", ",", ".",
]

type Ascii = u8 where it < 128
type Harmless = moving(u8) | with_alt(Ascii)

fn Harmless.bytes(self) -> List<u8> {
  match self {
    :moving(which) => copy moving_keys[which % moving_keys.size].bytes
    :with_alt(byte) => concat(["\x1b", [byte]])
  }
}

// The limit comes from rule 11 in NOTES.md.
const longest_gap = 500ms

fn share_of(longest: Duration, share: u8) -> Duration { longest * share / 255 }

// A key, the gap after each of its bytes but the last, and the pause before the next key.
data Sending { key: Harmless, gaps: [u8; 5], pause: u8 }

type Sendings = List<Sending> where it.size <= 12

test "however they arrive, keys that only move about or have Alt never change the book" (
  sendings: Sendings,
) with scenarios {
  scenarios.run(main.main, autostart: false, () => {
    program = open_reel()
    program.type_text(each("", "\t", "?", "N", "\ta"))
    for sending in sendings {
      for i, byte in sending.key.bytes() {
        if i > 0 { wait(share_of(longest_gap, sending.gaps[i - 1])) }
        program.type_bytes([byte])
      }

      wait(share_of(2s, sending.pause))
    }

    wait(2s)
    program.type_text("\x1b")
    wait(1s)
    program.type_text("u")
    expect shows(program, "nothing to undo") and quits_unchanged(program)
  })
}

test "a key that's cut anywhere acts as it does whole" with scenarios {
  scenarios.run(main.main, autostart: false, () => {
    key = moving_keys[each(0..moving_keys.size)]
    var screens = List<Text>()
    for cut in 0..key.size {
      program = open_reel()
      program.type_text(",")
      send_apart(program, key[..cut], longest_gap, key[cut..])
      screens.push(screen(program))
      expect quits_unchanged(program)
    }

    expect screens.all(shown => shown == screens[0])
  })
}

test "no key with Alt does anything, on either screen or in a dialog" with scenarios {
  scenarios.run(main.main, autostart: false, () => {
    program = open_reel()
    program.type_text(each("", "\t", "?", "N", "\ta"))
    wait(1s)
    before = screen(program)
    ascii = List.filled_by(128, code => "{Char(u8(code))}").filter(key => key != "\x1b")
    for key in ascii + ["é", "[1;3A", "[1;3D", "\x1b[A", "\x1b[D", "\x1b[6~"] {
      program.type_text("\x1b{key}")
      wait(1s)
      expect screen(program) == before
    }

    program.type_text("\x1b")
    wait(1s)
    expect quits_unchanged(program)
  })
}
