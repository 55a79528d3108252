// These tests run the real main, and send it keys as a poor connection or a Mac might.
import server/scenarios { HostProcess, read_file, wait }
import ./main
import ./saving { open_reel, reel, screen, shows }

fn send_apart(program: HostProcess, first: Str, gap: Duration, second: Str) {
  program.type_text(first)
  wait(gap)
  program.type_text(second)
  wait(1s)
}

fn quits_unchanged(program: HostProcess) -> Bool {
  program.type_text("q")
  program.wait_for_exit(1s) == 0 and read_file("class/steps.json") == reel.utf8()
}

test "a left arrow in two pieces isn't a D" with scenarios {
  scenarios.run(main.main, autostart: false, () => {
    program = open_reel()
    send_apart(program, each("\t\x1b[", "\t\x1bO"), each(100ms, 400ms, 500ms), "D")
    expect screen(program).contains("╭ First reel") and not screen(program).contains("Delete")
    program.type_text("\x1b[D")
    expect quits_unchanged(program)
  })
}

test "a key that's cut after its Esc, or has Alt, makes no edit" with scenarios {
  scenarios.run(main.main, autostart: false, () => {
    program = open_reel()
    (rest, gap) = each(("[A", 100ms), ("[F", 100ms), ("[6~", 100ms), ("f", 0s), ("\x7f", 0s))
    if gap == 0s { program.type_text("\x1b{rest}") } else { send_apart(program, "\x1b", gap, rest) }
    program.type_text("u")
    expect shows(program, "nothing to undo") and quits_unchanged(program)
  })
}

test "Esc closes a dialog at once, and a second later [ is a turn" with scenarios {
  scenarios.run(main.main, autostart: false, () => {
    program = open_reel()
    program.type_text("?")
    expect shows(program, "undo, redo")
    program.type_text("\x1b")
    wait(70ms)
    expect not screen(program).contains("undo, redo")

    wait(930ms)
    program.type_text("[")
    expect shows(program, "4 R step  on R ←")
  })
}
