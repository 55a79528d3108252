// Follows "Your first dance" in README.md, so change the two together.
import server/scenarios
import ./key_codes { down, left, right, up }
import ./machine { open_class, printed_sections, stop, type_keys }
import ./main
import ./screens { panel_rows }

test "the first dance goes as README.md says" with scenarios {
  scenarios.run(main.main, autostart: false, () => {
    program = open_class()
    expect type_keys(program, "{left}l").contains("!")
    expect not type_keys(program, "h").contains("!")

    threes = type_keys(program, "{up}{up}{right}r{down}l{up}{up}r")
    expect threes.contains("[R↑s]")
      and panel_rows(threes, 1)[..5] == [
        "    Start on the left",
        "  1 L hop   on L ↑",
        "  2 R step  on R ↑",
        "  3 L step  on L ↑",
        "  4 R step  on R ↑",
      ]

    mirrored = type_keys(program, "m")
    expect mirrored.contains("Phrase 1, other side")
    expect mirrored.contains("4. Step onto the left foot, 1 forward, in front of the right.")

    expect panel_rows(type_keys(program, "\ta\ra\r"), 1)
      == ["    Start", "  1 L→R Phrase 1", "  2 R→L Phrase 1", "8 counts"]

    expect type_keys(program, "P").contains("Printed 4 charts. ") and stop(program, :quit) == 0
    expect printed_sections().flat_map(section => section.figures.map(figure => figure.heading))
      == [
        "Chart 1. Phrase 1, as written",
        "Chart 2. Phrase 1, other side",
        "Floor plan",
        "Chart 3. Part 1, Phrase 1, as written",
        "Chart 4. Part 2, Phrase 1, other side",
      ]
  })
}
