// These tests read every chart back from the page, and compare it with the dancing. That comes from
// `rehearse` and `chain`, which are proved, and from the model in counting.tests, and not from
// anything that lays the page out.
import ./book { Book, Part }
import ./chain { chain }
import ./counting { Rhythms, count_aloud, phrases_of }
import ./dance_timing { time_dance }
import ./dancer { DancedRow, Dancer, Passage, rehearse }
import ./floor { Facing, Spot, Turn }
import ./handout { Handout }
import ./paper { Figure, Look, Numeral, Section, read_page }
import ./phrase { Foot, Move, Phrase, Row, Side, Tune }
import ./samples { corner, first_reel, hold, hops, put, threes }
import ./words

// A foot that a drawing should have. One with no movement is a dotted outline.
data Expected {
  spot: Spot,
  foot: Foot,
  facing: Facing,
  label: Text,
  move: Move? = none,
  is_flagged: Bool = false,
}

fn outline_of(dancer: Dancer, foot: Foot) -> Expected {
  Expected { spot: dancer.spot_of(foot), foot, facing: dancer.facing, label: foot.letter }
}

fn look_in_key(key: Map<Text, Look>, foot: Foot, move: Move?) -> Look {
  made = move else return key["start"]
  step = key["{foot.name} step"]
  if made is :step { step } else { Look { ..key[made.name], fill: step.fill } }
}

// A drawing doesn't say where the center of the floor is, so its first foot settles that.
fn check_drawing(figure: Figure, key: Map<Text, Look>, feet: [Expected], trails: [List<Spot>]) {
  (dx, dy) = (figure.prints[0].spot.x - feet[0].spot.x, figure.prints[0].spot.y - feet[0].spot.y)
  expect figure.prints == feet.map(expected => paper.Print {
    spot: Spot { x: expected.spot.x + dx, y: expected.spot.y + dy },
    foot: expected.foot,
    facing: expected.facing,
    label: expected.label,
    is_flagged: expected.is_flagged,
    look: look_in_key(key, expected.foot, expected.move),
  })

  expect figure.trails == trails.map(trail => trail.map(at => Spot { x: at.x + dx, y: at.y + dy }))
}

fn check_legible(figure: Figure) {
  for i, numeral in figure.numerals {
    expect numeral.size >= 3.0
    for j, other in figure.numerals {
      if i == j { continue }
      expect numeral.is_clear_of(other)
      if other.line is some(line) { expect not numeral.is_struck_by(line) }
    }
  }
}

fn check_chart(
  figure: Figure,
  key: Map<Text, Look>,
  rows: [DancedRow],
  calls: [Text],
  notes: [Text],
) {
  var footprints = List<Expected>(), lines = List<(Text, Text)>()
  for i, row in rows {
    warning: Text = if words.weight_flag(row) is some(reason) { " ! {reason}" } else { "" }
    too_quick = if calls[i].contains("+") {
      " ! This is too quick, since the tune has no more room after that count."
    } else {
      ""
    }

    lines.push((calls[i], words.movement(row) + warning + too_quick))
    made = row.footprint else continue
    footprints.push(Expected {
      ..outline_of(row.after, made.foot),
      label: calls[i],
      move: made.move,
      is_flagged: row.is_flagged(),
    })
  }

  (start, end) = (rows[0].before, rows[rows.size - 1].after)
  var outlines = List<Expected>(), trails = List<List<Spot>>()
  for foot in [Foot.left, Foot.right] {
    landings = footprints.filter(print => print.foot == foot).map(print => print.spot)
    if landings.first() != start.spot_of(foot) { outlines.push(outline_of(start, foot)) }
    trails.push([start.spot_of(foot)] + landings)
  }

  // Each footprint has one call, which is on it or has a line to it.
  var labeled = copy figure
  for numeral in figure.numerals {
    labeled.prints[numeral.print else panic("a line ends on no footprint")].label = numeral.label
  }

  expect figure.numerals.size == footprints.size
  check_legible(figure)

  check_drawing(labeled, key, outlines + footprints, trails)
  expect figure.rows == lines
  expect figure.sentences == notes + ["Start {words.stance(start)}.", "End {words.stance(end)}."]
}

// Checks the plan that follows this many parts, and returns how many have been shown after it.
fn check_plan(figure: Figure, key: Map<Text, Look>, passages: [Passage], done: Size) -> Size {
  shown = passages[done..done + figure.numerals.size]
  has_callouts = figure.prints[0].label.to_int() is none
  var feet = List<Expected>(), trail = List<Spot>()
  for i, passage in shown {
    foot = Expected { ..outline_of(passage.start, passage.start.weight), move: :step }
    feet.push(if has_callouts { foot } else { Expected { ..foot, label: "{done + i + 1}" } })
    for rows in 0..=passage.rows.size { trail.push(passage.dancer_after(rows).standing_spot()) }
  }

  finish = shown[shown.size - 1].end
  check_drawing(figure, key, feet + [outline_of(finish, finish.weight)], [trail])

  last = done + shown.size
  parts: Text = if shown.size == 1 { "part {last}" } else { "parts {done + 1} to {last}" }
  expect figure.heading == if shown == passages { "Floor plan" } else { "Floor plan, {parts}" }
  expect figure.sentences[0].ends_with("is the finish.") == (last == passages.size)
  last
}

// Every part's number is in type of at least 3 mm, clear of the others, at the part's start.
fn check_part_numbers(plans: [Figure], passages: [Passage]) {
  numbers = plans.flat_map(plan => plan.numerals.map(numeral => numeral.label))
  expect numbers == List.filled_by(passages.size, i => "{i + 1}")
  for plan in plans {
    // A plan's trail begins where its first part does.
    (drawn, danced) =
      (plan.trails[0][0], passages[part_index(plan.numerals[0])].start.standing_spot())
    for i, numeral in plan.numerals {
      start = passages[part_index(numeral)].start.standing_spot()
      expect drawn.stride_to(numeral.spot, :front) == danced.stride_to(start, :front)
      expect numeral.size >= 3.0
      for other in plan.numerals[..i] {
        expect numeral.is_clear_of(other)

        // Parts that begin on different squares are seen to.
        apart = numeral.spot.stride_to(other.spot, :front)
        squares = F64(apart.right).hypot(F64(apart.forward))
        expect squares == 0.0 or squares * plan.square_mm >= 1.0
      }
    }
  }
}

fn part_index(numeral: Numeral) -> Int { (numeral.label.to_int() else panic("not a number")) - 1 }

fn plans_in(section: Section) -> List<Figure> {
  section.figures.filter(figure => figure.heading.starts_with("Floor plan"))
}

// How far through the page the checks have got.
type Reader { sections: List<Section>, charts: Int = 0, warnings: Int = 0 }

// Fills each chart with whole counts, each with its quick rows. One that no chart could hold goes
// in a row at a time.
fn chart_sizes(calls: [Text]) -> List<Int> {
  var counts: List<Int> = [0], sizes: List<Int> = [0]
  for call in calls {
    if call.trim_chars(ascii_set("()")).to_int() is not none { counts.push(0) }
    counts[counts.size - 1] += 1
  }

  for rows in counts.flat_map(size => if size > 8 {
    List.filled(size, 1)
  } else {
    List.filled(1, size)
  }) {
    if sizes[sizes.size - 1] + rows > 8 { sizes.push(0) }
    sizes[sizes.size - 1] += rows
  }

  sizes.filter(size => size > 0)
}

fn Reader.check_passage(
  edit self,
  edit section: Section,
  title: Str,
  passage: Passage,
  calls: [Text],
  notes: [Text],
) {
  var from = 0
  for size in chart_sizes(calls) {
    @charts += 1
    (figure, to) = (section.figures.remove(0), from + size)
    expect figure.heading == "Chart {@charts}. {title}"
    check_chart(figure, section.key, passage.rows[from..to], calls[from..to], notes)
    from = to
  }

  expect from == passage.rows.size
  @warnings += passage.rows.count(row => row.is_flagged())
  @warnings += calls.count(call => call.contains("+"))
}

fn Reader.check_phrase(edit self, phrase: Phrase) {
  var section = @sections.remove(0)
  calls = count_aloud([phrase], 1).parts[0].calls
  notes: List<Text> = if words.phrase_summary(phrase) is some(summary) { [summary] } else { [] }
  @check_passage(edit section, "{phrase.name}, as written", rehearse(phrase), calls, notes)
  @check_passage(
    edit section,
    "{phrase.name}, other side",
    rehearse(phrase.mirrored()),
    calls,
    notes,
  )
  expect section.title == phrase.name and section.figures.is_empty() and section.warnings.is_empty()
}

fn Reader.check_dance(edit self, dance: book.Dance, phrases: [Phrase]) {
  var section = @sections.remove(0)
  passages = chain(phrases)
  check_part_numbers(plans_in(section), passages)
  var planned = 0
  while planned < passages.size {
    planned = check_plan(section.figures.remove(0), section.key, passages, planned)
  }

  counted = count_aloud(phrases, passages.size)
  timed = time_dance(phrases, passages.size)
  summary = words.dance_summary(timed.music, timed.length) else ""
  if counted.is_mixed {
    @warnings += 1
    expect section.notes == ["! {summary}"] and summary.starts_with("Mixed tunes")
  } else {
    expect section.notes.join("") == summary and summary.is_empty() == (counted.tune is none)
  }

  for i, passage in passages {
    var notes = List<Text>()
    if counted.tune is not none {
      notes.push(words.phrase_summary(phrases[i]) else panic("no tune"))
    }

    match counted.parts[i].count_one {
      none => {}
      some((bar, 1)) => notes.push("Count 1 begins bar {bar}.")
      some((bar, count)) => {
        @warnings += 1
        notes.push("! Count 1 falls on count {count} of bar {bar}.")
      }
    }

    title = "Part {i + 1}, {phrases[i].name}, {dance.parts[i].side.words}"
    @check_passage(edit section, title, passage, counted.parts[i].calls, notes)
  }

  expect section.title == dance.name and section.figures.is_empty()
  if passages.size == phrases.size {
    expect section.warnings.is_empty()
  } else {
    @warnings += 1
    stop = "The chart stops here, since part {passages.size + 1} of {phrases.size} doesn't join."
    expect section.warnings
      == ["{stop} {words.bad_join(phrases[passages.size - 1], phrases[passages.size])}"]
  }
}

fn check_pages(printed: Book) {
  pages = Handout.new(printed)
  var reader = Reader { sections: read_page(pages.page().text()) }
  for written in printed.phrases {
    if not written.rows.is_empty() { reader.check_phrase(written.value) }
  }

  for dance in printed.dances {
    phrases = printed.phrases_in(dance)
    if phrases.sum(phrase => phrase.rows.size) > 0 { reader.check_dance(dance, phrases) }
  }

  expect reader.sections.is_empty()
  expect pages.chart_count == reader.charts and pages.warning_count == reader.warnings
}

// Returns a book whose dance has the phrases at these positions, each on the side that joins.
fn book_with_dance(phrases: [Phrase], order: [Size]) -> Book {
  var made = Book.new()
  for i, written in phrases {
    if i > 0 { made.add_phrase() }
    made.set_phrase(i, Phrase { ..written, name: "Phrase {i + 1}" })
  }

  for at, index in order {
    side = Side.all.first_where(side => made.misfit(0, at, Part { phrase: index, side }) is none)
    made.insert_part(0, at, Part { phrase: index, side: side else panic("one side joins") })
  }

  made
}

type Order = List<Bool> where it.size <= 5

test "the pages show just what's danced" (a: Phrase, b: Phrase, order: Order, spoiled: u8?) {
  var made = book_with_dance([a, b], order.map(is_second => if is_second { 1 } else { 0 }))
  if spoiled is some(at) and at < order.size { made.mirror_part(0, at) }
  check_pages(made)
}

test "the pages show a long dance that goes all four ways, up to any bad join" {
  rows = threes().rows + corner().rows + [put(:left, :touch, 0, 1), put(:left, :step, 2, 2)]
  long = Phrase { name: "Long", rows: rows + rows }
  var made = book_with_dance([corner(), long, threes()], [0, 0, 0, 1, 2, 0, 1, 2])
  expect Set.of(chain(made.phrases_in(made.dances[0])).map(part => part.start.facing)).size == 4
  check_pages(made)

  made.mirror_part(0, 4)
  check_pages(made)
}

test "the pages show the example" { check_pages(first_reel()) }

test "the pages show a dance as it's counted aloud" (tune: Tune, rhythms: Rhythms, spoiled: u8?) {
  phrases = phrases_of(tune, rhythms)
  var made = book_with_dance(phrases, List.filled_by(phrases.size, i => i))
  if spoiled is some(at) and at < phrases.size { made.mirror_part(0, at) }
  check_pages(made)
}

fn sections_of(printed: Book) -> List<Section> { read_page(Handout.new(printed).page().text()) }

// Returns the calls under each chart.
fn calls_in(section: Section) -> List<Text> {
  charts = section.figures.filter(figure => figure.heading.starts_with("Chart"))
  charts.map(figure => figure.rows.map(((call, _)) => call).join(" "))
}

fn retune(edit made: Book, index: Size, tune: Tune, has_lead_in: Bool) {
  made.set_phrase(index, Phrase { ..made.phrases[index].value, tune, has_lead_in })
  check_pages(made)
}

test "the example is numbered from 1 to 36 until all of its phrases are reels" {
  var made = first_reel()
  numbers = List.filled_by(36, i => "{i + 1}").join(" ")
  expect calls_in(sections_of(made)[3]).join(" ") == numbers

  retune(edit made, 0, :reel, true)
  mixed = sections_of(made)
  expect calls_in(mixed[0]) == ["(4) 1 2 3", "(4) 1 2 3"]
  expect calls_in(mixed[3]).join(" ") == numbers and Handout.new(made).warning_count == 1

  retune(edit made, 1, :reel, true)
  retune(edit made, 2, :reel, false)
  dance = sections_of(made)[3]
  expect dance.notes == ["Tune: reel. Length: 9 bars, 4 counts over 8 bars."]
  expect calls_in(dance).size == 6 and calls_in(dance)[3] == "(4) 1 2 3 4 5 6 7"
  expect Handout.new(made).warning_count == 2

  retune(edit made, 2, :reel, true)
  expect Handout.new(made).warning_count == 0
}

test "a row that's too quick only at a join is the one warning" {
  var made = book_with_dance([hops(:reel, "&xxxx&")], [0, 0])
  expect calls_in(sections_of(made)[1]) == ["(4&) 1 2 3 4 4&", "(4+) 1 2 3 4 4&"]
  expect Handout.new(made).warning_count == 1

  retune(edit made, 0, :jig, false)
  expect Handout.new(made).warning_count == 0
}

test "a chart ends early to keep a count with its quick rows, but only if they'd fit on one" {
  (rhythm, expected) = each(
    ("x&&x&&x&&x", "1 1& 1a 2 2& 2a | 3 3& 3a 4"),
    ("x&&x&&x&x", "1 1& 1a 2 2& 2a 3 3& | 4"),
    ("xx&&&&&&&", "1 | 2 2& 2a 2+ 2+ 2+ 2+ 2+"),
    ("xx&&&&&&&&x", "1 2 2& 2a 2+ 2+ 2+ 2+ | 2+ 2+ 3"),
    ("&&&&&&&&&x", "(3&) (3a) (3+) (3+) (3+) (3+) (3+) (3+) | (3+) 1"),
  )

  made = book_with_dance([hops(:slip_jig, rhythm)], [0])
  expect calls_in(sections_of(made)[1]).join(" | ") == expected
  check_pages(made)
}

fn in_place() -> Phrase { Phrase { name: "In place", rows: [put(:left, :hop, -1, 0)] } }

test "the parts' numbers can be read in a long line, and when they all begin on one square" {
  (phrase, parts) = each((threes(), 16), (in_place(), 12))
  made = book_with_dance([phrase], List.filled(parts, 0))
  plans = plans_in(sections_of(made)[1])
  expect plans.size == 1
  check_part_numbers(plans, chain(made.phrases_in(made.dances[0])))
}

test "a dance is printed exactly when one of its phrases has a row, even a held one" {
  phrases = [Phrase { name: "Empty" }, Phrase { name: "Held", rows: [hold] }]
  var made = book_with_dance(phrases, [each(0, 1), each(0, 1)])
  if each(false, true) { made.mirror_part(0, 1) }
  check_pages(made)
}

test "a short dance keeps its numbers on its footprints" {
  plans = plans_in(sections_of(book_with_dance([threes()], [0, 0]))[1])
  expect plans.size == 1 and plans[0].prints.map(print => print.label) == ["1", "2", "L"]
}

test "a plan that has no room for all of its numbers is split" {
  far = Phrase { name: "Far", rows: [put(:left, :hop, 9999, -9999)] }
  order = each(List.filled(120, 0), List.filled(120, 1), [0, 0, 2, 1, 1, 0, 2])
  made = book_with_dance([threes(), in_place(), far], order.map(index => Size(index)))
  expect plans_in(sections_of(made)[3]).size > 1
  check_pages(made)
}

type Near = Int where -6 <= it <= 6

// A phrase of one hop, which is danced several times running.
data Run { x: Near, y: Near, turn: Turn, times: Repeats }

type Repeats = Int where 1 <= it <= 12
type Runs = List<Run> where 1 <= it.size <= 6

test "the parts' numbers can be read, wherever a dance of many parts wanders" (runs: Runs) {
  phrases = runs.map(run => Phrase {
    name: "Hop",
    rows: [put(:left, :hop, run.x - 1, run.y, turn: run.turn)],
  })

  var order = List<Size>()
  for i, run in runs { order.grow_by(run.times, i) }
  check_pages(book_with_dance(phrases, order))
}

test "eight hops on one square have their numbers in rings" {
  made = book_with_dance([hops(none, "xxxxxxxx")], [])
  expect sections_of(made)[0].figures[0].numerals.count(numeral => numeral.line is not none) == 8
  check_pages(made)
}

test "a slip jig that's all on one square can be read" {
  var written = hops(:slip_jig, "x&&x&&x&&x")
  for i, edit row in written.rows {
    row.footprint = put(if i % 2 == 0 { :right } else { :left }, :step, 0, 0).footprint
  }

  check_pages(book_with_dance([written], []))
}

test "a call stays on its footprint if it's large enough there" {
  var written = threes()
  written.rows.push(put(:right, :hop, 0, 3))
  numerals = sections_of(book_with_dance([written], []))[0].figures[0].numerals
  expect numerals.filter(numeral => numeral.line is none).map(numeral => numeral.label)
    == ["1", "2", "3"]
}

test "a long phrase's numbers can be read as they get more digits" {
  long = Phrase {
    name: "Long",
    rows: List.filled(995, hold) + threes().rows + hops(none, "xxxxxxxxxxxxx").rows,
  }

  check_pages(book_with_dance([long], []))
}

test "among close steps, no line runs over the end of another" {
  squares: [(Close, Close)] = [(0, -1), (0, 1), (-1, 1), (0, 1), (1, 1), (-1, -1), (1, 1), (1, 1)]
  written = Phrase { name: "Close", rows: squares.map(((x, y)) => put(:left, :hop, x, y)) }
  numerals = sections_of(book_with_dance([written], []))[0].figures[each(0, 1)].numerals
  lines = numerals.filter_map(numeral => numeral.line)
  expect lines.size == 5
  for line in lines {
    expect lines.all(other => other == line or line.distance_to(other.end_x, other.end_y) > 2.0)
  }
}

test "the calls go down the side if there's no room for them near their footprints" {
  var written = hops(:jig, "&xxxxxx")
  written.rows.push(put(:right, :step, each(0, 9999), each(40, -9999)))
  made = book_with_dance([written], [])
  numerals = sections_of(made)[0].figures[0].numerals
  expect numerals.all(numeral => numeral.x == numerals[0].x)
  check_pages(made)
}

type Close = Int where -1 <= it <= 1

data Huddled { foot: Foot, x: Close, y: Close, turn: Turn, is_quick: Bool }

type Huddle = List<Huddled> where 6 <= it.size <= 16

test "calls can be read however the feet huddle, and however far one strides" (
  huddle: Huddle,
  tune: Tune?,
  stride: (i8, i8)?,
) {
  var rows = huddle.map(step => Row {
    ..put(step.foot, :step, step.x, step.y, turn: step.turn),
    is_quick: step.is_quick,
  })

  if stride is some((x, y)) { rows[3] = put(:left, :hop, x, y) }
  check_pages(book_with_dance([Phrase { name: "Huddle", rows, tune }], []))
}

// README.md gives this limit.
test "footprints that share a square are 2 mm apart, on a chart of 18 squares each way" {
  var written = hops(:jig, "&xxxxxx")
  written.rows.push(put(:right, :step, 16, 17))
  figure = sections_of(book_with_dance([written], []))[0].figures[0]
  ends = figure.numerals.filter_map(numeral => numeral.line)
  expect ends.size == 8
  for i, line in ends {
    expect ends[..i].all(other => (line.end_x - other.end_x).hypot(line.end_y - other.end_y) >= 2.0)
  }
}

test "no two entries in the key look alike" {
  key = sections_of(book_with_dance([threes()], []))[0].key
  expect Set.of(key.values()).size == 6
  expect key["hop"].has_circle and key["left step"].fill != key["right step"].fill
}
