// These tests read every chart back from the page, and compare it with the dancing. That comes from
// `rehearse` and `chain`, which are proved, and not from anything that lays the page out.
import json
import ./book { Book, Part }
import ./chain { chain }
import ./dancer { Beat, Dancer, Passage, rehearse }
import ./floor { Facing, Spot, Turn }
import ./handout { Handout }
import ./paper { Figure, Look, Section, read_page }
import ./phrase { Foot, Move, Phrase, Side }
import ./samples { corner, hold, put, threes }
import ./words

// A foot that a drawing should have. One with no movement is a dotted outline.
data Expected {
  spot: Spot,
  foot: Foot,
  facing: Facing,
  label: Text,
  move: Move? = none,
  is_flagged: Bool = false,
}

fn outline_of(dancer: Dancer, foot: Foot) -> Expected {
  Expected { spot: dancer.spot_of(foot), foot, facing: dancer.facing, label: foot.letter }
}

fn look_in_key(key: Map<Text, Look>, foot: Foot, move: Move?) -> Look {
  made = move else return key["start"]
  step = key["{foot.name} step"]
  if made is :step { step } else { Look { ..key[made.name], fill: step.fill } }
}

// A drawing doesn't say where the center of the floor is, so its first foot settles that.
fn check_drawing(figure: Figure, key: Map<Text, Look>, feet: [Expected], trails: [List<Spot>]) {
  (dx, dy) = (figure.prints[0].spot.x - feet[0].spot.x, figure.prints[0].spot.y - feet[0].spot.y)
  expect figure.prints == feet.map(expected => paper.Print {
    spot: Spot { x: expected.spot.x + dx, y: expected.spot.y + dy },
    foot: expected.foot,
    facing: expected.facing,
    label: expected.label,
    is_flagged: expected.is_flagged,
    look: look_in_key(key, expected.foot, expected.move),
  })

  expect figure.trails == trails.map(trail => trail.map(at => Spot { x: at.x + dx, y: at.y + dy }))
}

fn check_chart(figure: Figure, key: Map<Text, Look>, beats: [Beat], first_number: Int) {
  var footprints = List<Expected>(), lines = List<(Int, Text)>()
  for i, beat in beats {
    warning: Text = if words.warning(beat) is some(reason) { " ! {reason}" } else { "" }
    lines.push((first_number + i, words.movement(beat) + warning))
    made = beat.footprint else continue
    footprints.push(Expected {
      ..outline_of(beat.after, made.foot),
      label: "{first_number + i}",
      move: made.move,
      is_flagged: beat.is_flagged(),
    })
  }

  (start, end) = (beats[0].before, beats[beats.size - 1].after)
  var outlines = List<Expected>(), trails = List<List<Spot>>()
  for foot in [Foot.left, Foot.right] {
    landings = footprints.filter(print => print.foot == foot).map(print => print.spot)
    if landings.first() != start.spot_of(foot) { outlines.push(outline_of(start, foot)) }
    trails.push([start.spot_of(foot)] + landings)
  }

  check_drawing(figure, key, outlines + footprints, trails)
  expect figure.counts == lines
  expect figure.sentences == ["Start {words.stance(start)}.", "End {words.stance(end)}."]
}

// Checks the plan that follows this many parts, and returns how many have been shown after it.
fn check_plan(figure: Figure, key: Map<Text, Look>, passages: [Passage], done: Size) -> Size {
  shown = passages[done..done + figure.numerals.size]
  has_callouts = figure.prints[0].label.to_int() is none
  var feet = List<Expected>(), trail = List<Spot>()
  for i, passage in shown {
    foot = Expected { ..outline_of(passage.start, passage.start.weight), move: :step }
    feet.push(if has_callouts { foot } else { Expected { ..foot, label: "{done + i + 1}" } })
    for counts in 0..=passage.beats.size {
      trail.push(passage.dancer_after(counts).standing_spot())
    }
  }

  finish = shown[shown.size - 1].end
  check_drawing(figure, key, feet + [outline_of(finish, finish.weight)], [trail])

  last = done + shown.size
  parts: Text = if shown.size == 1 { "part {last}" } else { "parts {done + 1} to {last}" }
  expect figure.heading == if shown == passages { "Floor plan" } else { "Floor plan, {parts}" }
  expect figure.sentences[0].ends_with("is the finish.") == (last == passages.size)
  last
}

// Every part's number is in type of at least 3 mm, clear of the others, at the part's start.
fn check_part_numbers(plans: [Figure], passages: [Passage]) {
  numbers = plans.flat_map(plan => plan.numerals.map(numeral => numeral.value))
  expect numbers == List.filled_by(passages.size, i => i + 1)
  for plan in plans {
    // A plan's trail begins where its first part does.
    (drawn, danced) =
      (plan.trails[0][0], passages[plan.numerals[0].value - 1].start.standing_spot())
    for i, numeral in plan.numerals {
      start = passages[numeral.value - 1].start.standing_spot()
      expect drawn.stride_to(numeral.spot, :front) == danced.stride_to(start, :front)
      expect numeral.size >= 3.0
      for other in plan.numerals[..i] {
        expect numeral.is_clear_of(other)

        // Parts that begin on different squares are seen to.
        apart = numeral.spot.stride_to(other.spot, :front)
        squares = F64(apart.right).hypot(F64(apart.forward))
        expect squares == 0.0 or squares * plan.square_mm >= 1.0
      }
    }
  }
}

fn plans_in(section: Section) -> List<Figure> {
  section.figures.filter(figure => figure.heading.starts_with("Floor plan"))
}

// How far through the page the checks have got.
type Reader { sections: List<Section>, charts: Int = 0, warnings: Int = 0 }

fn Reader.check_passage(edit self, edit section: Section, title: Str, passage: Passage, done: Int) {
  for from in 0..passage.beats.size by 8 {
    @charts += 1
    figure = section.figures.remove(0)
    expect figure.heading == "Chart {@charts}. {title}"
    check_chart(figure, section.key, passage.beats[from..].first_items(8), done + from + 1)
  }

  @warnings += passage.beats.count(beat => beat.is_flagged())
}

fn Reader.check_phrase(edit self, phrase: Phrase) {
  var section = @sections.remove(0)
  @check_passage(edit section, "{phrase.name}, as written", rehearse(phrase), 0)
  @check_passage(edit section, "{phrase.name}, other side", rehearse(phrase.mirrored()), 0)
  expect section.title == phrase.name and section.figures.is_empty() and section.warnings.is_empty()
}

fn Reader.check_dance(edit self, dance: book.Dance, phrases: [Phrase]) {
  var section = @sections.remove(0), done = 0
  passages = chain(phrases)
  check_part_numbers(plans_in(section), passages)
  var planned = 0
  while planned < passages.size {
    planned = check_plan(section.figures.remove(0), section.key, passages, planned)
  }

  for i, passage in passages {
    title = "Part {i + 1}, {phrases[i].name}, {dance.parts[i].side.words}"
    @check_passage(edit section, title, passage, done)
    done += passage.beats.size
  }

  expect section.title == dance.name and section.figures.is_empty()
  if passages.size == phrases.size {
    expect section.warnings.is_empty()
  } else {
    @warnings += 1
    stop = "The chart stops here, since part {passages.size + 1} of {phrases.size} doesn't join."
    expect section.warnings
      == ["{stop} {words.bad_join(phrases[passages.size - 1], phrases[passages.size])}"]
  }
}

fn check_pages(printed: Book) {
  pages = Handout.new(printed)
  var reader = Reader { sections: read_page(pages.page().text()) }
  for written in printed.phrases {
    if not written.rows.is_empty() { reader.check_phrase(written.value) }
  }

  for dance in printed.dances {
    phrases = printed.phrases_in(dance)
    if phrases.sum(phrase => phrase.rows.size) > 0 { reader.check_dance(dance, phrases) }
  }

  expect reader.sections.is_empty()
  expect pages.chart_count == reader.charts and pages.warning_count == reader.warnings
}

// Returns a book whose dance has the phrases at these positions, each on the side that joins.
fn book_with_dance(phrases: [Phrase], order: [Size]) -> Book {
  var made = Book.new()
  for i, written in phrases {
    if i > 0 { made.add_phrase() }
    made.set_phrase(i, Phrase { ..written, name: "Phrase {i + 1}" })
  }

  for at, index in order {
    side = Side.all.first_where(side => made.misfit(0, at, Part { phrase: index, side }) is none)
    made.insert_part(0, at, Part { phrase: index, side: side else panic("one side joins") })
  }

  made
}

type Order = List<Bool> where it.size <= 5

test "the pages show just what's danced" (a: Phrase, b: Phrase, order: Order, spoiled: u8?) {
  var made = book_with_dance([a, b], order.map(is_second => if is_second { 1 } else { 0 }))
  if spoiled is some(at) and at < order.size { made.mirror_part(0, at) }
  check_pages(made)
}

test "the pages show a long dance that goes all four ways, up to any bad join" {
  rows = threes().rows + corner().rows + [put(:left, :touch, 0, 1), put(:left, :step, 2, 2)]
  long = Phrase { name: "Long", rows: rows + rows }
  var made = book_with_dance([corner(), long, threes()], [0, 0, 0, 1, 2, 0, 1, 2])
  expect Set.of(chain(made.phrases_in(made.dances[0])).map(part => part.start.facing)).size == 4
  check_pages(made)

  made.mirror_part(0, 4)
  check_pages(made)
}

const reel: [u8] = embed "../examples/reel/steps.json"

test "the pages show the example" { check_pages(json.decode_saved<Book>(reel)) }

fn in_place() -> Phrase { Phrase { name: "In place", rows: [put(:left, :hop, -1, 0)] } }

test "the parts' numbers can be read in a long line, and when they all begin on one square" {
  (phrase, parts) = each((threes(), 16), (in_place(), 12))
  made = book_with_dance([phrase], List.filled(parts, 0))
  plans = plans_in(read_page(Handout.new(made).page().text())[1])
  expect plans.size == 1
  check_part_numbers(plans, chain(made.phrases_in(made.dances[0])))
}

test "a dance is printed exactly when one of its phrases has a count, even a held one" {
  phrases = [Phrase { name: "Empty" }, Phrase { name: "Held", rows: [hold] }]
  var made = book_with_dance(phrases, [each(0, 1), each(0, 1)])
  if each(false, true) { made.mirror_part(0, 1) }
  check_pages(made)
}

test "a short dance keeps its numbers on its footprints" {
  plans = plans_in(read_page(Handout.new(book_with_dance([threes()], [0, 0])).page().text())[1])
  expect plans.size == 1 and plans[0].prints.map(print => print.label) == ["1", "2", "L"]
}

test "a plan that has no room for all of its numbers is split" {
  far = Phrase { name: "Far", rows: [put(:left, :hop, 9999, -9999)] }
  order = each(List.filled(120, 0), List.filled(120, 1), [0, 0, 2, 1, 1, 0, 2])
  made = book_with_dance([threes(), in_place(), far], order.map(index => Size(index)))
  expect plans_in(read_page(Handout.new(made).page().text())[3]).size > 1
  check_pages(made)
}

type Near = Int where -6 <= it <= 6

// A phrase of one hop, which is danced several times running.
data Run { x: Near, y: Near, turn: Turn, times: Repeats }

type Repeats = Int where 1 <= it <= 12
type Runs = List<Run> where 1 <= it.size <= 6

test "the parts' numbers can be read, wherever a dance of many parts wanders" (runs: Runs) {
  phrases = runs.map(run => Phrase {
    name: "Hop",
    rows: [put(:left, :hop, run.x - 1, run.y, turn: run.turn)],
  })

  var order = List<Size>()
  for i, run in runs { order.grow_by(run.times, i) }
  check_pages(book_with_dance(phrases, order))
}

test "no two entries in the key look alike" {
  key = read_page(Handout.new(book_with_dance([threes()], [])).page().text())[0].key
  expect Set.of(key.values()).size == 6
  expect key["hop"].has_ring and key["left step"].fill != key["right step"].fill
}
