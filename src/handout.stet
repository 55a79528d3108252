// The take-home pages: numbered charts with the movements written out underneath.
import markup
import ./book { Book, Dance }
import ./danced { DancedDance, DancedPhrase }
import ./dancer { DancedRow }
import ./diagram { chart_diagram, diagram_area, figure_width, plan_diagram }
import ./floor { Spot }
import ./marks { Area, Mark, chart_marks, plan_marks, without_retraced }
import ./phrase { Foot, Move, Phrase, Side }
import ./symbols { symbol }
import ./timing { Call }
import ./words

// More footprints than this on one chart are hard to follow.
const rows_per_chart = 8

const style: Html = embed "handout_style.html"

pub type Handout {
  sections: List<Html> = [],
  pub readonly chart_count: Size = 0,
  // How many weight flags, bad joins and faults of timing the pages show.
  pub readonly warning_count: Size = 0,
}

// Has a section for each phrase and each dance that has a row.
pub fn Handout.new(book: Book) -> Handout {
  var handout = Handout {}
  for phrase in book.phrases {
    if not phrase.rows.is_empty() { handout.add_phrase(phrase.value) }
  }

  for dance in book.dances {
    phrases = book.phrases_in(dance)
    if phrases.any(phrase => not phrase.rows.is_empty()) {
      handout.add_dance(dance, DancedDance.new(phrases))
    }
  }

  handout
}

pub fn Handout.page(self) -> Html {
  """
    <!doctype html>
    <html lang="en"><head><meta charset="utf-8"><title>Footprint charts</title>
    {style}</head><body>
    {@sections}</body></html>

    """
}

fn Handout.add_phrase(edit self, phrase: Phrase) {
  var figures = List<Html>()
  for side in Side.all {
    shown = phrase.on(side)
    title = "{phrase.name}, {side.words}"
    figures.append(@charts(title, DancedPhrase.alone(shown), phrase_note(shown)))
  }

  @sections.push(section(phrase.name, "", figures))
}

fn Handout.add_dance(edit self, dance: Dance, danced: DancedDance) {
  if danced.music is :mixed { @warning_count += 1 }
  @warning_count += danced.off_the_bar_count()

  var figures = floor_plans(danced.parts, 0, danced.parts.size)
  for i, part in danced.parts {
    phrase = danced.phrases[i]
    title = "Part {i + 1}, {phrase.name}, {dance.parts[i].side.words}"
    figures.append(@charts(title, part, part_note(phrase, part)))
  }

  if danced.bad_join() is some(join) {
    @warning_count += 1
    reason = words.bad_join(join.previous_phrase, join.phrase)
    figures.push("""
      <p class="warning"><b>The chart stops here, since part {join.part} of {dance.parts.size} doesn't join.</b> {reason}</p>
      """)
  }

  @sections.push(section(dance.name, dance_note(danced), figures))
}

fn phrase_note(phrase: Phrase) -> Html {
  paragraph(words.phrase_summary(phrase) else return "", false)
}

fn part_note(phrase: Phrase, part: DancedPhrase) -> Html {
  if not part.has_tune { return "" }
  summary = phrase_note(phrase)
  place = part.timing.count_one else return summary
  Html.join([summary, paragraph(words.count_one(place), part.timing.is_off_the_bar())])
}

fn dance_note(danced: DancedDance) -> Html {
  summary = words.dance_summary(danced.music, danced.length) else return ""
  paragraph(summary, danced.music is :mixed)
}

fn paragraph(text: Str, is_warning: Bool) -> Html {
  if is_warning { "<p class=\"warning\"><b>{text}</b></p>" } else { "<p>{text}</p>" }
}

// Returns as many charts as the phrase needs, each with the note on it.
fn Handout.charts(edit self, title: Str, danced: DancedPhrase, note: Html) -> List<Html> {
  calls = danced.timing.calls
  var figures = List<Html>(), from = 0
  while from < calls.size {
    to = from + rows_on_next_chart(calls[from..])
    @chart_count += 1
    figures.push(chart("Chart {@chart_count}. {title}", note, danced, from, to))
    from = to
  }

  @warning_count += danced.passage.flag_count() + danced.too_quick_count()
  figures
}

// A chart ends early to keep a count with its quick rows, if they'd fit on one.
fn rows_on_next_chart(calls: [Call]) -> Size {
  // No chart is empty or has more than eight rows, and one only ends early just before a count.
  claim min(calls.size, 1) <= result <= min(calls.size, 8)
  claim if result < min(calls.size, 8) {
    calls[result].division is :on_count
      and every i in result + 1..=8 { calls[i].division is not :on_count }
  }

  if calls.size <= rows_per_chart { return calls.size }

  // This is the count of the first row that there's no room for.
  count = calls[..rows_per_chart + 1].find_last_where(call => not call.is_quick())
    else return rows_per_chart
  following = calls[count + 1..].first_items(rows_per_chart)
  would_fit = following.size < rows_per_chart or following.any(call => not call.is_quick())
  if would_fit { count } else { rows_per_chart }
}

// Shows the rows from `from` up to `to`.
fn chart(heading: Str, note: Html, danced: DancedPhrase, from: Size, to: Size) -> Html {
  require from < to

  rows = danced.passage.rows[from..to]
  calls = danced.timing.calls[from..to]
  (start, end) = (rows[0].before, rows[rows.size - 1].after)
  marks = chart_marks(start, rows, calls)
  trails = Foot.all.map(foot => marks.filter(mark => mark.foot == foot).map(mark => mark.spot))
  area = diagram_area(marks.map(mark => mark.spot))
  var items = List<Html>()
  for i, row in rows { items.push(written_row(row, calls[i], danced.has_tune)) }

  caption: Html = """
    {note}<p>Start {words.stance(start)}.</p>
    <ol>
    {items}</ol>
    <p>End {words.stance(end)}.</p>
    """
  figure(heading, area, chart_diagram(area, without_retraced(marks), trails), caption)
}

// A list can only number its items, so a call is written in the number's place.
fn written_row(row: DancedRow, call: Call, has_tune: Bool) -> Html {
  var warnings = List<Html>()
  for warning in words.row_warnings(row, call) {
    warnings.push(" <b class='warning'>! {warning}</b>")
  }

  line: Html = "{words.movement(row)}{warnings}"
  if has_tune {
    "<li class='called'><b>{call}</b> {line}</li>\n"
  } else {
    "<li value='{call.count}'>{line}</li>\n"
  }
}

// Shows the way that the parts from `from` up to `to` go across the floor, and where each begins.
// If their numbers can't all be read on one plan, each half of them gets its own.
fn floor_plans(parts: [DancedPhrase], from: Size, to: Size) -> List<Html> {
  require from < to <= parts.size

  if floor_plan(parts, from, to) is some(plan) { return [plan] }
  if to - from == 1 { panic("there's always room for one number") }
  half = (from + to) / 2
  floor_plans(parts, from, half) + floor_plans(parts, half, to)
}

fn floor_plan(parts: [DancedPhrase], from: Size, to: Size) -> Html? {
  var path = List<Spot>()
  for part in parts[from..to] {
    path.push(part.passage.start.standing_spot())
    path.extend(part.passage.rows.map(row => row.after.standing_spot()))
  }

  area = diagram_area(path)
  drawing = try plan_diagram(area, plan_marks(parts[from..to], from + 1), [path])
  heading: Text = match to - from {
    count if count == parts.size => "Floor plan"
    1 => "Floor plan, part {to}"
    else => "Floor plan, parts {from + 1} to {to}"
  }

  end: Text = if to == parts.size { "the finish" } else { "where the next plan begins" }
  caption: Html = "<p>Each number shows where that part begins, and the dotted foot is {end}.</p>"
  figure(heading, area, drawing, caption)
}

fn figure(heading: Str, area: Area, drawing: Html, caption: Html) -> Html {
  """
    <figure class="{figure_width(area).name}"><h2>{heading}</h2>
    <div class="front">↑ Front of the room</div>
    {drawing}
    <figcaption>{caption}</figcaption></figure>

    """
}

fn section(title: Str, note: Html, figures: [Html]) -> Html {
  """
    <section><h1>{title}</h1>{note}
    {key()}
    <div class="charts">
    {Html.join(figures)}</div></section>

    """
}

fn key() -> Html {
  sample = Mark { spot: Spot { x: 0, y: 0 }, foot: :left, facing: :front }
  var entries: List<Html> = [key_entry(sample, "start")]
  for foot in Foot.all {
    entries.push(key_entry(Mark { ..sample, foot, move: :step }, "{foot.name} step"))
  }

  for move in [Move.hop, Move.point, Move.touch] {
    entries.push(key_entry(Mark { ..sample, move }, move.name))
  }

  """
    <div class="key">{entries}</div>
    <p class="key">Distances are in squares from where that foot was, as you face before any turn.</p>
    """
}

fn key_entry(mark: Mark, meaning: Str) -> Html { "<span>{symbol(mark)} {meaning}</span>" }
