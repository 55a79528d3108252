// The take-home pages: numbered charts with the movements written out underneath.
import markup
import ./book { Book, Dance }
import ./chain { chain }
import ./dancer { Beat, Passage, rehearse }
import ./diagram { diagram, diagram_area, figure_width, plan_diagram, symbol }
import ./floor { Spot }
import ./marks { Area, Mark, chart_marks, plan_marks, without_retraced }
import ./phrase { Foot, Move, Phrase, Side }
import ./timing { numbered }
import ./words

// More footprints than this on one chart are hard to follow.
const counts_per_chart = 8

const style: Html = embed "handout_style.html"

pub type Handout {
  sections: List<Html> = [],
  pub readonly chart_count: Size = 0,
  // How many flagged counts and bad joins the pages show.
  pub readonly warning_count: Size = 0,
}

// Has a section for each phrase and each dance that has a count.
pub fn Handout.new(book: Book) -> Handout {
  var handout = Handout {}
  for phrase in book.phrases {
    if not phrase.rows.is_empty() { handout.add_phrase(phrase.value) }
  }

  for dance in book.dances {
    phrases = book.phrases_in(dance)
    if phrases.any(phrase => not phrase.rows.is_empty()) { handout.add_dance(dance, phrases) }
  }

  handout
}

pub fn Handout.page(self) -> Html {
  """
    <!doctype html>
    <html lang="en"><head><meta charset="utf-8"><title>Footprint charts</title>
    {style}</head><body>
    {@sections}</body></html>

    """
}

fn Handout.add_phrase(edit self, phrase: Phrase) {
  var figures = List<Html>()
  for side in Side.all {
    figures.append(@charts("{phrase.name}, {side.words}", rehearse(phrase.on(side)), 1))
  }

  @sections.push(section(phrase.name, figures))
}

fn Handout.add_dance(edit self, dance: Dance, phrases: [Phrase]) {
  passages = chain(phrases)
  var figures = floor_plans(passages, 0, passages.size), number = 1
  for i, passage in passages {
    title = "Part {i + 1}, {phrases[i].name}, {dance.parts[i].side.words}"
    figures.append(@charts(title, passage, number))
    number += passage.beats.size
  }

  if passages.size < phrases.size {
    @warning_count += 1
    reason = words.bad_join(phrases[passages.size - 1], phrases[passages.size])
    figures.push("""
      <p class="warning"><b>The chart stops here, since part {passages.size + 1} of {phrases.size} doesn't join.</b> {reason}</p>
      """)
  }

  @sections.push(section(dance.name, figures))
}

// Returns as many charts as the passage needs, with its counts numbered from `first_number`.
fn Handout.charts(edit self, title: Str, passage: Passage, first_number: Size) -> List<Html> {
  var figures = List<Html>(), number = first_number
  for beats in passage.beats.chunks(counts_per_chart) {
    @chart_count += 1
    figures.push(chart("Chart {@chart_count}. {title}", beats, number))
    number += beats.size
  }

  @warning_count += passage.flag_count()
  figures
}

fn chart(heading: Str, beats: [Beat], first_number: Size) -> Html {
  require beats.size > 0

  (start, end) = (beats[0].before, beats[beats.size - 1].after)
  marks = chart_marks(start, beats, numbered(beats.size, first_number))
  trails = Foot.all.map(foot => marks.filter(mark => mark.foot == foot).map(mark => mark.spot))
  area = diagram_area(marks.map(mark => mark.spot))
  var items = List<Html>()
  for i, beat in beats { items.push(written_count(first_number + i, beat)) }

  caption: Html = """
    <p>Start {words.stance(start)}.</p>
    <ol>
    {items}</ol>
    <p>End {words.stance(end)}.</p>
    """
  figure(heading, area, diagram(area, without_retraced(marks), trails), caption)
}

fn written_count(number: Size, beat: Beat) -> Html {
  var flag: Html = ""
  if words.warning(beat) is some(warning) { flag = " <b class='warning'>! {warning}</b>" }
  "<li value='{number}'>{words.movement(beat)}{flag}</li>\n"
}

// Shows the way that the parts from `from` up to `to` go across the floor, and where each begins.
// If their numbers can't all be read on one plan, each half of them gets its own.
fn floor_plans(passages: [Passage], from: Size, to: Size) -> List<Html> {
  require from < to <= passages.size

  if floor_plan(passages, from, to) is some(plan) { return [plan] }
  if to - from == 1 { panic("there's always room for one number") }
  half = (from + to) / 2
  floor_plans(passages, from, half) + floor_plans(passages, half, to)
}

fn floor_plan(passages: [Passage], from: Size, to: Size) -> Html? {
  var path = List<Spot>()
  for passage in passages[from..to] {
    path.push(passage.start.standing_spot())
    path.extend(passage.beats.map(beat => beat.after.standing_spot()))
  }

  area = diagram_area(path)
  drawing = try plan_diagram(area, plan_marks(passages[from..to], from + 1), path)
  heading: Text = match to - from {
    count if count == passages.size => "Floor plan"
    1 => "Floor plan, part {to}"
    else => "Floor plan, parts {from + 1} to {to}"
  }

  end: Text = if to == passages.size { "the finish" } else { "where the next plan begins" }
  caption: Html = "<p>Each number shows where that part begins, and the dotted foot is {end}.</p>"
  figure(heading, area, drawing, caption)
}

fn figure(heading: Str, area: Area, drawing: Html, caption: Html) -> Html {
  """
    <figure class="{figure_width(area).name}"><h2>{heading}</h2>
    <div class="front">↑ Front of the room</div>
    {drawing}
    <figcaption>{caption}</figcaption></figure>

    """
}

fn section(title: Str, figures: [Html]) -> Html {
  """
    <section><h1>{title}</h1>
    {key()}
    <div class="charts">
    {Html.join(figures)}</div></section>

    """
}

fn key() -> Html {
  sample = Mark { spot: Spot { x: 0, y: 0 }, foot: :left, facing: :front }
  var entries: List<Html> = [key_entry(sample, "start")]
  for foot in Foot.all {
    entries.push(key_entry(Mark { ..sample, foot, move: :step }, "{foot.name} step"))
  }

  for move in [Move.hop, Move.point, Move.touch] {
    entries.push(key_entry(Mark { ..sample, move }, move.name))
  }

  """
    <div class="key">{entries}</div>
    <p class="key">Distances are in squares from where that foot was, as you face before any turn.</p>
    """
}

fn key_entry(mark: Mark, meaning: Str) -> Html { "<span>{symbol(mark)} {meaning}</span>" }
