// Reads printed pages back as a pupil would see them, from the markup alone.
import html
import ./floor { Facing, Spot }
import ./phrase { Foot }

// One drawn foot. Its spot is in squares from the top left of its drawing, with y growing upward.
pub data Print { spot: Spot, foot: Foot, facing: Facing, label: Text, is_flagged: Bool, look: Look }

// What a pupil looks up in the key.
pub data Look { outline: Text, has_circle: Bool, fill: Text }

// A number or a call in a drawing, and the square that it stands for. Its type size, its center and
// its line are in millimeters on the paper.
pub data Numeral {
  label: Text,
  spot: Spot,
  // The position of the print that it's on, or that its line ends in the middle of.
  print: Int?,
  size: F64,
  x: F64,
  y: F64,
  line: Line? = none,
}

pub data Line { x: F64, y: F64, end_x: F64, end_y: F64 }

// No character is wider than six tenths of the type size, except for & at under three quarters.
fn Numeral.width(self) -> F64 {
  @size * (0.6 * F64(@label.size) + 0.13 * F64(@label.count("&")))
}

pub fn Line.distance_to(self, x: F64, y: F64) -> F64 {
  (across, down) = (@end_x - @x, @end_y - @y)
  along = ((x - @x) * across + (y - @y) * down) / (across * across + down * down)
  share = along.clamp(0.0, 1.0)
  (@x + share * across - x).hypot(@y + share * down - y)
}

pub fn Numeral.is_struck_by(self, line: Line) -> Bool {
  line.distance_to(@x, @y) < @width().hypot(@size) / 2.0
}

pub fn Numeral.is_clear_of(self, other: Numeral) -> Bool {
  (@x - other.x).abs() >= (@width() + other.width()) / 2.0
    or (@y - other.y).abs() >= (@size + other.size) / 2.0
}

pub data Figure {
  heading: Text,
  prints: List<Print>,
  numerals: List<Numeral>,
  square_mm: F64,
  trails: List<List<Spot>>,
  sentences: List<Text>,
  // Each row's number or call, and its words.
  rows: List<(Text, Text)>,
}

// The notes are above the figures, and the warnings are below them.
pub data Section {
  title: Text,
  notes: List<Text>,
  key: Map<Text, Look>,
  figures: List<Figure>,
  warnings: List<Text>,
}

const square = 120

pub fn read_page(page: Str) -> List<Section> {
  style = between(page, "<style>", "</style>")[0]
  expect style.contains(".called \{ list-style: none; }")
  between(page, "<section>", "</section>").map(section => Section {
    title: plain(between(section, "<h1>", "</h1>")[0]),
    notes: paragraphs(section.cut_text("<div").0),
    key: Map.of(
      between(section, "<span>", "</span>"),
      entry => ("{entry.cut_last('>').1 else ""}".trim_prefix(" "), read_prints(entry)[0].look),
    ),
    figures: between(section, "<figure", "</figure>").map(figure => read_figure(figure, style)),
    warnings: between(section.split_text("</figure>").last() else "", `<p class="warning">`, "</p>")
      .map(warning => plain(warning)),
  })
}

// Returns what's between each `open` and the `close` after it.
pub fn between(text: Str, open: Str, close: Str) -> List<Text> {
  text.split_text(open).list()[1..].map(piece => "{piece.cut_text(close).0}")
}

fn read_figure(figure: Str, style: Str) -> Figure {
  (drawing, some(caption)) = figure.cut_text("<figcaption>") else panic("there's no caption")
  [left, top, view_width, view_height] =
    lengths(attribute(drawing, "svg", "viewBox")) else panic("no viewBox")
  [width, height] = ["width", "height"].map(name => numbers(attribute(drawing, "rect", name))[0])
    else panic("no floor")
  expect left <= 0.0 and F64(width) <= left + view_width
  expect top <= 0.0 and F64(height) <= top + view_height

  prints = read_prints(drawing)
  expect prints.all(
    print => 0 <= print.spot.x < width / square and 0 <= -print.spot.y < height / square
  )

  scale = printed_width(drawing, style) / view_width
  middles = between(drawing, "<svg x=", "viewBox").map(place => {
    [x, y, size, _] = numbers(place) else panic("a print has no place")
    (F64(x) + F64(size) / 2.0, F64(y) + F64(size) / 2.0)
  })

  callouts = between(drawing, `<g class="callout">`, "</g>")
    .map(drawn => read_callout(drawn, scale, middles))
  for number in callouts {
    expect left * scale <= number.x - number.width() / 2.0
    expect number.x + number.width() / 2.0 <= (left + view_width) * scale
    expect top * scale <= number.y - number.size / 2.0
    expect number.y + number.size / 2.0 <= (top + view_height) * scale
  }

  Figure {
    heading: plain(between(drawing, "<h2>", "</h2>")[0]),
    prints,
    numerals: read_numerals(drawing, scale) + callouts,
    square_mm: F64(square) * scale,
    trails: between(drawing, `<polyline points="`, `"`).map(points => {
      numbers(points).chunks(2).map(point => spot_at(point[0], point[1]))
    }),
    sentences: paragraphs(caption),
    rows: between(caption, "<li ", "</li>").map(item => read_row(item)),
  }
}

fn read_row(item: Str) -> (Text, Text) {
  (tag, some(inside)) = item.cut('>') else panic("a tag isn't closed")
  line = plain(inside)
  if tag.starts_with("value=") { return ("{numbers(tag)[0]}", line) }

  expect tag == "class='called'"
  (call, some(words)) = line.cut(' ') else panic("a row has no words")
  (call, words)
}

// One that's printed as a warning gets a ! in front.
fn paragraphs(source: Str) -> List<Text> {
  between(source, "<p", "</p>").map(rest => {
    sign = if rest.starts_with(` class="warning"`) { "! " } else { "" }
    sign + plain("<p{rest}")
  })
}

// Returns how many millimeters wide the drawing is, once the style has shrunk it to fit the page.
fn printed_width(figure: Str, style: Str) -> F64 {
  expect style.contains("figure.wide \{ width: 100%; }") and style.contains("max-width: 100%;")
  page = length(between(style, "body \{ max-width: ", ";")[0])
  half = page / 2.0 - length(between(style, "figure \{ width: calc(50% - ", ")")[0])
  tallest = length(between(style, "max-height: ", ";")[0])

  width = length(attribute(figure, "svg", "width"))
  height = length(attribute(figure, "svg", "height"))
  room = if figure.starts_with(` class="wide"`) { page } else { half }
  min(min(width, room), width * tallest / height)
}

// The scale is the millimeters in one of the drawing's units.
fn read_numerals(drawing: Str, scale: F64) -> List<Numeral> {
  var numerals = List<Numeral>()
  for i, rest in between(drawing, "<svg x=", "</svg>") {
    drawn = "<svg x={rest}"
    print = read_print(drawn)
    if print.label is "L" | "R" { continue }
    label = "<text transform" + between(drawn, "<text transform", "</text>")[0]
    (across, down) = transformed(attribute(label, "text", "transform"), (0, 0))
    shrink = length(attribute(drawn, "svg", "width")) / F64(square)
    numerals.push(Numeral {
      label: print.label,
      print: i,
      spot: print.spot,
      size: length(attribute(label, "text", "font-size")) * shrink * scale,
      x: (length(attribute(drawn, "svg", "x")) + F64(square / 2 + across) * shrink) * scale,
      y: (length(attribute(drawn, "svg", "y")) + F64(square / 2 + down) * shrink) * scale,
    })
  }

  numerals
}

// A callout stands for the square that its line leads to from the middle or the left edge of its
// ring.
fn read_callout(drawn: Str, scale: F64, middles: [(F64, F64)]) -> Numeral {
  [start_x, y, end_x, end_y] = ["x1", "y1", "x2", "y2"].map(
    name => length(attribute(drawn, "line", name))
  ) else panic("no line")
  size = length(attribute(drawn, "svg", "width"))
  x = length(attribute(drawn, "svg", "x")) + size / 2.0
  expect min((x - start_x).abs(), (x - size / 2.0 - start_x).abs()) * scale < 0.1
  expect (length(attribute(drawn, "svg", "y")) + size / 2.0 - y).abs() * scale < 0.1

  shrink = size / lengths(attribute(drawn, "svg", "viewBox"))[2]
  numeral = Numeral {
    label: plain(drawn).trim(),
    print: middles.find_where(middle => (middle.0 - end_x).hypot(middle.1 - end_y) < 1.0),
    spot: spot_at(end_x.to_int() else panic("no x"), end_y.to_int() else panic("no y")),
    size: length(attribute(drawn, "text", "font-size")) * shrink * scale,
    x: x * scale,
    y: y * scale,
    line: Line { x: start_x * scale, y: y * scale, end_x: end_x * scale, end_y: end_y * scale },
  }

  expect numeral.width().hypot(numeral.size) <= size * scale
  numeral
}

fn lengths(text: Str) -> List<F64> { text.words().map(word => length(word)) }

fn length(text: Str) -> F64 {
  text.trim_suffix("mm").to_float() else panic("{text} isn't a length")
}

fn read_prints(drawing: Str) -> List<Print> {
  between(drawing, "<svg x=", "</svg>").map(rest => read_print("<svg x={rest}"))
}

fn read_print(drawn: Str) -> Print {
  outline = attribute(drawn, "path", "d")

  // An outline begins at the tip of the big toe, which is on the side nearer the other foot.
  [toe_x, toe_y, ..] = numbers(outline) else panic("the outline is empty")
  (x, y) = transformed(attribute(drawn, "path", "transform"), (toe_x, toe_y))
  (facing, toe_to_her_right): (Facing, Int) = if y.abs() > x.abs() {
    if y < 0 { (:front, x) } else { (:back, -x) }
  } else {
    if x > 0 { (:right, y) } else { (:left, -y) }
  }

  // The label has to be upright, and on the ball of the foot.
  label = "<text transform" + between(drawn, "<text transform", "</text>")[0]
  turning = attribute(label, "text", "transform")
  (label_x, label_y) = transformed(turning, (0, 0))
  expect transformed(turning, (1, 2)) == (label_x + 1, label_y + 2)
  expect label_x * x + label_y * y > 0

  Print {
    spot: spot_at(
      numbers(attribute(drawn, "svg", "x"))[0],
      numbers(attribute(drawn, "svg", "y"))[0],
    ),
    foot: if toe_to_her_right > 0 { :left } else { :right },
    facing,
    label: plain(label),
    is_flagged: drawn.contains(">!</text>"),
    look: Look {
      outline,
      has_circle: drawn.contains("<circle"),
      fill: attribute(drawn, "path", "fill"),
    },
  }
}

// Applies an SVG transform, whose last step comes first. There y grows downward, and a positive
// angle is clockwise.
fn transformed(transform: Str, point: (Int, Int)) -> (Int, Int) {
  var (x, y) = point
  for step in transform.split(')').list().reversed() {
    match (step.cut('(').0.trim(), numbers(step)) {
      ("", []) => {}
      ("rotate", [angle]) if angle % 90 == 0 => for _ in 0..(angle / 90).floor_mod(4) {
        (x, y) = (-y, x)
      }
      ("scale", [across, down]) => (x, y) = (x * across, y * down)
      ("translate", [across, down]) => (x, y) = (x + across, y + down)
      else => panic("can't read the transform {transform}")
    }
  }

  (x, y)
}

fn spot_at(x: Int, y: Int) -> Spot { Spot { x: x.floor_div(square), y: -y.floor_div(square) } }

// Returns an attribute of the first tag with this name.
fn attribute(source: Str, tag_name: Str, name: Str) -> Text {
  for token in html.tokenizer(source) {
    if token is :start(tag) and tag.name == tag_name {
      return tag.get(name.lower_ascii()) else panic("{tag_name} has no {name}")
    }
  }

  panic("there's no {tag_name}")
}

fn plain(source: Str) -> Text {
  html.tokens(source).filter_map(token => if token is :text(text) { text } else { none }).join("")
}

const not_numeric = ascii_set_where(c => c is not '0'..='9' | '-')

fn numbers(text: Str) -> List<Int> { text.split_in(not_numeric).filter_map(word => word.to_int()) }
