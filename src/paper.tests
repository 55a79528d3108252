// Reads printed pages back as a pupil would see them, from the markup alone.
import html
import ./floor { Facing, Spot }
import ./phrase { Foot }

// One drawn foot. Its spot is in squares from the top left of its drawing, with y growing upward.
pub data Print { spot: Spot, foot: Foot, facing: Facing, label: Text, is_flagged: Bool, look: Look }

// What a pupil looks up in the key.
pub data Look { outline: Text, has_ring: Bool, fill: Text }

pub data Figure {
  heading: Text,
  prints: List<Print>,
  trails: List<List<Spot>>,
  sentences: List<Text>,
  counts: List<(Int, Text)>,
}

pub data Section { title: Text, key: Map<Text, Look>, figures: List<Figure>, warnings: List<Text> }

const square = 120

pub fn read_page(page: Str) -> List<Section> {
  between(page, "<section>", "</section>").map(section => Section {
    title: plain(between(section, "<h1>", "</h1>")[0]),
    key: Map.of(
      between(section, "<span>", "</span>"),
      entry => ("{entry.cut_last('>').1 else ""}".trim_prefix(" "), read_prints(entry)[0].look),
    ),
    figures: between(section, "<figure", "</figure>").map(figure => read_figure(figure)),
    warnings: between(section, `<p class="warning">`, "</p>").map(warning => plain(warning)),
  })
}

// Returns what's between each `open` and the `close` after it.
pub fn between(text: Str, open: Str, close: Str) -> List<Text> {
  text.split_text(open).list()[1..].map(piece => "{piece.cut_text(close).0}")
}

fn read_figure(figure: Str) -> Figure {
  (drawing, some(caption)) = figure.cut_text("<figcaption>") else panic("there's no caption")
  [_, _, width, height] = numbers(attribute(drawing, "svg", "viewBox")) else panic("no viewBox")
  prints = read_prints(drawing)
  expect prints.all(
    print => 0 <= print.spot.x < width / square and 0 <= -print.spot.y < height / square
  )

  Figure {
    heading: plain(between(drawing, "<h2>", "</h2>")[0]),
    prints,
    trails: between(drawing, `<polyline points="`, `"`).map(points => {
      numbers(points).chunks(2).map(point => spot_at(point[0], point[1]))
    }),
    sentences: between(caption, "<p>", "</p>").map(sentence => plain(sentence)),
    counts: between(caption, "<li value=", "</li>").map(item => {
      (value, some(words)) = item.cut('>') else panic("a tag isn't closed")
      (numbers(value)[0], plain(words))
    }),
  }
}

fn read_prints(drawing: Str) -> List<Print> {
  between(drawing, "<svg x=", "</svg>").map(rest => read_print("<svg x={rest}"))
}

fn read_print(drawn: Str) -> Print {
  outline = attribute(drawn, "path", "d")

  // An outline begins at the tip of the big toe, which is on the side nearer the other foot.
  [toe_x, toe_y, ..] = numbers(outline) else panic("the outline is empty")
  (x, y) = transformed(attribute(drawn, "path", "transform"), (toe_x, toe_y))
  (facing, toe_to_her_right): (Facing, Int) = if y.abs() > x.abs() {
    if y < 0 { (:front, x) } else { (:back, -x) }
  } else {
    if x > 0 { (:right, y) } else { (:left, -y) }
  }

  // The label has to be upright, and on the ball of the foot.
  label = "<text transform" + between(drawn, "<text transform", "</text>")[0]
  turning = attribute(label, "text", "transform")
  (label_x, label_y) = transformed(turning, (0, 0))
  expect transformed(turning, (1, 2)) == (label_x + 1, label_y + 2)
  expect label_x * x + label_y * y > 0

  Print {
    spot: spot_at(
      numbers(attribute(drawn, "svg", "x"))[0],
      numbers(attribute(drawn, "svg", "y"))[0],
    ),
    foot: if toe_to_her_right > 0 { :left } else { :right },
    facing,
    label: plain(label),
    is_flagged: drawn.contains(">!</text>"),
    look: Look {
      outline,
      has_ring: drawn.contains("<circle"),
      fill: attribute(drawn, "path", "fill"),
    },
  }
}

// Applies an SVG transform, whose last step comes first. There y grows downward, and a positive
// angle is clockwise.
fn transformed(transform: Str, point: (Int, Int)) -> (Int, Int) {
  var (x, y) = point
  for step in transform.split(')').list().reversed() {
    match (step.cut('(').0.trim(), numbers(step)) {
      ("", []) => {}
      ("rotate", [angle]) if angle % 90 == 0 => for _ in 0..(angle / 90).floor_mod(4) {
        (x, y) = (-y, x)
      }
      ("scale", [across, down]) => (x, y) = (x * across, y * down)
      ("translate", [across, down]) => (x, y) = (x + across, y + down)
      else => panic("can't read the transform {transform}")
    }
  }

  (x, y)
}

fn spot_at(x: Int, y: Int) -> Spot { Spot { x: x.floor_div(square), y: -y.floor_div(square) } }

// Returns an attribute of the first tag with this name.
fn attribute(source: Str, tag_name: Str, name: Str) -> Text {
  for token in html.tokenizer(source) {
    if token is :start(tag) and tag.name == tag_name {
      return tag.get(name.lower_ascii()) else panic("{tag_name} has no {name}")
    }
  }

  panic("there's no {tag_name}")
}

fn plain(source: Str) -> Text {
  html.tokens(source).filter_map(token => if token is :text(text) { text } else { none }).join("")
}

const not_numeric = ascii_set_where(c => c is not '0'..='9' | '-')

fn numbers(text: Str) -> List<Int> { text.split_in(not_numeric).filter_map(word => word.to_int()) }
