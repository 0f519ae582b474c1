// Reads the exported drawings back, as a browser would.
import html
import ./geometry { Bounds, Point, Segment, point }
import ./shape { Shape }

// `foot` is the middle of the text's baseline.
pub data Numeral { text: Text, foot: Point, size: F64 }

// A sans-serif digit is about 0.6 of the font's size wide, and 0.7 of it tall.
pub fn Numeral.middle(self) -> Point { @foot - point(0.0, 0.35 * @size) }

pub fn Numeral.corners(self) -> List<Point> {
  half = point(0.3 * F64(@text.size), 0.35).scale(@size)
  [point(-1.0, -1.0), point(1.0, -1.0), point(1.0, 1.0), point(-1.0, 1.0)].map(
    signs => @middle() + half.times(signs)
  )
}

// Its points are the window's. On the sheet they're moved by `shift`.
pub data Template {
  sheet: Int,
  heading: Text,
  shift: Point,
  outline: Shape,
  fill: Text,
  ink: Text,
  number: Numeral,
  caption: Text,
  caption_start: Point,  // The left end of its baseline.
}

// The glass may be in several parts, which Shape.contains doesn't allow for.
pub fn Template.covers(self, spot: Point) -> Bool {
  @outline.spans(spot.y).any(((left, right)) => left <= spot.x <= right)
}

const paper = point(190.0, 235.0)

// How much of its glass is inside the sheet's box.
pub fn Template.area_on_sheet(self) -> F64 {
  edges = geometry.sides([point(0.0, 0.0), point(paper.x, 0.0), paper, point(0.0, paper.y)])
  @outline.rings.sum(ring => {
    var shown = ring.map(corner => corner + @shift)
    for edge in edges { shown = part_right_of(edge, shown) }
    shape.signed_area(shown)
  })
}

fn part_right_of(edge: Segment, ring: [Point]) -> List<Point> {
  var kept = List<Point>()
  for side in geometry.sides(ring) {
    start = edge.direction().cross(side.from - edge.from)
    end = edge.direction().cross(side.to - edge.from)
    if start > 0.0 { kept.push(side.from) }
    if (start > 0.0) != (end > 0.0) { kept.push(side.from.mix(side.to, start / (start - end))) }
  }

  kept
}

// Whether all of its caption is inside the box. A letter takes about 2 mm, from 3 mm above the
// baseline to 1 mm below.
pub fn Template.shows_caption(self) -> Bool {
  start = @caption_start + @shift
  0.0 <= start.x <= paper.x - 2.0 * F64(@caption.size) and 3.0 <= start.y <= paper.y - 1.0
}

// A template that's spread over several sheets is listed for each.
pub fn templates(page: Str) -> List<Template> {
  var found = List<Template>()
  for sheet, section in page.split_text("<section>").list()[1..] {
    for group in section.split_text("<g ").list()[1..] {
      caption = "<text " + between(group, `class="caption"`, "/text>")
      found.push(Template {
        sheet,
        heading: between(section, "<p>", "</p>"),
        shift: pair(between(group, `transform="translate(`, `)"`)),
        outline: Shape.new(rings(attribute(group, "path", "d"))),
        fill: attribute(group, "path", "fill"),
        ink: attribute(group, "path", "stroke"),
        number: numerals(group)[0],
        caption: between(caption, ">", "<"),
        caption_start: point(
          number(attribute(caption, "text", "x")),
          number(attribute(caption, "text", "y")),
        ),
      })
    }
  }

  found
}

pub fn numerals(drawing: Str) -> List<Numeral> {
  tokens = html.tokens(drawing)
  var found = List<Numeral>()
  for index, token in tokens {
    :start(tag) = token else continue
    if tag.get("text-anchor") != "middle" { continue }

    :text(text) = tokens[index + 1] else panic("a number has digits")
    foot = point(number(tag.get("x")), number(tag.get("y")))
    found.push(Numeral { text, foot, size: number(tag.get("font-size")) })
  }

  found
}

// The part of the window that a drawing shows, and its size on paper.
pub fn view(drawing: Str) -> (Bounds, Point) {
  box = attribute(drawing, "svg", "viewBox").words().map(word => number(word))
  low = point(box[0], box[1])
  size = ["width", "height"].map(name => number(attribute(drawing, "svg", name).strip_suffix("mm")))
  (Bounds { low, high: low + point(box[2], box[3]) }, point(size[0], size[1]))
}

pub fn rectangle(drawing: Str) -> Bounds {
  box = ["x", "y", "width", "height"].map(name => number(attribute(drawing, "rect", name)))
  Bounds { low: point(box[0], box[1]), high: point(box[0] + box[2], box[1] + box[3]) }
}

fn attribute(source: Str, element: Str, name: Str) -> Text {
  for token in html.tokens(source) {
    if token is :start(tag) and tag.name == element and tag.get(name) is some(value) {
      return value
    }
  }

  panic("no {element} has {name}")
}

fn rings(path: Str) -> List<List<Point>> {
  path.split('M').list()[1..].map(ring => {
    (ring.strip_suffix("Z") else panic("a ring is closed")).split('L').map(corner => pair(corner))
  })
}

fn between(text: Str, start: Str, end: Str) -> Text {
  (text.cut_text(start).1 else panic("there's no {start}")).cut_text(end).0
}

fn pair(text: Str) -> Point { point(number(text.cut(',').0), number(text.cut(',').1)) }

fn number(text: Str?) -> F64 { (text else "").to_float() else panic("it isn't a number") }
