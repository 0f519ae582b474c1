import ./arcs
import ./design { Design, Frame }
import ./geometry { Segment }
import ./line { Line }
import ./sketches { Sketch, box, design_of, drawn, lines_of }
import ./windows { window_of }

fn panel_of(lines: [Line]) -> Panel { Panel.new(design_of(lines)) }

// The width and height of each template, read back from its path.
fn template_sizes(page: Str) -> List<Point> {
  page.split_text(`class="template" d="M`).list()[1..].map(rest => {
    corners = rest.cut('Z').0.split('L').map(text => {
      (x, some(y)) = text.cut(',') else panic("a corner is x,y")
      point(x.to_float() else panic("x is a number"), y.to_float() else panic("y is a number"))
    })

    Bounds.around(corners).size().map(length => length.round_to(2))
  })
}

test "templates are full size less the lead, with their numbers and colors" {
  var window = panel_of([drawn(0, 30, 100, 30)])
  window.paint(0, :blue)
  page = templates_html(window)
  expect page.contains(`width="190mm" height="235mm" viewBox="0 0 190 235"`)
  expect template_sizes(page) == [point(98.4, 68.4), point(98.4, 28.4)]
  expect page.contains(">1 blue<") and page.contains(">2 clear<")
  expect not page.contains("Before you cut")
}

test "the lead is listed in all, and strip by strip" {
  page = templates_html(panel_of([drawn(0, 30, 100, 30), drawn(100, 30, 0, 30)]))
  expect page.contains("In all: 500 mm</b>. Border: 400 mm. Inside: 100 mm.")
  expect page.count("Between") == 1 and page.contains("Between 1 and 2: 100 mm")
  expect page.contains("Border of 1: 240 mm") and page.contains("Border of 2: 160 mm")
}

test "a whole number of millimeters isn't rounded up to the next" {
  (width, height) = each((103, 400), (9001, 400), (17, 23), (299, 400))
  design = Design { frame: Frame { width, height }, lines: [drawn(0, 10, width, 10)] }
  list = lead_list(Panel.new(design)).into_text()
  expect listed(list, "Border") == 2 * (width + height) and listed(list, "Inside") == width
}

// The length that the page gives under that name, or 0 if it has none.
fn listed(page: Str, name: Str) -> Int {
  rest = page.cut_text("{name}: ").1 else return 0
  rest.cut_text(" mm").0.replace(",", "").to_int() else panic("a length is a number")
}

test "an arc's lead is measured along it, and once where another arc runs over it" {
  half_circle = drawn(0, 0, 100, 0, bend: 100)  // 157.08 mm
  page = templates_html(panel_of([half_circle, drawn(10, 30, 90, 30, 50), half_circle.reversed()]))
  expect page.contains("In all: 558 mm</b>. Border: 400 mm. Inside: 158 mm.")
}

test "lead that divides nothing is listed once, and counts toward the total" {
  (loose_arc, bridge) = (drawn(10, 10, 30, 10, bend: 100), drawn(0, 50, 40, 50))  // 31.42 + 40 mm
  page = templates_html(panel_of(box(40, 40, 60, 60) + [loose_arc, bridge, loose_arc.reversed()]))
  expect page.contains("In all: 552 mm</b>. Border: 400 mm. Inside: 152 mm.")
  expect listed(page, "Dividing nothing") == 72 and listed(page, "Between 1 and 2") == 80
}

// Leaves out each line that runs along earlier lead, since it's moot where those become one strip.
fn without_overlaps(window: Panel) -> Panel {
  var kept = Design { frame: window.design.frame }
  for line in window.design.lines {
    earlier = kept.segments()
    gaps = arcs.stations(line, 1.0).map(each => geometry.distance_to_any(earlier, each.at))
    runs_along = gaps.split_where(gap => gap > 0.5).any(run => run.size >= min(3, gaps.size))
    if not runs_along { kept.lines.push(line) }
  }

  Panel.new(kept)
}

fn perimeter(piece: Piece) -> F64 { piece.region.sides.sum(side => side.length()) }

test "in a real window, the lead that's listed is what the true arcs measure" (seed: u32) {
  set_time_limit(120s)
  window = without_overlaps(window_of(seed, most_lines: 10))
  (page, frame, lines) = (templates_html(window), window.design.frame, window.design.lines)
  border = F64(2 * (frame.width + frame.height))
  inside = lines.sum(line => arcs.length(line))
  dividing = (window.pieces.sum(piece => perimeter(piece)) - border) / 2.0

  // A weld may move each end of a line by 0.1 mm, and an arc's segments cut 0.05 mm off it.
  slack = 0.25 * F64(lines.size) + 1e-6
  for (name, length) in [
    ("In all", border + inside),
    ("Border", border),
    ("Inside", inside),
    ("Dividing nothing", inside - dividing),
  ] {
    expect length - slack <= F64(listed(page, name)) < length + slack + 1.0
  }
}

test "in a real window, each two pieces' strip is as long as the sides that they share" (
  seed: u32,
) {
  set_time_limit(120s)
  window = window_of(seed, most_lines: 10)
  page = templates_html(window)
  for one in window.pieces {
    for other in window.pieces.filter(each => each.label.number > one.label.number) {
      shared_length = one.region.sides
        .filter(side => other.region.sides.has(Segment { from: side.to, to: side.from }))
        .sum(side => side.length())
      printed = F64(listed(page, "Between {one.label.number} and {other.label.number}"))
      expect shared_length - 0.001 <= printed < shared_length + 1.0
    }
  }
}

test "loose ends and hard pieces are listed, even a piece with no glass for a template" {
  page = templates_html(panel_of([drawn(0, 1, 100, 1), drawn(0, 50, 40, 50)]))
  expect page.contains("A line ends in open glass at 40, 50.")
  expect page.contains("Piece 2: too small to hold glass.")
  expect template_sizes(page).size == 1
}

test "every piece is numbered on the window, and has one template if it has glass" (
  sketch: Sketch,
) {
  window = panel_of(lines_of(sketch))
  (drawing, page) = (window_svg(window), templates_html(window))
  expect drawing.contains(`width="110mm" height="110mm" viewBox="-5 -5 110 110"`)
  for piece in window.pieces {
    expect drawing.count(">{piece.label.number}</text>") == 1
    expect page.count(">{piece.label.number} clear</text>") == min(piece.cut.glass.size, 1)
  }
}
