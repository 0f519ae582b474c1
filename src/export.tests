import ./arcs
import ./design { Border, Design, Frame, Gap, Pin }
import ./labels { Label }
import ./geometry
import ./line { Line }
import ./pieces { shared_length }
import ./printed
import ./sketches { Sketch, box, design_of, drawn, lines_of, panel_of }
import ./windows { colored, window_of }

// The width and height of each template, read back from its path.
fn template_sizes(page: Str) -> List<Point> {
  printed.templates(page).map(each => each.outline.bounds.size().map(length => length.round_to(2)))
}

test "templates are full size less the lead, with their numbers and colors" {
  var window = panel_of([drawn(0, 30, 100, 30)])
  window.paint(0, :blue)
  page = templates_html(window)
  expect page.contains(`width="190mm" height="235mm" viewBox="0 0 190 235"`)
  expect template_sizes(page) == [point(98.4, 68.4), point(98.4, 28.4)]
  expect page.contains(">1 blue<") and page.contains(">2 clear<")
  expect not page.contains("Before you cut")
}

test "the lead is listed in all, and strip by strip" {
  page = templates_html(panel_of([drawn(0, 30, 100, 30), drawn(100, 30, 0, 30)]))
  expect page.contains("In all: 500 mm</b>. Border: 400 mm. Inside: 100 mm.")
  expect page.count("Between") == 1 and page.contains("Between 1 and 2: 100 mm")
  expect page.contains("Border of 1: 240 mm") and page.contains("Border of 2: 160 mm")
}

test "a whole number of millimeters isn't rounded up to the next" {
  (width, height) = each((103, 400), (9001, 400), (17, 23), (299, 400))
  design = Design { frame: Frame { width, height }, lines: [drawn(0, 10, width, 10)] }
  list = lead_list(Panel.new(design)).into_text()
  expect listed(list, "Border") == 2 * (width + height) and listed(list, "Inside") == width
}

// The length that the page gives under that name, or 0 if it has none.
fn listed(page: Str, name: Str) -> Int {
  rest = page.cut_text("{name}: ").1 else return 0
  rest.cut_text(" mm").0.replace(",", "").to_int() else panic("a length is a number")
}

test "an arc's lead is measured along it, and once where another arc runs over it" {
  half_circle = drawn(0, 0, 100, 0, bend: 100)  // 157.08 mm
  page = templates_html(panel_of([half_circle, drawn(10, 30, 90, 30, 50), half_circle.reversed()]))
  expect page.contains("In all: 558 mm</b>. Border: 400 mm. Inside: 158 mm.")
}

test "lead that divides nothing is listed once, and counts toward the total" {
  (loose_arc, bridge) = (drawn(10, 10, 30, 10, bend: 100), drawn(0, 50, 40, 50))  // 31.42 + 40 mm
  page = templates_html(panel_of(box(40, 40, 60, 60) + [loose_arc, bridge, loose_arc.reversed()]))
  expect page.contains("In all: 552 mm</b>. Border: 400 mm. Inside: 152 mm.")
  expect listed(page, "Dividing nothing") == 72 and listed(page, "Between 1 and 2") == 80
}

// Leaves out each line that runs along earlier lead, since it's moot where those become one strip.
fn without_overlaps(window: Panel) -> Panel {
  var kept = Design { frame: window.design.frame }
  for line in window.design.lines {
    earlier = kept.segments()
    gaps = arcs.stations(line, 1.0).map(each => geometry.distance_to_any(earlier, each.at))
    runs_along = gaps.split_where(gap => gap > 0.5).any(run => run.size >= min(3, gaps.size))
    if not runs_along { kept.lines.push(line) }
  }

  Panel.new(kept)
}

fn perimeter(piece: Piece) -> F64 { piece.region.sides.sum(side => side.length()) }

test "in a real window, the lead that's listed is what the true arcs measure" (seed: u32) {
  set_time_limit(120s)
  window = without_overlaps(window_of(seed, most_lines: 10))
  (page, frame, lines) = (templates_html(window), window.design.frame, window.design.lines)
  border = F64(2 * (frame.width + frame.height))
  inside = lines.sum(line => arcs.length(line))
  dividing = (window.pieces.sum(piece => perimeter(piece)) - border) / 2.0

  // A weld may move each end of a line by 0.1 mm, and an arc's segments cut 0.05 mm off it.
  slack = 0.25 * F64(lines.size) + 1e-6
  for (name, length) in [
    ("In all", border + inside),
    ("Border", border),
    ("Inside", inside),
    ("Dividing nothing", inside - dividing),
  ] {
    expect length - slack <= F64(listed(page, name)) < length + slack + 1.0
  }
}

test "in a real window, each two pieces' strip is as long as the sides that they share" (
  seed: u32,
) {
  set_time_limit(120s)
  window = window_of(seed, most_lines: 10)
  page = templates_html(window)
  for one in window.pieces {
    for other in window.pieces.filter(each => each.label.number > one.label.number) {
      shared = shared_length(one, other)
      length = F64(listed(page, "Between {one.label.number} and {other.label.number}"))
      expect shared - 0.001 <= length < shared + 1.0
    }
  }
}

test "loose ends and hard pieces are listed, even a piece with no glass for a template" {
  page = templates_html(panel_of([drawn(0, 1, 100, 1), drawn(0, 50, 40, 50)]))
  expect page.contains("A line ends in open glass at 40, 50.")
  expect page.contains("Piece 2: too small to hold glass.")
  expect template_sizes(page).size == 1
}

test "every piece is numbered on the window, and has one template if it has glass" (
  sketch: Sketch,
) {
  window = panel_of(lines_of(sketch))
  (drawing, page) = (window_svg(window), templates_html(window))
  expect drawing.contains(`width="110mm" height="110mm" viewBox="-5 -5 110 110"`)
  for piece in window.pieces {
    expect drawing.count(">{piece.label.number}</text>") == 1
    expect page.count(">{piece.label.number} clear</text>") == min(piece.cut.glass.size, 1)
  }
}

test "a curved template follows its circle, half of the lead's width away" {
  lead_width = each(0.1, 1.6, 10.0)
  window = Panel.new(Design { ..design_of([drawn(20, 0, 80, 0, bend: 100)]), lead_width })
  [outside, inside] = printed.templates(templates_html(window)) else panic("two templates")
  for step in arcs.stations(window.design.lines[0], 1.0).filter(each => each.at.y > 7.0) {
    expect outside.outline.clearance(step.beside(lead_width / 2.0)) < 0.05
    expect inside.outline.clearance(step.beside(-lead_width / 2.0)) < 0.05
  }
}

test "a template has its piece's hole, and its number isn't in that" {
  around = printed.templates(templates_html(panel_of(box(30, 30, 70, 70))))[0]
  expect around.covers(point(29.1, 50.0)) and not around.covers(point(29.3, 50.0))
  expect around.number.corners().all(corner => around.covers(corner))
}

fn numbered(window: Panel, digits: Str) -> read Piece {
  window.pieces.first_where(piece => "{piece.label.number}" == digits) else panic("it's a piece's")
}

test "in a real window, a template is its piece less the lead, with its number on it" (seed: u32) {
  set_time_limit(120s)
  window = colored(window_of(seed, most_lines: 12))
  var found = printed.templates(templates_html(window))
  found.dedup_by(each => each.number.text)
  expect found.size == window.pieces.count(piece => not piece.cut.glass.is_empty())
  for each in found {
    (piece, margin) = (numbered(window, each.number.text), window.design.lead_width / 2.0)
    expect each.caption == "{piece.label.number} {piece.label.color.name}"
    expect each.fill == hex(piece.label.color) and (each.ink == "#d70000") == piece.is_hard()

    // Lengths are printed to 0.01 mm, which is more than the tiniest scrap of glass has to spare.
    expect each.covers(each.number.middle()) or piece.cut.glass[0].area < 0.1
    if not piece.is_hard() {
      expect each.number.corners().all(corner => each.covers(corner))
    }

    expect each.outline.area.is_near(
      piece.cut.glass.sum(part => part.area),
      0.01 * perimeter(piece),
    )
    for spot in each.outline.sides.flat_map(
      side => copy [side.from, side.from.mix(side.to, 0.5)][..]
    ) {
      expect piece.region.contains(spot)
      expect margin - 0.03 < piece.region.clearance(spot) < margin * 1.01 + 0.03
    }
  }
}

// Every sheet has some glass, and each template's glass and caption are all on paper.
fn expect_just_the_sheets_needed(page: Str) {
  found = printed.templates(page)
  expect Set.of(found.map(each => each.sheet)).size == page.count("<section>")
  for _, tiles in found.group_by(each => copy each.number.text) {
    areas = tiles.map(tile => tile.area_on_sheet())
    expect areas.all(area => area > 1e-9) or (tiles.size == 1 and tiles[0].outline.area < 0.01)
    expect areas.sum().is_near(tiles[0].outline.area, 0.01)
    expect tiles.any(tile => tile.shows_caption())
  }
}

test "in a real window, all of each template is on paper, on no empty sheet and over no other" (
  seed: u32,
) {
  set_time_limit(120s)
  page = templates_html(window_of(seed, most_lines: 12))
  expect_just_the_sheets_needed(page)

  found = printed.templates(page)
  boxes = found.map(each => Bounds.around(each.outline.sides.map(side => side.from + each.shift)))
  for i, each in found {
    for j, earlier in found[..i] {
      if earlier.sheet == each.sheet { expect not boxes[i].overlaps(boxes[j]) }
    }
  }
}

test "glass that ends near a sheet's edge gets no sheet for just its margin or its caption" {
  // With 2 mm lead, the glass of a 189 × 234 mm frame ends right on the edges of the first sheet.
  frame = Frame { width: each(20, 187, 189, 190, 376), height: each(226, 229, 231, 234, 235, 466) }
  expect_just_the_sheets_needed(templates_html(Panel.new(Design {
    frame,
    lead_width: each(2.0, 1.99),
  })))
}

test "a border's template has no sheet in its hole" {
  expect_just_the_sheets_needed(templates_html(large_window(box(30, 30, 570, 870))))
}

test "a large template's sheets line up when they're taped as their headings say" {
  found = printed.templates(templates_html(Panel.new(Design {
    frame: Frame { width: 400, height: 300 },
  })))

  expect found.size == 6

  (row, column) = (each(0..2), each(0..3))
  heading = "Piece 1, row {row + 1}, column {column + 1}."
  expect found.first_where(tile => tile.heading.starts_with(heading)) is some(tile)
    and geometry.distance(tile.shift + point(190.0 * F64(column), 235.0 * F64(row)), found[0].shift)
      < 0.001
}

fn large_window(lines: [Line]) -> Panel {
  Panel.new(Design { frame: Frame { width: 600, height: 900 }, lines: copy lines })
}

test "a large triangle has just the sheets that its glass is on" {
  window = large_window([drawn(0, 0, 600, 900)])
  page = templates_html(window)
  expect page.count("<section>") == 23
  expect_just_the_sheets_needed(page)

  // The first and last columns in each row.
  (inside, rows) = each(
    (point(500.0, 100.0), [(1, 4), (1, 4), (2, 4), (3, 4)]),
    (point(100.0, 800.0), [(1, 1), (1, 2), (1, 3), (1, 4)]),
  )

  number = "{window.pieces[window.piece_at(inside)].label.number}"
  var headings = List<Text>()
  for row, (first, last) in rows {
    for column in first..=last {
      headings.push("Piece {number}, row {row + 1}, column {column}")
    }
  }

  tiles = printed.templates(page).filter(tile => tile.number.text == number)
  expect tiles.map(tile => "{tile.heading.cut('.').0}") == headings
}

test "the sheets that lie wholly inside the glass are printed" {
  expect templates_html(large_window([])).count("<section>") == 16
}

test "a long number fits on a small template" {
  pins = [Pin { label: Label { number: 1234, color: :clear }, at: point(5.0, 5.0) }]
  window = Panel.new(Design { frame: Frame { width: 15, height: 15 }, pins })
  [only] = printed.templates(templates_html(window)) else panic("one template")
  expect only.number.text == "1234" and only.number.corners().all(corner => only.covers(corner))
}

fn expect_numbers_on_glass(window: Panel) {
  numerals = printed.numerals(window_svg(window))
  expect numerals.size == window.pieces.size
  for numeral in numerals {
    if numbered(window, numeral.text).cut.glass.first() is some(glass) and glass.area >= 0.1 {
      expect glass.contains(numeral.middle())
    }
  }
}

test "in a real window's drawing, each number is on its piece's glass" (seed: u32) {
  expect_numbers_on_glass(window_of(seed, most_lines: 12))
}

test "a number isn't drawn on wide lead" { expect_numbers_on_glass(window_of(1329)) }

fn bordered(border: Border, gap: Gap) -> Panel {
  Panel.new(Design { ..design_of([drawn(0, 30, 100, 30)]), border, gap })
}

test "the opening and the finished size are given if there's a border or a gap" {
  expect templates_html(bordered(12, 2)).contains("is 112 × 112 mm, for an opening of 116 × 116 mm")
  expect templates_html(bordered(0, 1)).contains("is 100 × 100 mm, for an opening of 102 × 102 mm")
  expect not templates_html(bordered(0, 0)).contains("opening")
}

test "the border to cut is the finished window's sides, and isn't added to the totals" {
  window = Panel.new(Design { frame: Frame { width: 434, height: 1584 }, border: 12, gap: 2 })
  page = templates_html(window)
  expect page.contains("two lengths of 446 mm and two of 1,596 mm")
  expect page.contains("In all: 4,036 mm</b>. Border: 4,036 mm.")
}

test "without a border there's none to cut, and no outer edge" {
  window = bordered(0, each(0, 20))
  expect not templates_html(window).contains("lengths of")
  expect window_svg(window) == window_svg(bordered(0, 0))
    and not window_svg(window).contains("<rect")
}

test "the window's drawing has all of the border's outer edge, at full size" {
  border: Border = each(1, 12, 13, 50)
  drawing = window_svg(bordered(border, 2))
  edge = printed.rectangle(drawing)
  expect edge == Bounds { low: point(0.0, 0.0), high: point(100.0, 100.0) }.grown(F64(border) / 2.0)

  (view, paper) = printed.view(drawing)
  expect view == edge.grown(5.0) and paper == view.size()
}

test "a border and a gap change no template" {
  expect printed.templates(templates_html(bordered(50, 20)))
    == printed.templates(templates_html(bordered(0, 0)))
}
