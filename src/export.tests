import ./line { Line }
import ./sketches { Sketch, design_of, drawn, lines_of }

fn panel_of(lines: [Line]) -> Panel { Panel.new(design_of(lines)) }

// The width and height of each template, read back from its path.
fn template_sizes(page: Str) -> List<Point> {
  page.split_text(`class="template" d="M`).list()[1..].map(rest => {
    corners = rest.cut('Z').0.split('L').map(text => {
      (x, some(y)) = text.cut(',') else panic("a corner is x,y")
      point(x.to_float() else panic("x is a number"), y.to_float() else panic("y is a number"))
    })

    Bounds.around(corners).size().map(length => length.round_to(2))
  })
}

test "templates are full size less the lead, with their numbers and colors" {
  var window = panel_of([drawn(0, 30, 100, 30)])
  window.paint(0, :blue)
  page = templates_html(window)
  expect page.contains(`width="190mm" height="235mm" viewBox="0 0 190 235"`)
  expect template_sizes(page) == [point(98.4, 68.4), point(98.4, 28.4)]
  expect page.contains(">1 blue<") and page.contains(">2 clear<")
  expect not page.contains("Before you cut")
}

test "the lead is listed in all, and strip by strip" {
  page = templates_html(panel_of([drawn(0, 30, 100, 30), drawn(100, 30, 0, 30)]))
  expect page.contains("In all: 500 mm</b>. Border: 400 mm. Inside: 100 mm.")
  expect page.count("Between") == 1 and page.contains("Between 1 and 2: 100 mm")
  expect page.contains("Border of 1: 240 mm") and page.contains("Border of 2: 160 mm")
}

test "loose ends and hard pieces are listed, even a piece with no glass for a template" {
  page = templates_html(panel_of([drawn(0, 1, 100, 1), drawn(0, 50, 40, 50)]))
  expect page.contains("A line ends in open glass at 40, 50.")
  expect page.contains("Piece 2: too small to hold glass.")
  expect template_sizes(page).size == 1
}

test "every piece is numbered on the window, and has one template if it has glass" (
  sketch: Sketch,
) {
  window = panel_of(lines_of(sketch))
  (drawing, page) = (window_svg(window), templates_html(window))
  expect drawing.contains(`width="110mm" height="110mm" viewBox="-5 -5 110 110"`)
  for piece in window.pieces {
    expect drawing.count(">{piece.label.number}</text>") == 1
    expect page.count(">{piece.label.number} clear</text>") == min(piece.cut.glass.size, 1)
  }
}
