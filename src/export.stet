// The printed pattern. In each drawing one unit is a millimeter, so it prints at full size.
import markup
import ./color { Color }
import ./design { Design }
import ./geometry { Bounds, Point, distance, point }
import ./lead { Place }
import ./panel { Panel, Piece }
import ./shape { Shape }
import ./sheets { Sheet, sheet_size }

const style: Html = embed "export_style.html"

// The whole window, colored and numbered, to build it on. The lead is drawn as wide as its heart.
pub fn window_svg(window: Panel) -> Text {
  size = drawing_size(window)
  drawing: Html = """
    <svg xmlns="http://www.w3.org/2000/svg" width="{size.x}mm" height="{size.y}mm" viewBox="{view_box(window)}">
    {window_drawing(window)}</svg>

    """
  drawing.xml()
}

// A summary with the lead, and then the sheets of templates.
pub fn templates_html(window: Panel) -> Text {
  pieces = window.pieces.sorted_by(piece => piece.label.number)
  frame = window.design.frame
  page: Html = """
    <!doctype html><html lang="en"><meta charset="utf-8"><title>Templates</title>
    {style}
    <h1>Window, {frame.width} × {frame.height} mm</h1>
    {outer_sizes(window.design)}<p>{pieces.size.with_noun("piece", "pieces")}. Each template allows for {window.design.lead_width} mm of lead between pieces.
    Print at 100%, and check a sheet's scale with a ruler.</p>
    <svg class="overview" viewBox="{view_box(window)}">{window_drawing(window)}</svg>
    {warnings(window, pieces)}
    {lead_list(window)}{border_lengths(window.design)}
    {template_sheets(pieces.filter(piece => not piece.cut.glass.is_empty()))}
    </html>

    """
  page.into_text()
}

fn outer_sizes(design: Design) -> Html {
  if not design.has_border_or_gap() { return "" }
  "<p>The finished window is {design.finished()}, for an opening of {design.opening()}.</p>\n"
}

fn drawing_size(window: Panel) -> Point {
  window.design.frame.far_corner() + point(2.0, 2.0).scale(drawing_margin(window.design))
}

// Beyond the border, there's room for half of the widest lead.
fn drawing_margin(design: Design) -> F64 { overhang(design) + 5.0 }

// How much of the border lies outside the frame.
fn overhang(design: Design) -> F64 { F64(design.border) / 2.0 }

fn view_box(window: Panel) -> Text {
  (size, margin) = (drawing_size(window), drawing_margin(window.design))
  "{-margin} {-margin} {size.x} {size.y}"
}

fn window_drawing(window: Panel) -> Html {
  glass: List<Html> = window.pieces.map(piece => """
    <path d="{path([piece.region])}" fill="{hex(piece.label.color)}"/>

    """)

  strips = window.mesh.segments().map(side => "M{pair(side.from)}L{pair(side.to)}").join("")
  numbers = window.pieces.map(piece => number_on(piece))
  """
    {glass}<path d="{strips}" stroke="#222" stroke-width="{window.design.lead_width}" stroke-linecap="round"/>
    {outer_edge(window.design)}{numbers}
    """
}

// It's blue and goes over the lead, since a narrow border's edge lies within the lead's width.
fn outer_edge(design: Design) -> Html {
  if design.border == 0 { return "" }

  (corner, size) = (-overhang(design), design.finished())
  """
    <rect x="{corner}" y="{corner}" width="{size.width}" height="{size.height}" fill="none" stroke="#0087ff" stroke-width="0.3"/>

    """
}

fn warnings(window: Panel, pieces: [Piece]) -> Html {
  var items = List<Html>()
  for end in window.loose_ends {
    items.push("<li>A line ends in open glass at {end.x.round()}, {end.y.round()}.</li>\n")
  }

  for piece in pieces.filter(each => each.is_hard()) {
    reasons = piece.cut.kinds().map(kind => "{kind.words}").join(", ")
    items.push("<li>Piece {piece.label.number}: {reasons}.</li>\n")
  }

  if items.is_empty() { "" } else { "<h2>Before you cut</h2><ul class='hard'>{items}</ul>" }
}

fn lead_list(window: Panel) -> Html {
  var border = 0, inside = 0, rows = List<Html>()
  for strip in lead.strips(window).entry_list().sorted_by(entry => order_of(entry.key)) {
    if strip.key is :border(_) { border += strip.value } else { inside += strip.value }
    rows.push("<li>{place_name(strip.key)}: {length_text(strip.value)}</li>\n")
  }

  """
    <h2>Lead</h2>
    <p><b>In all: {length_text(border + inside)}</b>. Border: {length_text(border)}. Inside: {length_text(inside)}.</p>
    <p>Each length is along the middle of the lead, and is rounded up by itself. Add your own allowance for waste.</p>
    <ul class="strips">{rows}</ul>
    """
}

fn border_lengths(design: Design) -> Html {
  if design.border == 0 { return "" }

  size = design.finished()
  """
    <h2>Border lead to cut</h2>
    <p>Cut two lengths of {size.width.with_commas()} mm and two of {size.height.with_commas()} mm, from lead with a {design.border} mm face.
    They're measured along the outer edge, and take the place of the border in the list above.</p>
    """
}

fn length_text(nanometers: Int) -> Text { "{lead.millimeters(nanometers).with_commas()} mm" }

fn order_of(place: Place) -> (Int, Int, Int) {
  match place {
    :between(lower, higher) => (0, lower, higher)
    :border(number) => (1, number, 0)
    :stray => (2, 0, 0)
  }
}

fn place_name(place: Place) -> Text {
  match place {
    :between(lower, higher) => "Between {lower} and {higher}"
    :border(number) => "Border of {number}"
    :stray => "Dividing nothing"
  }
}

// Each template has room below it for a caption, which may be wider than the glass.
const caption_size = point(22.0, 5.0)

fn glass_bounds(piece: Piece) -> Bounds {
  Bounds.around(piece.cut.glass.flat_map(part => part.rings[0]))
}

fn template_sheets(pieces: [Piece]) -> List<Html> {
  sizes = pieces.map(piece => {
    size = glass_bounds(piece).size()
    point(max(size.x, caption_size.x), size.y + caption_size.y)
  })

  outlines = pieces.map(piece => piece.cut.glass.map(part => {
    Shape.new(part.rings.map(ring => ring.map(corner => as_printed(corner))))
  }))

  needed = sheets.lay_out(sizes).filter(sheet => sheet.placements.any(each => {
    // Glass that only touches the sheet's edge doesn't count.
    inside = view_of(pieces[each.index], each.corner).grown(-1e-6)
    outlines[each.index].any(part => part.meets(inside))
  }))

  var views = List.filled(pieces.size, List<Bounds>())
  for sheet in needed {
    for each in sheet.placements {
      views[each.index].push(view_of(pieces[each.index], each.corner))
    }
  }

  captions = List.filled_by(pieces.size, i => caption_corner(pieces[i], views[i]))
  needed.map(sheet => template_sheet(sheet, pieces, captions))
}

// The part of the window that a sheet shows, if the template's top left is at `corner` on it.
fn view_of(piece: Piece, corner: Point) -> Bounds {
  low = as_printed(glass_bounds(piece).low - corner)
  Bounds { low, high: low + sheet_size }
}

// The top left of the piece's caption. That's below the template, if it's all in one of the `views`
// there. Otherwise it's by the number, on the side that has more of the sheet.
fn caption_corner(piece: Piece, views: [Bounds]) -> Point {
  bounds = glass_bounds(piece)
  below = point(bounds.low.x, bounds.high.y)
  if views.any(view => caption_within(view, below) == below) { return below }

  number = piece.cut.glass[0].middle()
  view =
    views.min_by(each => distance(each.center(), number)) else panic("a template is on a sheet")
  down = if number.y < view.center().y { 8.0 } else { -8.0 }
  caption_within(view, number + point(0.0, down) - caption_size.scale(0.5))
}

// The nearest place to `corner` at which all of a caption is in the view.
fn caption_within(view: Bounds, corner: Point) -> Point {
  corner.max(view.low).min(view.high - caption_size)
}

fn template_sheet(sheet: Sheet, pieces: [Piece], captions: [Point]) -> Html {
  numbers = sheet.placements.map(each => pieces[each.index].label.number).sorted()
  var heading = "{if numbers.size == 1 { "Piece" } else { "Pieces" }} {numbers.map(number => "{number}").join(", ")}"
  if sheet.tile is some(tile) {
    heading.add(", row {tile.row}, column {tile.column}. Trim to the box, and tape edge to edge.")
  }

  templates =
    sheet.placements.map(each => template(pieces[each.index], each.corner, captions[each.index]))
  """
    <section><p>{heading}</p>
    <svg width="{sheet_size.x}mm" height="{sheet_size.y}mm" viewBox="0 0 {sheet_size.x} {sheet_size.y}">
    {templates}</svg>
    <p>The box is {sheet_size.x} × {sheet_size.y} mm.</p></section>

    """
}

fn template(piece: Piece, corner: Point, caption: Point) -> Html {
  bounds = glass_bounds(piece)
  """
    <g transform="translate({pair(corner - bounds.low)})">
    <path class="template" d="{path(piece.cut.glass)}" fill="{hex(piece.label.color)}" stroke="{ink(piece)}"/>
    {number_on(piece)}<text class="caption" x="{fixed(caption.x)}" y="{fixed(caption.y + 4.0)}">{piece.label.number} {piece.label.color.name}</text></g>

    """
}

// The number goes on the piece's glass if it has any, clear of the lead.
fn number_on(piece: Piece) -> Html {
  shape = piece.cut.glass.first() else piece.region
  middle = shape.middle()

  // How far its corners are from its middle, as a share of its height.
  reach = max(point(0.3 * F64("{piece.label.number}".size), 0.35).length(), 1.0)
  height = (shape.clearance(middle) / reach).clamp(2.5, 9.0)
  """
    <text x="{fixed(middle.x)}" y="{fixed(middle.y + height * 0.35)}" font-size="{fixed(height)}" font-family="sans-serif" text-anchor="middle" fill="{ink(piece)}">{piece.label.number}</text>

    """
}

fn ink(piece: Piece) -> Text {
  if piece.is_hard() { "#d70000" } else { "#000000" }
}

fn hex(color: Color) -> Text {
  "#{color.rgb.0.hex(2)}{color.rgb.1.hex(2)}{color.rgb.2.hex(2)}"
}

fn path(shapes: [Shape]) -> Text {
  shapes
    .flat_map(shape => shape.rings)
    .map(ring => "M{ring.map(corner => pair(corner)).join("L")}Z")
    .join("")
}

fn pair(spot: Point) -> Text { "{fixed(spot.x)},{fixed(spot.y)}" }

fn fixed(length: F64) -> Text { length.to_fixed(2) }

fn as_printed(spot: Point) -> Point {
  spot.map(length => fixed(length).to_float() else panic("a length is a number"))
}
