// The size form, and what applying it does to the window.
import ./app { App }
import ./design { Design, Frame }
import ./export
import ./geometry { point }
import ./lead
import ./panel { Panel }
import ./pieces { label, label_at }
import ./printed
import ./sessions { app_after, app_in, bite, cross, lines_after, new_app, press, screen_after }
import ./windows { tulip }

// Backspace, often enough to empty a field.
const erase = "\x7f\x7f\x7f\x7f\x7f"

const sunrise = "JJJJJ LLLLLL H HHHH]]]]]]]]]] nf "

const strip = "JJJJ LLLLLL j HHHHHH "

fn tulip_app() -> App { App.new(tulip()) }

fn labels_of(window: Panel) -> List<Text> {
  window.pieces.map(piece => "{piece.label.number} {piece.label.color.name}").sorted()
}

fn neighbors_in(window: Panel) -> Set<lead.Place> {
  Set.of(lead.strips(window).keys().filter(place => place is :between(_, _)))
}

test "the form starts with the present values, and shows the frame as it's typed" {
  screen = screen_after("s")
  expect screen.contains("> Opening width  300") and screen.contains("  Opening height 400")
  expect screen.contains("Frame 300 × 400 mm")
  expect screen_after("s45").contains("Frame 45 × 400 mm")
  expect screen_after("s450\t{erase}\t12\t2").contains("Frame 434 × 579 mm")
  expect screen_after("s4").contains("width would be 4")
    and not screen_after("s4").contains("Frame ")
}

test "Esc drops the form, and no key edits the window while it's open" {
  expect app_after("{cross}Ks xmnfur3[]\x1b[3~\x1b").panel.design == app_after(cross).panel.design
  expect screen_after("s450\x1bs").contains("Frame 300 × 400 mm")
}

test "s does nothing while a line is drawn or offered" {
  expect app_after("L s").mode is :drawing(_)
  expect app_after("{bite}JJJJfs").mode is :offering(_, _)
}

test "a form that's refused says why, and stays open" {
  (keys, reason) = each(
    ("25\t\t12\t2", "would be 9 mm"),
    ("10001", "would be 10,001 mm"),
    ("\t\t51", "from 0 to 50"),
    ("\t\t\t{erase}", "gap can't be empty"),
    ("{erase}\t{erase}", "can't both be empty"),
  )

  var app = new_app()
  expect press(edit app, "s{keys}\r").text().contains(reason) and app.notice.contains(reason)
  expect app.mode is :sizing(_)
    and app.panel.design == new_app().panel.design
    and app.past.is_empty()
}

test "a refused form can be corrected" {
  app = app_after("s25\t\t12\t2\r\t26\r")
  expect app.mode is :pointing and app.panel.design.frame == Frame { width: 10, height: 384 }
}

test "a form that changes nothing is no step of undo, and leaves what can be redone" {
  expect screen_after("s\ru").contains("nothing to undo")
  expect app_after("7us\rr").panel.design == app_after("7").panel.design
}

test "the cursor stays in the frame through a resize, and its undo and redo" {
  corner = "LLLLLLLLLJJJJJJJJJ"
  expect app_after("{corner}s100\r").cursor == point(100.0, 400.0)
  expect app_after("s450\r{corner}u").cursor == point(300.0, 400.0)
  expect app_after("s\t200\ru{corner}r").cursor == point(300.0, 200.0)
}

test "the tulip keeps its proportions if the height is empty, and the resize can be undone" {
  var app = tulip_app()
  small = app.panel
  screen = press(edit app, "s500\t{erase}\t12\t2\r").text()
  expect screen.contains("Window 484 × 645 mm") and screen.contains("Opening 500 × 661 mm")
  expect app.panel.design.lines[2].to == point(242.0, 645.0)
  expect label_at(app.panel.value, 240, 640) == label(1, :brown)
  expect label_at(app.panel.value, 244, 640) == label(2, :brown)

  large = app.panel
  _ = press(edit app, "u")
  expect app.panel.design == small.design and app.panel.pieces == small.pieces
  _ = press(edit app, "r")
  expect app.panel.design == large.design and app.panel.pieces == large.pieces
}

test "the tulip and the sunrise keep their pieces and neighbors in frames of many shapes" {
  set_time_limit(120s)
  (width, height) = each((305, 400), (450, 400), (300, 800), (150, 200), (3000, 4000))
  for (before, piece_count, pair_count) in [(tulip_app(), 13, 23), (app_after(sunrise), 4, 6)] {
    var app = copy before
    _ = press(edit app, "s{width}\t{height}\r")
    window = app.panel.value
    expect window.design.frame == Frame { width, height } and window.loose_ends.is_empty()
    expect window.pieces.size == piece_count and labels_of(window) == labels_of(before.panel.value)
    expect neighbors_in(window).size == pair_count
    expect neighbors_in(window) == neighbors_in(before.panel.value)
  }
}

test "an arc is bent with the frame, and the piece above it becomes hard" {
  var app = app_after("JJJJ LLLLLL[[[[ ")
  expect app.panel.design.lines[0].apex() == point(150.0, 140.0)
  expect app.panel.pieces.all(piece => not piece.is_hard())

  screen = press(edit app, "s\t600\r").text()
  [arc] = app.panel.design.lines else panic("one line")
  expect (arc.from, arc.apex(), arc.to)
    == (point(0.0, 300.0), point(150.0, 210.0), point(300.0, 300.0))
  expect screen.contains("2,168 mm lead") and screen.contains("1 piece is hard")

  above = press(edit app, "KKK").text()
  expect above.contains("Piece 2") and above.contains("! deep inward curve")
}

test "the lead doesn't shrink with the frame, so a strip becomes a sliver" {
  var app = app_after(strip)
  expect app.panel.pieces.all(piece => not piece.is_hard())

  screen = press(edit app, "s150\t200\rn").text()
  expect screen.contains("Piece 3") and screen.contains("Glass 148.4 × 3.4 mm")
  expect screen.contains("! sharp or narrow sliver") and screen.contains("1,000 mm lead")
}

test "a resize that would lose a strip is refused, and is no step of undo" {
  var app = app_in(300, 4000, strip)
  before = app.panel
  expect press(edit app, "s300\t20\r").text().contains("Not resized. Piece 3 would disappear.")
  expect app.mode is :sizing(_)

  _ = press(edit app, "\x1b")
  expect app.panel.design == before.design and app.panel.pieces == before.pieces
  _ = press(edit app, "u")
  expect app.panel.design.lines == before.design.lines[..1]
}

test "a border and a gap that leave the frame as it is move no line and change no template" {
  var app = tulip_app()
  before = app.panel
  expect press(edit app, "s\ru").text().contains("nothing to undo")
  expect app.panel.design == before.design

  expect press(edit app, "s316\t416\t12\t2\r").text().contains("Finished 312 × 412 mm")
  expect app.panel.design == Design { ..before.design, border: 12, gap: 2 }
  expect printed.templates(export.templates_html(app.panel.value))
    == printed.templates(export.templates_html(before.value))

  _ = press(edit app, "u")
  expect app.panel.design == before.design
}

test "an arch that was trimmed to touch the frame can be picked up, and bending it drops the trim" {
  arch = "Jj LLLLLL[[[[ s305\r"
  expect screen_after(arch).contains("Window 305 × 400 mm")
    and screen_after(arch).contains("3 pieces")
  expect lines_after("{arch}m ") == lines_after(arch)
  expect lines_after("{arch}HHHHHHHm ") == [lines_after(arch)[0].reversed()]
  expect lines_after("{arch}m} ")[0].trim is none
}

test "mirrored arcs get the same size of bend in a resize, so a later twin fits" {
  arcs = "wJJJjj JJJjjjj[[[ {each("s375\r", "ws375\rw")}"
  expect lines_after(arcs) is [one, other] and one.bend == -other.bend

  window = app_after("{arcs}KKllll hhhh ").panel
  expect window.design.frame.width == 375
  expect window.pieces.size == 5 and window.loose_ends.is_empty()
}

test "a joint on the mirror stays on it in a resize" {
  crossed = "wLLLLL HHHHH[[[[[[[[ LLLJJ HHKK s400\t300\r"
  lines = lines_after(crossed)
  expect lines.size == 4 and lines[2].from.x == 200.0 and lines[3].from.x == 200.0

  window = app_after("{crossed}LLLJjj JJJJJ ").panel
  expect window.design.lines.size == 5 and window.pieces.size == 7
}
