import system { FakeDisk }
import ./color { Color }
import ./design { Border, Frame, Gap, Pin }
import ./geometry { point }
import ./labels { Label }
import ./line { Line }
import ./sketches { Sketch, design_of, drawn, lines_of, panel_of }
import ./windows { colored, window_of }

with Fs, Disk, FileInfo, FileControl = FakeDisk.new()

// These two are each the first thing that a run does.
fn save_first(design: Design) {
  var known = Known.new()
  save(".", design, edit known)
}

fn reopen() -> Panel? {
  var known = Known.new()
  load(".", edit known)
}

test "a window comes back with the same lines, numbers and colors" (sketch: Sketch, color: Color) {
  var window = panel_of([])
  for line in lines_of(sketch) {
    window = window.with_lines(window.design.lines + [line])
    window.paint(window.pieces.size / 2, color)
  }

  save_first(window.design)
  loaded = reopen() else panic("it was saved")
  expect loaded.design == window.design
  expect loaded.pieces.map(piece => piece.label) == window.pieces.map(piece => piece.label)
}

test "a real window comes back with the same pieces" (seed: u32) {
  var window = colored(window_of(seed, most_lines: 12))
  window = window.with_lines(window.design.lines[1..])  // This leaves gaps in the numbers.

  save_first(window.design)
  loaded = reopen() else panic("it was saved")
  expect loaded.design == window.design and loaded.pieces == window.pieces
}

test "the border and the gap are saved" (border: Border, gap: Gap) {
  save_first(Design { ..design_of([]), border, gap })
  expect reopen() is some(loaded) and (loaded.design.border, loaded.design.gap) == (border, gap)
}

test "an arc's trim is saved, and isn't mentioned if it has none" {
  arc = drawn(0, 30, 100, 30, bend: 20)
  expect not to_json(design_of([arc])).contains("trim")

  trimmed = Line { ..arc, trim: 1.0 / 3.0 }
  save_first(design_of([trimmed]))
  expect reopen() is some(loaded) and loaded.design.lines == [trimmed]
}

test "a pattern from before there were borders has no border and no gap" {
  io.save(
    "pattern.json",
    `{"frame":{"width":300,"height":400},"lead_width":1.6,"lines":[],"pins":[]}`,
  )
  expect reopen() is some(loaded) and (loaded.design.border, loaded.design.gap) == (0, 0)
}

test "a pattern that breaks a rule is refused" {
  good = to_json(panel_of([drawn(0, 30, 100, 30)]).design)
  (from, to) = each(
    (`"number": 2`, `"number": 1`),
    (`"x": 100`, `"x": 1e300`),
    (`"x": 100`, `"x": "NaN"`),
    (`"bend": 0`, `"bend": 101`),
    (`"lead_width": 1.6`, `"lead_width": 0`),
    (`"border": 0`, `"border": 51`),
    (`"gap": 0`, `"gap": -1`),
    (`"pins"`, `"pinz"`),
  )

  expect good.contains(from)
  io.save("pattern.json", good.replace(from, to))
  expect reopen() fails Unreadable { .. }
}

test "a power cut while saving leaves the old pattern or the new one" {
  (before, after) = (panel_of([]), panel_of([drawn(0, 30, 100, 30)]))
  var known = Known.new()
  save(".", before.design, edit known)
  Disk.power_loss_after = each(0..10)
  save(".", after.design, edit known) catch _ {}
  Disk.restart(each(0..10))
  expect reopen() is some(loaded)
    and (loaded.design == before.design or loaded.design == after.design)
}

test "a pattern that this run saved before its last save is no longer its own" {
  var known = Known.new()
  save(".", design_of([]), edit known)
  backup = io.read("pattern.json")
  save(".", design_of([drawn(0, 30, 100, 30)]), edit known)
  io.save("pattern.json", backup)
  for _ in 0..2 { expect save(".", design_of([]), edit known) fails Changed {} }
}

test "a folder that goes away and comes back is saved to again" {
  var known = Known.new()
  io.make_folders("win")
  save("win", design_of([]), edit known)
  io.rename("win", "away")
  lined = design_of([drawn(0, 30, 100, 30)])
  expect save("win", lined, edit known) fails io.Error { reason: :missing, .. }

  io.rename("away", "win")
  save("win", lined, edit known)
  expect io.read_text("win/pattern.json") == to_json(lined)
}

test "a yin-yang that was saved with two specks opens without them, and keeps its other labels" {
  lines: List<Line> = [
    drawn(0, 200, 400, 200, -100),
    drawn(400, 200, 0, 200, -100),
    drawn(0, 200, 200, 200, -100),
    drawn(200, 200, 400, 200, 100),
  ]

  pins: List<Pin> = [
    Pin { label: Label { number: 1, color: :rose }, at: point(290.086, 150.0) },
    Pin { label: Label { number: 7, color: :orange }, at: point(109.914, 250.0) },
    Pin { label: Label { number: 2, color: :yellow }, at: point(40.691, 39.0) },
    Pin { label: Label { number: 5, color: :lime }, at: point(359.309, 361.0) },
    Pin { label: Label { number: 4, color: :green }, at: point(40.691, 361.0) },
    Pin { label: Label { number: 3, color: :sky }, at: point(359.309, 39.0) },
    Pin { label: Label { number: 6, color: :blue }, at: point(0.065, 195.065) },
    Pin { label: Label { number: 8, color: :violet }, at: point(399.935, 204.935) },
  ]

  save_first(Design { frame: Frame { width: 400, height: 400 }, lines, pins })
  window = reopen() else panic("it was saved")
  expect window.pieces.size == 6
  for pin in pins[..6] {
    expect window.pieces[window.piece_at(pin.at)].label == pin.label
  }
}
