import system { FakeDisk }
import ./color { Color }
import ./design { Border, Gap }
import ./line { Line }
import ./sketches { Sketch, design_of, drawn, lines_of }
import ./windows { window_of }

with Fs, Disk, FileInfo, FileControl = FakeDisk.new()

test "a window comes back with the same lines, numbers and colors" (sketch: Sketch, color: Color) {
  var window = Panel.new(design_of([]))
  for line in lines_of(sketch) {
    window = window.with_lines(window.design.lines + [line])
    window.paint(window.pieces.size / 2, color)
  }

  save(".", window.design)
  loaded = load(".") else panic("it was saved")
  expect loaded.design == window.design
  expect loaded.pieces.map(piece => piece.label) == window.pieces.map(piece => piece.label)
}

test "a real window comes back with the same pieces" (seed: u32) {
  var window = window_of(seed, most_lines: 12)
  for index in 0..window.pieces.size { window.paint(index, Color.all[index % Color.all.size]) }
  window = window.with_lines(window.design.lines[1..])  // This leaves gaps in the numbers.

  save(".", window.design)
  loaded = load(".") else panic("it was saved")
  expect loaded.design == window.design and loaded.pieces == window.pieces
}

test "the border and the gap are saved" (border: Border, gap: Gap) {
  save(".", Design { ..design_of([]), border, gap })
  expect load(".") is some(loaded) and (loaded.design.border, loaded.design.gap) == (border, gap)
}

test "an arc's trim is saved, and isn't mentioned if it has none" {
  arc = drawn(0, 30, 100, 30, bend: 20)
  expect not to_json(design_of([arc])).contains("trim")

  trimmed = Line { ..arc, trim: 1.0 / 3.0 }
  save(".", design_of([trimmed]))
  expect load(".") is some(loaded) and loaded.design.lines == [trimmed]
}

test "a pattern from before there were borders has no border and no gap" {
  io.save(
    "pattern.json",
    `{"frame":{"width":300,"height":400},"lead_width":1.6,"lines":[],"pins":[]}`,
  )
  expect load(".") is some(loaded) and (loaded.design.border, loaded.design.gap) == (0, 0)
}

test "a pattern that breaks a rule is refused" {
  good = to_json(Panel.new(design_of([drawn(0, 30, 100, 30)])).design)
  (from, to) = each(
    (`"number": 2`, `"number": 1`),
    (`"x": 100`, `"x": 1e300`),
    (`"x": 100`, `"x": "NaN"`),
    (`"bend": 0`, `"bend": 101`),
    (`"lead_width": 1.6`, `"lead_width": 0`),
    (`"border": 0`, `"border": 51`),
    (`"gap": 0`, `"gap": -1`),
    (`"pins"`, `"pinz"`),
  )

  expect good.contains(from)
  io.save("pattern.json", good.replace(from, to))
  expect load(".") fails Unreadable { .. }
}

test "a power cut while saving leaves the old pattern or the new one" {
  (before, after) = (Panel.new(design_of([])), Panel.new(design_of([drawn(0, 30, 100, 30)])))
  save(".", before.design)
  Disk.power_loss_after = each(0..10)
  save(".", after.design) catch _ {}
  Disk.restart(each(0..10))
  expect load(".") is some(loaded)
    and (loaded.design == before.design or loaded.design == after.design)
}
