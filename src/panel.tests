import ./geometry { distance, point }
import ./leadwork { longest_edge }
import ./pieces { label, label_at }
import ./sketches { Sketch, Spot, box, drawn, lines_of, panel_of }
import ./windows { window_of }

test "an end in open glass is flagged, even if the line was drawn twice" {
  expect panel_of([drawn(0, 50, 100, 50)]).loose_ends.is_empty()
  expect panel_of([drawn(0, 50, 99, 50)]).loose_ends == [point(99.0, 50.0)]
  expect panel_of([drawn(20, 20, 60, 60, bend: 30)]).loose_ends.size == 2
  expect panel_of([drawn(0, 50, 60, 50), drawn(60, 50, 0, 50)]).loose_ends.size == 1
  expect panel_of([drawn(0, 50, 100, 50), drawn(50, 0, 50, 53)]).loose_ends == [point(50.0, 53.0)]
}

test "an end that's clear of all other lead is flagged" (sketch: Sketch) {
  lines = lines_of(sketch)
  panel = panel_of(lines)
  for index, each in lines {
    others = (lines[..index] + lines[index + 1..]).flat_map(other => other.segments())
    for end in [each.from, each.to] {
      if geometry.distance_to_any(others + panel.design.frame.sides(), end) > 0.5 {
        expect panel.loose_ends.has(end)
      }
    }
  }
}

test "in a real window, just the ends that meet no other lead are flagged" (seed: u32) {
  window = window_of(seed)
  lines = window.design.lines
  for index, line in lines {
    others = Design { ..window.design, lines: lines[..index] + lines[index + 1..] }.segments()
    for end in [line.from, line.to] {
      gap = geometry.distance_to_any(others, end)
      if gap > 0.5 { expect window.loose_ends.has(end) }

      // Lines that close to a very sharp tip can be one loose end, so this is about lead that goes
      // on.
      is_tip = (lines[..index] + lines[index + 1..]).any(other => {
        min(distance(other.from, end), distance(other.to, end)) < 0.3
      })

      if gap < 0.01 and not is_tip {
        expect window.loose_ends.all(loose => distance(loose, end) > 0.1)
      }
    }
  }

  expect window.loose_ends.all(loose => lines.any(line => [line.from, line.to].has(loose)))
}

test "a sharp tip that only just pokes past a line is welded into one loose end" {
  tip = point(50.0, 49.7)
  panel = panel_of([
    drawn(0, 50, 100, 50),
    Line { from: point(45.0, 100.0), to: tip },
    Line { from: point(55.0, 100.0), to: tip },
  ])

  expect panel.loose_ends == [tip]
}

test "a weld doesn't open or close a gap elsewhere on the same line" {
  across = drawn(0, 50, 100, 50)
  welded = Line { from: point(20.0, 0.0), to: point(20.0, 49.91) }
  missed = Line { from: point(40.0, 0.0), to: point(40.0, 49.88) }
  opposite = Line { from: point(22.0, 100.0), to: point(22.0, 50.08) }
  expect panel_of([across, welded, missed]).loose_ends == [missed.to]
  expect panel_of([across, welded, opposite]).loose_ends.is_empty()
}

test "both halves of a piece keep its color, and a merged piece has the larger one's label" {
  var panel = panel_of([drawn(0, 30, 100, 30)])
  panel.paint(panel.piece_at(point(50.0, 60.0)), :blue)
  panel = panel.with_lines(panel.design.lines + [drawn(20, 30, 20, 100)])
  expect label_at(panel, 50, 10) == label(2, :clear)
  expect label_at(panel, 60, 60) == label(1, :blue)
  expect label_at(panel, 10, 60) == label(3, :blue)

  merged = panel.with_lines([])
  expect merged.pieces.map(piece => piece.label) == [label(1, :blue)]
}

test "an island keeps its label when the piece around it is divided" {
  before = panel_of(box(40, 40, 60, 60))
  after = before.with_lines(before.design.lines + [drawn(0, 50, 40, 50), drawn(60, 50, 100, 50)])
  expect after.pieces.size == 3 and label_at(after, 50, 50) == label_at(before, 50, 50)
}

type Edit = draw(sketches.Stroke) | move(u8, Spot, sketches.Bow) | erase(u8) | paint(u8, Color)
type Edits = List<Edit> where it.size <= 12

// A piece is untouched if the line stays out of reach of a weld, or if it's a new line that only
// ends on the outside of the piece, where there's no gap for it to close.
fn is_untouched(piece: Piece, line: Line, is_erased: Bool, before: Panel) -> Bool {
  spots =
    line.segments().flat_map(segment => segment.parts(0.25)).map(part => part.from) + [line.to]
  gap_to_piece =
    spots.map(spot => if piece.region.contains(spot) { 0.0 } else { piece.region.clearance(spot) })
  if gap_to_piece.all(gap => gap > longest_edge + 0.5) { return true }
  if is_erased or piece.region.clearance(piece.middle) < 1.0 { return false }

  for index, spot in spots {
    if gap_to_piece[index] > 0.5 { continue }

    end = [line.from, line.to].first_where(each => distance(each, spot) < 1.0) else return false
    if before.has_gap_at(end) { return false }
  }

  true
}

fn Panel.has_gap_at(self, spot: Point) -> Bool {
  paths = [@design.frame.sides()] + @design.lines.map(line => line.segments())
  @loose_ends.any(end => distance(end, spot) < longest_edge)
    or paths.any(path => 0.01 < geometry.distance_to_any(path, spot) < 1.0)
}

test "pieces that an edit doesn't touch keep their numbers and colors" (edits: Edits) {
  var panel = panel_of([drawn(0, 50, 100, 50), drawn(50, 0, 50, 100)])
  for change in edits {
    before = copy panel
    var lines = copy panel.design.lines
    var erased: Line? = none, added: Line? = none, move: Move? = none
    match change {
      :draw(stroke) => {
        lines.push(lines_of([stroke]).first() else continue)
        added = lines[lines.size - 1]
      }
      :move(choice, to, bow) => {
        if lines.is_empty() { continue }

        index = choice % lines.size
        moved = Line { from: lines[index].from, to: to.point(), bend: bow * 25 }
        if panel.design.frame.refusal(moved) is not none { continue }
        move = Move { before: lines[index], after: moved }
        erased = replace(edit lines[index], moved)
        added = moved
      }
      :erase(choice) => {
        if lines.is_empty() { continue }
        erased = lines.remove(choice % lines.size)
      }
      :paint(choice, color) => {
        panel.paint(choice % panel.pieces.size, color)
        continue
      }
    }

    panel = panel.with_lines(lines, move)
    for piece in before.pieces {
      if erased is some(line) and not is_untouched(piece, line, true, before) { continue }
      if added is some(line) and not is_untouched(piece, line, false, before) { continue }

      kept = panel.pieces.first_where(each => each.label == piece.label)
      expect kept is some(same) and same.region.area.is_near(piece.region.area, 10.0)
      expect kept is some(same) and same.region.contains(piece.middle)
    }
  }
}
