// Windows of a real size for tests to draw. Unlike a sketch, which crowds a small square with near
// misses, these have any frame and lead, and most of their lines end partway along arcs.
import json
import random { Rng }
import ./color { Color }
import ./design { Design, Frame, LeadWidth }
import ./geometry { Point, Segment, point }
import ./line { Bend, Line }
import ./panel { Panel }

const lead_widths: List<LeadWidth> = [0.1, 0.8, 1.6, 1.6, 1.6, 2.0, 4.0, 10.0]

pub fn window_of(seed: u32, most_lines: Int = 24) -> Panel {
  var rng = random.new(seed)
  frame = Frame { width: rng.between(150, 900), height: rng.between(150, 1200) }
  var design = Design { frame, lead_width: lead_widths[rng.below(lead_widths.size)] }
  count = rng.between(2, most_lines)
  while design.lines.size < count {
    (from, to) = (any_end(design, edit rng), any_end(design, edit rng))
    line = Line { from, to, bend: any_bend(edit rng) }
    if frame.refusal(line) is none { design.lines.push(line) }
  }

  Panel.new(design)
}

// A 300 × 400 mm window of up to eight lines, which leave no sliver and no loose end.
pub fn cuttable_window_of(seed: u32) -> Panel {
  var rng = random.new(seed)
  var window = Panel.new(Design { frame: Frame { width: 300, height: 400 } })
  for _ in 0..30 {
    (from, to) = (any_end(window.design, edit rng), any_end(window.design, edit rng))
    line = Line { from, to, bend: any_bend(edit rng) }
    next = window.with_lines(window.design.lines + [line]) catch _ { continue }
    kinds = next.pieces.flat_map(piece => piece.cut.kinds())
    if next.loose_ends.is_empty() and not (kinds.has(:sliver) or kinds.has(:no_glass)) {
      window = next
    }

    if window.design.lines.size == 8 { break }
  }

  window
}

pub const tulip_json: [u8] = embed "../examples/tulip/pattern.json"

pub fn tulip() -> Panel { Panel.new(json.decode_saved<Design>(tulip_json)) }

// The window with its pieces in each of the colors in turn.
pub fn colored(take window: Panel) -> Panel {
  for index in 0..window.pieces.size { window.paint(index, Color.all[index % Color.all.size]) }
  window
}

pub fn any_bend(edit rng: Rng) -> Bend {
  most = [0, 20, 60, 100][rng.below(4)]
  rng.between(-most, most)
}

// Somewhere to end a line: in open glass, on the frame, at another line's end or partway along it.
pub fn any_end(design: Design, edit rng: Rng) -> Point {
  frame = design.frame
  if rng.chance(0.1) {
    return point(F64(rng.below(frame.width)), F64(rng.below(frame.height)))
  }

  if design.lines.is_empty() or rng.chance(0.25) { return anywhere_on(frame.sides(), edit rng) }

  line = design.lines[rng.below(design.lines.size)]
  if rng.chance(0.25) { line.to } else { anywhere_on(line.segments(), edit rng) }
}

fn anywhere_on(segments: [Segment], edit rng: Rng) -> Point {
  segment = segments[rng.below(segments.size)]
  segment.from.mix(segment.to, rng.float())
}
