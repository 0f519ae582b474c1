import math { pi }
import ./geometry { point }
import ./sketches { Sketch, lines_of, polygon, regions_of }
import ./windows { window_of }

fn has_area(parts: [Shape], area: F64) -> Bool { parts is [only] and only.area.is_near(area, 0.05) }

test "a rectangle loses the margin on each side" {
  rectangle = polygon([(0, 0), (40, 0), (40, 20), (0, 20)])
  expect has_area(shrink(rectangle, 1.0), 38.0 * 18.0)
  expect shrink(rectangle, 10.0).is_empty() and shrink(rectangle, 30.0).is_empty()
}

test "the margin goes round an inward corner, and round a hole" {
  ell = polygon([(0, 0), (40, 0), (40, 20), (20, 20), (20, 40), (0, 40)])
  expect has_area(shrink(ell, 2.0), 36.0 * 36.0 - 400.0 + 4.0 - pi)

  hole = polygon([(10, 10), (10, 30), (30, 30), (30, 10)])
  ring = Shape.new(polygon([(0, 0), (40, 0), (40, 40), (0, 40)]).rings + hole.rings)
  expect has_area(shrink(ring, 1.0), 38.0 * 38.0 - 480.0 - pi)
}

test "a shape comes apart at a neck" {
  hourglass = polygon([(0, 0), (40, 0), (21, 20), (40, 40), (0, 40), (19, 20)])
  expect shrink(hourglass, 0.9).size == 1 and shrink(hourglass, 1.1).size == 2
}

fn expect_margin(region: Shape, parts: [Shape], margin: F64) {
  for side in parts.flat_map(part => part.sides) {
    for spot in [side.from, side.from.mix(side.to, 0.5)] {
      expect region.contains(spot)
      expect margin - 0.02 < region.clearance(spot) < margin * 1.01 + 0.02
    }
  }

  size = region.bounds.high - region.bounds.low
  for i in 0..81 {
    spot = region.bounds.low + size.times(point(F64(i % 9 + 1), F64(i / 9 + 1)).scale(0.1))
    depth = if region.contains(spot) { region.clearance(spot) } else { 0.0 }
    count = parts.count(part => part.contains(spot))
    if depth > margin * 1.01 + 0.05 { expect count == 1 }
    if depth < margin - 0.02 { expect count == 0 }
  }
}

type Tenths = Int where 1 <= it <= 80

test "what's left is just the points that are a margin inside" (sketch: Sketch, tenths: Tenths) {
  margin = F64(tenths) / 10.0
  for region in regions_of(lines_of(sketch)) {
    expect_margin(region, shrink(region, margin), margin)
  }
}

test "in a real window, the glass is what's half of the lead's width inside" (seed: u32) {
  set_time_limit(120s)
  window = window_of(seed)
  for piece in window.pieces {
    expect_margin(piece.region, piece.cut.glass, window.design.lead_width / 2.0)
  }
}
