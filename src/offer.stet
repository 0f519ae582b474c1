// Finds an extra line that makes a hard piece easier to cut.
//
// It tries straight lines from the piece's flaws in every direction, on that piece alone. The best
// are then drawn on the whole panel, and one is offered only if it helps there. Other lead may
// spoil all of those, so if none helps, it tries again from points all round the piece.
//
// With the mirror on, a line's twin may cut the same piece, so the two are judged together.
import math { tau }
import ./flaws
import ./geometry { Point, Segment, distance, point }
import ./line { Line }
import ./mesh { Mesh, weld_distance }
import ./mirror
import ./panel { Panel, Piece }
import ./regions
import ./shape { Shape }
import ./snap

// It takes two lines to divide a piece that has a hole, and otherwise one. The parts are those
// that the piece is in once any twins have been added too.
pub data Offer { lines: List<Line>, easy_parts: Size, hard_parts: Size }

const direction_count = 24
const flaws_to_try = 4
const starts_all_round = 32
const snap_reach = 2.0

// Weights that are closer than this are as good as each other.
const weight_step = 0.05

spec fn is_part(part: Piece, whole: Piece) -> Bool { whole.region.contains(part.middle) }

pub fn suggest(window: Panel, piece: Piece, is_mirrored: Bool = false) -> Offer? {
  claim if result is some(offer) {
    helps(window, piece, offer, is_mirrored) and offer.easy_parts + offer.hard_parts >= 2
  }

  // Once it's accepted with its twins, this very piece is in the parts that she was told.
  claim if result is some(offer) {
    window.with_lines(window.design.lines + offer.lines) returns alone
      and alone.with_each(mirror.twins_if(is_mirrored, window.design, offer.lines)) returns after
      and after.pieces.count(each => is_part(each, piece) and each.is_hard()) == offer.hard_parts
      and after.pieces.count(each => is_part(each, piece) and not each.is_hard())
        == offer.easy_parts
  }

  // With the mirror off, no other piece is divided.
  claim if result is some(offer) and not is_mirrored {
    window.with_lines(window.design.lines + offer.lines) returns after
      and after.pieces.size == window.pieces.size - 1 + offer.easy_parts + offer.hard_parts
  }

  // With the mirror on or off, she's left with some glass to cut from this piece.
  claim if result is some(offer) {
    window.with_lines(window.design.lines + offer.lines) returns alone
      and alone.with_each(mirror.twins_if(is_mirrored, window.design, offer.lines)) returns after
      and after.pieces.any(each => is_part(each, piece) and not each.cut.glass.is_empty())
  }

  likely = lines_from_flaws(window, piece) + lines_past_holes(window, piece.region)
  best_of(likely, window, piece, is_mirrored)
    else best_of(lines_from_all_round(window, piece.region), window, piece, is_mirrored)
}

fn best_of(candidates: [List<Line>], window: Panel, piece: Piece, is_mirrored: Bool) -> Offer? {
  claim if result is some(offer) {
    helps(window, piece, offer, is_mirrored) and offer.easy_parts + offer.hard_parts >= 2
  }

  lead = window.mesh.segments().filter(each => is_inside(piece.region, each)) + piece.region.sides
  trials = candidates
    .filter_map(lines => {
      twins = mirror.twins_if(is_mirrored, window.design, lines)
      try_lines(lines, twins, lead, piece.region, window.design.lead_width)
    })
    .filter(trial => trial.weight < piece.cut.weight() - weight_step)
    .sorted_by(
      trial => ((trial.weight / weight_step).round(), trial.offer.lines.sum(line => line.length()))
    )

  for trial in trials {
    if helps(window, piece, trial.offer, is_mirrored) { return trial.offer }
  }

  none
}

// Whether the offer makes just the parts that it promises, lessens the flaws, leaves some glass and
// leaves no new end loose. A trial can be wrong about that where a line grazes other lead, or a
// flaw is at its limit. Twins are judged only by what they do to this piece, since the window's two
// sides may differ.
pub fn helps(window: Panel, piece: Piece, offer: Offer, is_mirrored: Bool = false) -> Bool {
  alone = window.with_lines(window.design.lines + offer.lines) catch _ { return false }
  if alone.pieces.size != window.pieces.size - 1 + parts_of(piece, alone).size { return false }
  if alone.loose_ends.size > window.loose_ends.size { return false }

  twins = mirror.twins_if(is_mirrored, window.design, offer.lines)
  after = alone.with_each(twins) catch _ { return false }
  parts = parts_of(piece, after)
  is_easier = if twins.is_empty() {
    total_weight(after.pieces) < total_weight(window.pieces)
  } else {
    total_weight(parts) < piece.cut.weight()
  }

  is_easier
    and parts.count(part => not part.is_hard()) == offer.easy_parts
    and parts.count(part => part.is_hard()) == offer.hard_parts
    and parts.any(part => not part.cut.glass.is_empty())
}

// The pieces that `whole` is in after an edit.
fn parts_of(whole: Piece, after: Panel) -> List<Piece> {
  claim result.count(part => part.is_hard())
    == after.pieces.count(each => is_part(each, whole) and each.is_hard())
  claim result.count(part => not part.is_hard())
    == after.pieces.count(each => is_part(each, whole) and not each.is_hard())
  claim every part in result {
    is_part(part, whole) and any each in after.pieces { identical(each, part) }
  }

  after.pieces.filter(each => whole.region.contains(each.middle))
}

fn total_weight(pieces: [Piece]) -> F64 { pieces.sum(piece => piece.cut.weight()) }

fn is_inside(region: Shape, segment: Segment) -> Bool {
  middle = segment.from.mix(segment.to, 0.5)
  region.contains(middle) and region.clearance(middle) > weld_distance / 2.0
}

const directions: List<Point> = List.filled_by(direction_count, i => {
  geometry.rotated(point(1.0, 0.0), tau * F64(i) / F64(direction_count))
})

fn lines_from_flaws(window: Panel, piece: Piece) -> List<List<Line>> {
  starts = piece.cut.flaws
    .sorted_by(flaw => -flaw.weight)
    .first_items(flaws_to_try)
    .filter_map(flaw => geometry.nearest_on_any(piece.region.sides, flaw.root else flaw.at))
  lines_from(starts, window, piece.region)
}

fn lines_from_all_round(window: Panel, region: Shape) -> List<List<Line>> {
  step = region.sides.size.ceil_div(starts_all_round)
  lines_from(region.sides.chunks(step).map(sides => sides[0].from), window, region)
}

fn lines_from(starts: [Point], window: Panel, region: Shape) -> List<List<Line>> {
  var found = List<List<Line>>()
  for start in starts {
    for direction in directions {
      if line_across(window, region, start, direction) is some(line) { found.push([line]) }
    }
  }

  found
}

fn lines_past_holes(window: Panel, region: Shape) -> List<List<Line>> {
  var found = List<List<Line>>()
  for hole in region.rings[1..].first_items(flaws_to_try) {
    for direction in directions[..direction_count / 2] {
      pair = [direction, direction.scale(-1.0)].filter_map(outward => {
        line_across(window, region, try hole.max_by(corner => corner.dot(outward)), outward)
      })

      if pair.size == 2 { found.push(pair) }
    }
  }

  found
}

// The line from a point on the region's edge to the first lead that it meets, if that way is glass.
fn line_across(window: Panel, region: Shape, start: Point, direction: Point) -> Line? {
  from = snap.find(window, start, snap_reach).at
  hits = region.sides.filter_map(side => side.hit_by_ray(from, direction))
  end = try hits.filter(hit => distance(from, hit) > snap_reach).min_by(hit => distance(from, hit))
  if not is_inside(region, Segment { from, to: end }) { return none }

  Line { from, to: snap.find(window, end, snap_reach).at }
}

data Trial { offer: Offer, weight: F64 }

// `lead` is all the lead that's in or around the region. Returns none if the lines don't divide it,
// or leave no glass.
fn try_lines(
  lines: [Line],
  twins: [Line],
  lead: [Segment],
  region: Shape,
  lead_width: F64,
) -> Trial? {
  mesh = Mesh.new(lead + (lines + twins).flat_map(line => line.segments()), weld_distance)
  parts = regions.find(mesh).filter(part => region.contains(part.middle()))
  if parts.size < 2 { return none }

  cuts = parts.map(part => flaws.inspect(part, lead_width))
  if cuts.all(cut => cut.glass.is_empty()) { return none }

  hard_parts = cuts.count(cut => not cut.flaws.is_empty())
  offer = Offer { lines: copy lines, easy_parts: parts.size - hard_parts, hard_parts }
  Trial { offer, weight: cuts.sum(cut => cut.weight()) }
}
