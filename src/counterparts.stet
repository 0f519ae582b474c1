// Finds which piece is which after a window's lines have been stretched.
//
// A piece's middle can't tell, since an arc only nearly follows the stretch, and may leave that
// point in another piece. So a piece is known by the lines around it, and its side of each.
import ./geometry { Segment, distance }
import ./mesh { weld_distance }
import ./panel { Panel }
import ./shape { Shape }
import ./stretch { Stretch }

// One side of a line, which is given by its index among the design's lead lines.
data Bank { line: Size, is_right: Bool }

// A piece from before and one from after, by their indexes, and how unlike they are.
data Pairing { before: Size, after: Size, odd_banks: Int, offset: F64 }

// For each piece of `after`, the index of the one in `before` that it was, if any. Both windows
// have the same lines, in the same order.
pub fn find(before: Panel, after: Panel) -> List<Size?> {
  claim result.size == after.pieces.size

  var found: List<Size?> = List.filled(after.pieces.size, none)
  var is_found = List.filled(before.pieces.size, false)
  for pairing in pairings(before, after).sorted_by(each => (each.odd_banks, each.offset)) {
    if found[pairing.after] is none and not is_found[pairing.before] {
      found[pairing.after] = pairing.before
      is_found[pairing.before] = true
    }
  }

  found
}

// Pairs the pieces that share most of their banks. They needn't share all, since a crossing can
// slide from one line onto the next.
fn pairings(before: Panel, after: Panel) -> List<Pairing> {
  stretch = Stretch { from: before.design.frame, to: after.design.frame }
  later = banks_of_pieces(after)
  var found = List<Pairing>()
  for i, was in banks_of_pieces(before) {
    center = stretch.place_of(before.pieces[i].region.bounds.center())
    for j, now in later {
      common = was.count(bank => now.has(bank))
      if 2 * common <= min(was.size, now.size) { continue }

      offset = distance(center, after.pieces[j].region.bounds.center())
      found.push(Pairing {
        before: i,
        after: j,
        odd_banks: was.size + now.size - 2 * common,
        offset,
      })
    }
  }

  found
}

fn banks_of_pieces(window: Panel) -> List<List<Bank>> {
  paths = window.design.lead_lines().map(line => line.segments())
  window.pieces.map(piece => banks_of(piece.region, paths))
}

fn banks_of(region: Shape, paths: [List<Segment>]) -> List<Bank> {
  reach = region.bounds.grown(weld_distance)
  var banks = List<Bank>()
  for line, path in paths {
    for segment in path {
      if not segment.bounds().overlaps(reach) { continue }

      for side in region.sides {
        if runs_along(side, segment) {
          // A region is on the right of its sides.
          is_right = (side.to - side.from).dot(segment.to - segment.from) > 0.0
          banks.push_unique(Bank { line, is_right })
        }
      }
    }
  }

  banks
}

// A side that only ends on the segment doesn't run along it.
fn runs_along(side: Segment, segment: Segment) -> Bool {
  segment.distance_to(side.from.mix(side.to, 0.5)) < min(weld_distance, side.length() / 4.0)
}
