// Decides which region inherits each piece's label when a line is moved. A piece's middle can't
// tell by itself, since the line may have passed over it or gone round it.
import ./design { Design }
import ./geometry { Point, distance }
import ./leadwork { mesh_for, regions_in }
import ./line { Line }
import ./mesh { weld_distance }
import ./regions { region_at }
import ./shape { Shape, covers_same_points, lies_in }

// Both lines start at the end that stayed where it was.
pub data Move { before: Line, after: Line }

// The glass that the line passed over, if its end went straight to where it is now.
fn Move.sweep(self) -> Shape { Shape.new([@before.points() + @after.reversed().points()]) }

// Follows the glass of the `earlier` pieces into the regions that were `found` in the design after
// the move, which have `middles`. Returns the region that gets each piece's label, if any does.
pub fn find(
  move: Move,
  earlier: [Shape],
  found: [Shape],
  middles: [Point],
  design: Design,
) -> List<Size?> {
  proved require middles.size == found.size
  proved require every j in 0..found.size { found[j].contains(middles[j]) }

  claim result.size == earlier.size
  claim every i in 0..earlier.size {
    every j in 0..i { result[i] is none or result[i] != result[j] }
  }

  claim every i in 0..earlier.size {
    every j in 0..found.size {
      if lies_in(found[j], earlier[i]) { result[i] is some(heir) and heir < found.size }
    }
  }

  claim every i in 0..earlier.size {
    every j in 0..found.size {
      if covers_same_points(earlier[i], found[j]) { result[i] == some(j) }
    }
  }

  spots = earlier.map(piece => piece.middle()) + middles_of_parts(design, move.before) + middles
  prove every j in 0..found.size { identical(spots[spots.size - found.size + j], middles[j]) }
  choose(earlier, found, samples_at(spots, earlier, found, move.sweep()), move)
}

// A point of glass, with the indexes of the piece that it was in and the region that it's in now.
data Sample { at: Point, piece: Size, region: Size, is_swept: Bool }

fn samples_at(spots: [Point], earlier: [Shape], found: [Shape], sweep: Shape) -> List<Sample> {
  claim every sample in result {
    is_only_in(sample.at, earlier, sample.piece) and is_only_in(sample.at, found, sample.region)
  }

  claim every spot in spots {
    every i in 0..earlier.size {
      every j in 0..found.size {
        if earlier[i].contains(spot) and found[j].contains(spot) {
          any sample in result { sample.piece == i and sample.region == j }
        }
      }
    }
  }

  var samples = List<Sample>()
  for at in spots {
    if region_at(earlier, at) is some(piece) and region_at(found, at) is some(region) {
      samples.push(Sample { at, piece, region, is_swept: sweep.contains(at) })
    }
  }

  samples
}

spec fn is_only_in(spot: Point, shapes: [Shape], index: Int) -> Bool {
  index < shapes.size and every k in 0..shapes.size { shapes[k].contains(spot) == (k == index) }
}

// With a line in both its old and its new place, each region is a part of one old piece and of one
// new one. Specks are left out, since a weld may have put them on the other side of the lead.
fn middles_of_parts(design: Design, former: Line) -> List<Point> {
  regions_in(mesh_for(design.frame, design.lines + [former])).filter_map(part => {
    middle = part.middle()
    if part.clearance(middle) > weld_distance { middle } else { none }
  })
}

// Gives the regions to the pieces, of which the largest is first. A piece's samples start with its
// middle, and go on from its largest part to its smallest.
fn choose(pieces: [Shape], regions: [Shape], samples: [Sample], move: Move) -> List<Size?> {
  claim result.size == pieces.size

  // No region gets two labels.
  claim every i in 0..pieces.size {
    every j in 0..i { result[i] is none or result[i] != result[j] }
  }

  // A label only goes to a region that has some of its piece's glass.
  claim every piece in 0..pieces.size {
    if result[piece] is some(region) {
      any sample in samples { sample.piece == piece and sample.region == region }
    }
  }

  // A label isn't dropped if that would leave such a region without one.
  claim every sample in samples {
    result[sample.piece] is not none or result.has(some(sample.region))
  }

  // A piece that misses its first choice has another part, if it can, that the line didn't pass
  // over.
  unswept = samples.filter(sample => not sample.is_swept)
  var heirs: List<Size?> = List.filled(pieces.size, none)
  for sample in first_choices(pieces, regions, samples, move) + unswept + samples {
    if heirs[sample.piece] is none and not heirs.has(some(sample.region)) {
      heirs[sample.piece] = sample.region
    }
  }

  heirs
}

// Each piece's main part, unless another piece has grown over it.
fn first_choices(pieces: [Shape], regions: [Shape], samples: [Sample], move: Move) -> List<Sample> {
  claim every choice in result {
    any sample in samples { identical(choice, sample) }
  }

  fates = List
    .filled_by(pieces.size, i => i)
    .filter_map(i => fate_of(i, pieces[i], regions, samples, move))
  fates.filter(fate => not fates.any(other => fate.gives_way_to(other))).map(fate => fate.main)
}

// What became of a piece's glass.
data Fate {
  middle: Sample,
  main: Sample,            // In the part that its label should stay with.
  remnants: List<Sample>,  // In the parts that are regions by themselves, and more than specks.
  is_whole: Bool,          // It's all in one region.
  is_nudged: Bool,         // The line's end didn't go far enough to get round its middle.
}

fn fate_of(index: Int, piece: Shape, regions: [Shape], samples: [Sample], move: Move) -> Fate? {
  claim if result is some(fate) {
    any sample in samples { identical(fate.main, sample) }
  }

  own = samples.filter(sample => sample.piece == index)
  middle = try own.first()
  remnants = own.filter(sample => {
    samples.all(other => other.region != sample.region or other.piece == index)
      and regions[sample.region].clearance(sample.at) > weld_distance
  })

  main = if remnants.any(remnant => remnant.region == middle.region) {
    middle
  } else {
    own.first_where(sample => not sample.is_swept) else middle
  }

  Fate {
    middle,
    main,
    remnants,
    is_whole: own.all(sample => sample.region == middle.region),
    is_nudged: distance(move.before.to, move.after.to) < piece.clearance(middle.at),
  }
}

// Whether the other piece grew over this one's main part. If they want the same region and neither
// gives way, they have merged.
fn Fate.gives_way_to(self, other: Fate) -> Bool {
  if @is_whole or other.main.region != @main.region or not other.remnants.is_empty() {
    return false
  }

  if @middle.is_swept { return not other.middle.is_swept }

  // If the line passed over both, it squeezed the other piece out and went on to cut a new one.
  not @is_nudged and @remnants.any(remnant => not (remnant.is_swept and other.middle.is_swept))
}
