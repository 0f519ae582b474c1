// The twins that lines get from a mirror that stands upright, halfway across the frame.
import ./design { Design, Frame }
import ./geometry { Point, Segment, distance, point }
import ./line { Line }

// Two lines are the same if their ends and their middles are no further apart than this.
const tolerance = 0.1

// Rounding may add this much to a distance that's just the tolerance.
const slack = 1e-9

// Where the mirror stands, from the top of the frame to the bottom.
pub fn axis(frame: Frame) -> Segment {
  middle = F64(frame.width) / 2.0
  Segment { from: point(middle, 0.0), to: point(middle, F64(frame.height)) }
}

// The point on the mirror that's level with `spot`.
pub fn level_with(spot: Point, frame: Frame) -> Point { point(axis(frame).from.x, spot.y) }

pub fn is_own_image(spot: Point, frame: Frame) -> Bool { is_close(spot, opposite(spot, frame)) }

// Where the segments cross the mirror or end on it. One that lies along it has no such point.
pub fn crossings(segments: [Segment], frame: Frame) -> List<Point> {
  middle = axis(frame).from.x
  segments.filter_map(segment => {
    (start, end) = (segment.from.x - middle, segment.to.x - middle)
    if start * end > 0.0 or (start - end).abs() < slack { return none }
    level_with(segment.from.mix(segment.to, start / (start - end)), frame)
  })
}

// Whether each line is the image of one of the lines, or its own image is one or the same as one.
pub spec fn is_symmetric(lines: [Line], frame: Frame) -> Bool {
  every line in lines {
    any other in lines {
      identical(line, image(other, frame)) or stands_for(other, image(line, frame))
    }
  }
}

// Whether every two lines that were mirror images still are, and so is one that was its own.
pub spec fn keeps_images(before: Design, after: Design) -> Bool {
  after.lines.size == before.lines.size and every i in 0..before.lines.size {
    every j in 0..before.lines.size {
      if is_same(before.lines[j], image(before.lines[i], before.frame)) {
        is_same(after.lines[j], image(after.lines[i], after.frame))
      }
    }
  }
}

// A line that had a mirror image, and no longer matches it. The designs have their lines in the
// same order.
pub fn first_unmatched(before: Design, after: Design) -> Line? {
  require after.lines.size == before.lines.size

  claim (result is none) == keeps_images(before, after)

  for i, line in before.lines {
    (was, now) = (image(line, before.frame), image(after.lines[i], after.frame))
    for j, other in before.lines {
      if is_same(other, was) and not is_same(after.lines[j], now) { return line }
    }
  }

  none
}

spec fn stands_for(line: Line, twin: Line) -> Bool { identical(line, twin) or is_same(line, twin) }

// The twins that come with lines that are added to the design, in the same order. A line has none
// if its image is there already, even as the line itself or another that's being added.
pub fn twins(design: Design, added: [Line]) -> List<Line> {
  claim if is_symmetric(design.lines, design.frame) {
    is_symmetric(design.lines + added + result, design.frame)
  }

  // Each twin is the image of an added line, and repeats none of the window's lines or those added.
  claim every twin in result {
    any line in added { identical(twin, image(line, design.frame)) }
  }

  claim every twin in result {
    every line in design.lines + added { not is_same(line, twin) }
  }

  present = design.lines + added
  added
    .map(line => image(line, design.frame))
    .filter(twin => not present.any(line => is_same(line, twin)))
}

// The twins that the lines get while the mirror is on or off.
pub fn twins_if(is_mirrored: Bool, design: Design, added: [Line]) -> List<Line> {
  claim if not is_mirrored { result.is_empty() }

  if is_mirrored { twins(design, added) } else { [] }
}

// The index of a line that's another's image. If it `is_reversed`, it starts opposite that one's
// end.
pub data Match { index: Size, is_reversed: Bool }

// The first of the lines that's the image of `line`, which may be that line itself.
pub fn find_image(line: Line, lines: [Line], frame: Frame) -> Match? {
  wanted = image(line, frame)
  index = try lines.find_where(other => is_same(other, wanted))
  Match { index, is_reversed: not is_close(lines[index].from, wanted.from) }
}

// A mirror swaps right and left, so the image bows to the other side.
pub fn image(line: Line, frame: Frame) -> Line {
  line.curve().flipped().between(opposite(line.from, frame), opposite(line.to, frame))
}

pub fn opposite(spot: Point, frame: Frame) -> Point { point(F64(frame.width) - spot.x, spot.y) }

fn is_same(one: Line, other: Line) -> Bool {
  is_forward = is_close(one.from, other.from) and is_close(one.to, other.to)
  is_backward = is_close(one.from, other.to) and is_close(one.to, other.from)
  (is_forward or is_backward) and is_close(one.apex(), other.apex())
}

fn is_close(one: Point, other: Point) -> Bool { distance(one, other) <= tolerance + slack }
