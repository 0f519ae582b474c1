// A line's true arc, for tests to measure. It's worked out without the program's segments.
import ./geometry { Point, distance, rotated }
import ./line { Line }

// How many radians the line turns to the left.
pub fn sweep(line: Line) -> F64 {
  4.0 * ((F64(line.bend) + (line.trim else 0.0)) / 100.0).atan()
}

pub fn length(line: Line) -> F64 {
  (chord, half) = (distance(line.from, line.to), sweep(line) / 2.0)
  if line.bend == 0 { chord } else { chord * half / half.sin() }
}

// A point on a line, and the way that the line runs there.
pub data Station { at: Point, heading: Point }

// `share` is 0 at the line's start, and 1 at its end.
pub fn station(line: Line, share: F64) -> Station {
  (chord, half) = (line.to - line.from, sweep(line) / 2.0)
  reach = if line.bend == 0 { share } else { (share * half).sin() / half.sin() }
  Station {
    at: line.from + rotated(chord, half * (1.0 - share)).scale(reach),
    heading: rotated(chord.normalize_or_zero(), half * (1.0 - 2.0 * share)),
  }
}

// The middles of equal steps along the line, which are at most `longest`.
pub fn stations(line: Line, longest: F64) -> List<Station> {
  count = (length(line) / longest).ceil().to_int_clamped(1)
  List.filled_by(count, i => station(line, (F64(i) + 0.5) / F64(count)))
}

// The point that's that far to the right.
pub fn Station.beside(self, offset: F64) -> Point { @at + @heading.perpendicular().scale(offset) }
