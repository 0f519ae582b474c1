// Measures how an edge of the glass turns.
//
// An arc is kept as chords, and its last chord points half a step short of where the arc does. So
// the corners of a ring understate a curve by several degrees, which `along_arcs` makes up.
import ./geometry { Point, Segment }
import ./line { flatness }
import ./shrink

// How many degrees an edge of the glass turns inward at a point. It's negative for an outward turn.
pub data Turn { at: Point, inward: F64 }

// The turn at the end of each side.
pub fn turns_after(sides: [Segment]) -> List<Turn> {
  List.filled_by(sides.size, i => Turn {
    at: sides[i].to,
    inward: -geometry.turn(sides[i], sides[(i + 1) % sides.size]).to_degrees(),
  })
}

// Sampling at even steps smooths out the tiny sides that a weld can leave.
pub fn by_millimeter(ring: [Point]) -> List<Turn> {
  sides = geometry.sides(ring)
  perimeter = sides.sum(side => side.length())
  count = perimeter.round().to_int_clamped(8)

  var samples = List<Point>(), walked = 0.0
  for side in sides {
    while samples.size < count {
      along = perimeter * F64(samples.size) / F64(count) - walked
      if along >= side.length() { break }
      samples.push(side.from + side.direction().scale(along))
    }

    walked += side.length()
  }

  turns_after(geometry.sides(samples))
}

// A side of a ring, and how far the ring turns inward before the next one that counts.
data Chord { side: Segment, turn: F64 }

// How the edge would turn if its arcs were true. `margin` is how far it was shrunk.
pub fn along_arcs(ring: [Point], margin: F64) -> List<Turn> {
  chords = main_chords(geometry.sides(ring), margin)
  leans = List.filled_by(chords.size, i => leans_of(chords, i))
  var turns = List<Turn>()
  for index, chord in chords {
    (own, next) = (leans[index], (index + 1) % chords.size)
    turns.extend(spread(chord.side, own.start + own.end))

    // A small round end has only short sides, and mustn't pass for a point.
    join = Segment { from: chord.side.to, to: chords[next].side.from }
    inward = chord.turn - own.end - leans[next].start
    if inward < 0.0 and join.length() > widest_point {
      turns.extend(spread(join, inward))
    } else {
      turns.push(Turn { at: join.from, inward })
    }
  }

  turns
}

const widest_point = 2.0

fn spread(side: Segment, inward: F64) -> [Turn; 2] {
  [Turn { at: side.from, inward: inward / 2.0 }, Turn { at: side.to, inward: inward / 2.0 }]
}

// A weld can tilt a side that's shorter than this by more than 20°, as if there were a corner.
pub const shortest_chord = 0.3

// Leaves out the short sides that round a corner off or that a weld left, but not an arc's stub.
fn main_chords(sides: [Segment], margin: F64) -> List<Chord> {
  shortest = max(shortest_chord, shrink.longest_rounding(margin))
  turns = turns_after(sides).map(turn => turn.inward)
  first = sides.find_where(side => side.length() > shortest) else return []
  var chords = List<Chord>()
  for offset in 0..sides.size {
    index = (first + offset) % sides.size
    if sides[index].length() > shortest or is_stub(sides, turns, index, shortest) {
      chords.push(Chord { side: sides[index], turn: turns[index] })
    } else {
      chords[chords.size - 1].turn += turns[index]
    }
  }

  chords
}

// A stub is what an outward corner leaves of a chord. A very short one could be a weld's, unless
// the whole chord beside it has the same turn at both of its ends.
fn is_stub(sides: [Segment], turns: [F64], index: Int, shortest: F64) -> Bool {
  (before, next) = ((index - 1).floor_mod(sides.size), (index + 1) % sides.size)
  is_at_corner = min(turns[before], turns[index]) < -2.0 * widest_step
  if is_at_corner and sides[index].length() > shortest_chord { return true }

  ways = [(before, (index - 2).floor_mod(sides.size), index), (next, index, before)]
  ways.any(((whole, ahead_of_whole, corner)) => {
    turns[corner] < -widest_step
      and sides[whole].length() > shortest
      and is_step_of_arc(sides[whole], turns[whole])
      and (turns[whole] - turns[ahead_of_whole]).abs() < 0.5
  })
}

// Only an arc that's too tight to cut anyway has steps of more degrees than this.
const widest_step = 15.0

// Shrinking a piece widens its inward curves, so their chords may stray by more than the flatness.
fn is_step_of_arc(chord: Segment, turn: F64) -> Bool {
  turn.abs() <= widest_step and chord.length() * turn.abs().to_radians() / 8.0 <= 2.0 * flatness
}

// The angles between a chord and its arc, at each of its ends. They're 0 for a straight line.
data Leans { start: F64, end: F64 }

fn leans_of(chords: [Chord], index: Int) -> Leans {
  (before, chord) = (chords[(index - 1).floor_mod(chords.size)], chords[index])
  start = far_lean(chord.side, chords[(index + 1) % chords.size].side, chord.turn)
  end = far_lean(chord.side, before.side, before.turn)
  if start is none and end is none { return Leans { start: 0.0, end: 0.0 } }
  Leans { start: start else (before.turn / 2.0), end: end else (chord.turn / 2.0) }
}

// If `side` carries on its neighbor's arc, this is its lean at the end that's away from it. A side
// may be a chord that was cut short, or two chords long where a wave changes to its next arc.
fn far_lean(side: Segment, neighbor: Segment, turn_between: F64) -> F64? {
  share = side.length() / neighbor.length()
  if share > 2.5 or not is_step_of_arc(neighbor, turn_between) { return none }
  turn_between * (min(share, 1.0) - 0.5)
}
