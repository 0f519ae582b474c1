// Works out the glass for a region, and what would make it hard to cut.
import ./geometry { Point, Segment, distance }
import ./shape { Shape }
import ./shrink { shrink }
import ./turning { Turn }

// Rules of thumb for a hand cutter and a grinder. Angles are in degrees.
const narrowest_glass = 6.0
const sharpest_point = 25.0
const widest_needle = 1.0
const longest_needle = 3.0
const sharpest_inward_corner = 25.0
const deepest_inward_curve = 100.0

pub table Kind  | words: Literal {
  no_glass      | "too small to hold glass"
  sliver        | "sharp or narrow sliver"
  thin_neck     | "thin neck"
  inward_corner | "inward corner"
  inward_curve  | "deep inward curve"
  hole          | "has a hole in it"
}

// `weight` says how bad it is, for comparing ways to divide a piece. An ordinary flaw weighs 1.
// A sliver is marked at its tip, and its `root` is where it could be cut off.
pub data Flaw { kind: Kind, at: Point, weight: F64 = 1.0, root: Point? = none }

// A neck is worse than the two tails that cutting it might leave, since it breaks the whole piece.
const neck_weight = 2.5

// A sliver is worse the longer it is. By itself it's better than on a larger piece, since less is
// lost if it breaks.
fn sliver_weight(length: F64, is_alone: Bool) -> F64 {
  length / 100.0 + if is_alone { 0.5 } else { 1.0 }
}

// The glass is in several parts, or none, only if there's a flaw.
pub data Cut { glass: List<Shape>, flaws: List<Flaw> }

// Each kind of flaw that it has, once.
pub fn Cut.kinds(self) -> List<Kind> {
  Kind.all.filter(kind => @flaws.any(flaw => flaw.kind == kind))
}

pub fn Cut.weight(self) -> F64 { @flaws.sum(flaw => flaw.weight) }

pub fn inspect(region: Shape, lead_width: F64) -> Cut {
  glass = shrink(region, lead_width / 2.0)
  if glass.is_empty() {
    return Cut { glass, flaws: [Flaw { kind: :no_glass, at: region.middle() }] }
  }

  // A core is where the middle of a disk can go that's as wide as the narrowest glass.
  cores = shrink(region, (lead_width + narrowest_glass) / 2.0)
  var flaws = necks(region, cores)
  for part in glass {
    own_cores = cores.filter(core => part.contains(core.rings[0][0]))
    if own_cores.is_empty() {
      weight = sliver_weight(part.bounds.size().length(), is_alone: true)
      flaws.push(Flaw { kind: :sliver, at: part.middle(), weight })
      continue
    }

    flaws.append(slivers(part.rings[0], own_cores))
    add_necks_near_ends(edit flaws, part, own_cores)
    for index, ring in part.rings {
      if index > 0 { flaws.push(Flaw { kind: :hole, at: ring[0] }) }

      turns = turning.along_arcs(ring, lead_width / 2.0)
      add_sharp_points(edit flaws, turns, part, own_cores)
      flaws.append(inward_flaws(ring, turns, lead_width / 2.0))
    }
  }

  Cut { glass, flaws }
}

// The disk can't get from one core to another, so there's a neck half way between them.
fn necks(region: Shape, cores: [Shape]) -> List<Flaw> {
  var found = List<Flaw>()
  for index in 1..cores.size {
    between = region.sides.min_by(side => {
      max(cores[index].clearance(side.from), distance_to_cores(cores[..index], side.from))
    })

    at = (between else panic("a region has sides")).from
    found.push(Flaw { kind: :thin_neck, at, weight: neck_weight })
  }

  found
}

fn distance_to_cores(cores: [Shape], spot: Point) -> F64 {
  cores.map(core => core.clearance(spot)).min_by(gap => gap) else panic("there's a core")
}

// How far the sharpest allowed point is from its core.
const sliver_reach = narrowest_glass / 2.0 / (sharpest_point / 2.0).to_radians().sin()

// A side may run from one sliver to another, past a core. Corners along it tell the two apart.
fn with_far_sides_split(ring: [Point], cores: [Shape]) -> List<Point> {
  geometry.sides(ring).flat_map(side => {
    is_split = side.length() > sliver_reach
      and [side.from, side.to].all(end => distance_to_cores(cores, end) > sliver_reach)
    side.parts(if is_split { sliver_reach } else { F64.infinity() }).map(part => part.from)
  })
}

// A sliver reaches farther from the cores than the sharpest allowed point does. That goes for a
// blunt tail too. The sides of a long neck are as far, but the outline doesn't double back there.
fn slivers(ring: [Point], cores: [Shape]) -> List<Flaw> {
  outline = with_far_sides_split(ring, cores)
  gaps = outline.map(corner => distance_to_cores(cores, corner))
  sides = geometry.sides(outline)
  runs(gaps.map(gap => gap > sliver_reach)).filter_map(run => {
    (entering, leaving) = (sides[(run[0] - 1).floor_mod(sides.size)], sides[run[run.size - 1]])
    if entering.direction().dot(leaving.direction()) >= 0.0 { return none }

    sliver_at(outline[try run.max_by(index => gaps[index])], cores)
  })
}

fn sliver_at(tip: Point, cores: [Shape]) -> Flaw {
  core_end =
    geometry.nearest_on_any(cores.flat_map(core => core.sides), tip) else panic("there's a core")
  spine = Segment { from: core_end, to: tip }
  root = core_end + spine.direction().scale(narrowest_glass / 2.0)
  Flaw { kind: :sliver, at: tip, weight: sliver_weight(spine.length(), is_alone: false), root }
}

// A narrow place is a neck if the glass beyond it is this much wider, which is more than a weld
// adds.
const least_flare = 0.3

// The glass beyond a neck may be too narrow to hold a core, and too short to be a sliver. It still
// comes away, as a flake, when the piece is shrunk by a little more than it takes to part the neck.
fn add_necks_near_ends(edit flaws: List<Flaw>, part: Shape, cores: [Shape]) {
  for pinch in pinches(part.rings[0]).sorted_by(each => each.length()) {
    at = pinch.from.mix(pinch.to, 0.5)
    if distance_to_cores(cores, at) > sliver_reach { continue }
    if flaws.any(flaw => flaw.kind is :thin_neck and distance(flaw.at, at) < sliver_reach) {
      continue
    }

    flakes = shrink(part, (pinch.length() + least_flare) / 2.0)
      .filter(lobe => not cores.any(core => lobe.contains(core.middle())))
    if flakes.any(flake => flake.clearance(at) < sliver_reach) {
      flaws.push(Flaw { kind: :thin_neck, at, weight: neck_weight })
    }
  }
}

// Where glass is at its narrowest, one of its edges turns inward, and the way across is square to
// that turn. These are all such ways that are too short.
fn pinches(ring: [Point]) -> List<Segment> {
  sides = geometry.sides(ring)
  var found = List<Segment>()
  for index, before in sides {
    after = sides[(index + 1) % sides.size]
    if geometry.turn(before, after) >= 0.0 { continue }

    near = before.bounds().grown(narrowest_glass)
    for opposite in sides {
      if not opposite.bounds().overlaps(near) { continue }

      way = Segment { from: before.to, to: opposite.nearest(before.to) }
      if 0.0 < way.length() < narrowest_glass and is_square_to_turn(way, before, after) {
        found.push(way)
      }
    }
  }

  found
}

// Whether the way leaves at a right angle to one of the two sides, or to a heading between theirs.
fn is_square_to_turn(way: Segment, before: Segment, after: Segment) -> Bool {
  slack = 1e-6
  0.0 < geometry.turn(before, way).to_degrees() < 90.0 + slack
    and geometry.turn(after, way).to_degrees() > 90.0 - slack
}

// A point between arcs that flare apart can be sharp without reaching far from a core. If its very
// tip is cut off, it's a needle, which has no sharp corner either.
fn add_sharp_points(edit flaws: List<Flaw>, turns: [Turn], part: Shape, cores: [Shape]) {
  body = shrink(part, widest_needle / 2.0)
  for tip in turns.filter(turn => 180.0 + turn.inward < sharpest_point or ends_needle(turn, body)) {
    if not flaws.any(flaw => flaw.kind is :sliver and distance(flaw.at, tip.at) < narrowest_glass) {
      flaws.push(sliver_at(tip.at, cores))
    }
  }
}

// The sides of a very thin neck are as far from the body of the glass, but they have no corners.
fn ends_needle(turn: Turn, body: [Shape]) -> Bool {
  turn.inward < -45.0 and distance_to_cores(body, turn.at) > longest_needle
}

// The indexes of each unbroken run of true values in a list that wraps round.
fn runs(flags: [Bool]) -> List<List<Int>> {
  start = flags.find(false) else 0
  indexes = List.filled_by(flags.size, i => (start + i) % flags.size)
  indexes.split_where(i => not flags[i]).filter(run => not run.is_empty()).map(run => copy run)
}

fn inward_flaws(ring: [Point], take turns: List<Turn>, margin: F64) -> List<Flaw> {
  var found = List<Flaw>()
  for notch in notches(ring) {
    sharpest = notch.max_by(turn => turn.inward) else panic("a notch turns inward")
    found.push(corner_flaw(sharpest.at, notch.sum(turn => turn.inward)))

    // It isn't counted again below.
    for edit turn in turns {
      if notch.any(each => distance(each.at, turn.at) < 1.0) { turn.inward = min(turn.inward, 0.0) }
    }
  }

  // A corner makes no notch if arcs fall away from it, or if wide lead rounds it off.
  for edit turn in turns {
    if turn.inward > sharpest_inward_corner {
      found.push(corner_flaw(turn.at, turn.inward))
      turn.inward = 0.0
    }
  }

  for nick in nicks(ring, margin) {
    if found.all(flaw => distance(flaw.at, nick.at) > longest_nick) { found.push(nick) }
  }

  found + deep_curves(turns)
}

const longest_nick = 3.0

// A nick is a tight curve between two outward corners, which are so close that the samples for a
// notch can step over it. It's longer than the margin round one corner, which a weld might leave.
fn nicks(ring: [Point], margin: F64) -> List<Flaw> {
  sides = geometry.sides(ring)
  turns = turning.turns_after(sides)
  runs(turns.map(turn => turn.inward > 0.0)).filter_map(run => {
    (degrees, length) = (run.sum(i => turns[i].inward), run[1..].sum(i => sides[i].length()))
    shortest = margin * degrees.to_radians() + turning.shortest_chord
    if degrees <= sharpest_inward_corner or not shortest < length < longest_nick { return none }
    corner_flaw(turns[run[run.size / 2]].at, degrees)
  })
}

fn corner_flaw(at: Point, degrees: F64) -> Flaw {
  Flaw { kind: :inward_corner, at, weight: degrees / 90.0 }
}

// The places where the edge turns as far as a sharp corner within three millimeters, with the
// inward turns at each. That takes in tiny steps and very tight curves.
fn notches(ring: [Point]) -> List<List<Turn>> {
  turns = turning.by_millimeter(ring)
  var is_notch = List.filled(turns.size, false)
  for first in 0..turns.size {
    window = [0, 1, 2].map(offset => (first + offset) % turns.size)
    if window.sum(i => turns[i].inward) > sharpest_inward_corner {
      for i in window { is_notch[i] = true }
    }
  }

  runs(is_notch).map(run => run.map(i => turns[i]).filter(turn => turn.inward > 0.0))
}

// A curve is over once the edge has turned back out by this many degrees.
const curve_end = 20.0

fn deep_curves(turns: [Turn]) -> List<Flaw> {
  // Starting at the sharpest outward turn keeps a curve from being split by the end of the list.
  start = turns.find_min_by(each => each.inward) else return []
  var found = List<Flaw>(), curve = List<Turn>(), total = 0.0, deepest = 0.0
  for index, each in turns[start..] + turns[..start] {
    total += each.inward
    deepest = max(deepest, total)
    curve.push(Turn { at: each.at, inward: total })
    if total > max(deepest - curve_end, 0.0) and index < turns.size - 1 { continue }

    if deepest > deepest_inward_curve
        and curve.first_where(so_far => so_far.inward >= deepest / 2.0) is some(half_way) {
      weight = 0.25 + (deepest - deepest_inward_curve) / 90.0
      found.push(Flaw { kind: :inward_curve, at: half_way.at, weight })
    }

    curve.clear()
    (total, deepest) = (0.0, 0.0)
  }

  found
}
