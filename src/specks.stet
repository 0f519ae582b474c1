// Takes out of a mesh the specks that welding leaves between lines which only draw apart.
//
// Lines that part slowly are about a weld apart for some way. Their segments stray from the true
// arcs, so they may be welded at one node though they just miss at a node that's nearer to their
// joint. That shuts in a speck where the true arcs enclose nothing.
import ./geometry { Point, Segment, SegmentKey, distance }
import ./line { Line }
import ./mesh { Mesh }
import ./panel { weld_distance }
import ./regions
import ./shape { Shape }

// Welds can take an edge this far from its line.
const drift = 2.0 * weld_distance

// Across a speck, a gap that keeps this much of its width hasn't begun to close.
const steady = 0.98

// `lines` are those that the mesh was made from.
pub fn removed(take welded: Mesh, lines: [Line]) -> Mesh {
  var mesh = welded
  loop {
    var specks = List<Shape>(), real = List<Shape>()
    for region in take regions.find(mesh) {
      if is_speck(region, lines) { specks.push(region) } else { real.push(region) }
    }

    if specks.is_empty() { return mesh }
    opened = openings(specks, real, mesh, lines)
    mesh.remove_edges(opened)
  }
}

fn is_speck(region: Shape, lines: [Line]) -> Bool {
  mean_width = 2.0 * region.area / region.sides.sum(side => side.length())
  if mean_width > drift or region.rings.size > 1 { return false }

  (corners, around) = (region.rings[0], lines.filter(line => runs_along(line, region)))
  joints = around
    .flat_map(line => [line.from, line.to])
    .filter(end => around.all(line => is_beside(end, line)))

  // Lines can also draw apart from where they touch or cross, which may be at either end.
  starts = joints + [corners[0], farthest(corners, corners[0])]
  starts.any(start => only_draw_apart(around, corners, farthest(corners, start)))
}

fn runs_along(line: Line, region: Shape) -> Bool {
  center = region.bounds.center()
  line.distance_to(center) < distance(region.bounds.low, center) + drift
    and region.sides.any(side => is_beside(side.from, line) and is_beside(side.to, line))
}

fn farthest(corners: [Point], from: Point) -> Point {
  corners.max_by(corner => distance(corner, from)) else panic("a ring has corners")
}

fn is_beside(spot: Point, line: Line) -> Bool { line.distance_to(spot) < drift }

// Whether every two of the lines are one strip at these corners, or have met and are furthest apart
// at `end`. Round a region that's really enclosed, some two of them close in toward either end.
fn only_draw_apart(lines: [Line], corners: [Point], end: Point) -> Bool {
  for index, one in lines {
    for other in lines[..index] {
      widest = corners.map(corner => gap_at(corner, one, other)).max_by(gap => gap)
        else panic("a ring has corners")
      if widest < weld_distance { continue }
      if gap_at(end, one, other) < steady * widest or not meet(one, other) { return false }
    }
  }

  true
}

// How far apart the true arcs are, beside that spot.
fn gap_at(spot: Point, one: Line, other: Line) -> F64 {
  distance(one.nearest(spot), other.nearest(spot))
}

fn meet(one: Line, other: Line) -> Bool {
  geometry.meetings(one.segments(), other.segments(), weld_distance)
    .any(spot => gap_at(spot, one, other) < weld_distance)
}

// The edges to take out, so that specks become part of real regions beside them. A speck has to
// wait if it has no such neighbor yet, or if a junction would lose two edges and become a dead end.
fn openings(specks: [Shape], real: [Shape], mesh: Mesh, lines: [Line]) -> Set<SegmentKey> {
  junctions = mesh.nodes_by_degree(degree => degree > 2)
  real_sides = Set.of(real.flat_map(region => region.sides.map(side => side.key())))
  var opened = Set<SegmentKey>(), used = List<Point>()
  for speck in specks {
    wall = walls(speck, junctions, lines)
        .filter(each => real_sides.has(each[0].key()))
        .max_by(each => each.sum(side => side.length()))
      else continue
    ends = [wall[0].from, wall[wall.size - 1].to]
    if ends.any(end => used.has(end)) { continue }

    used.extend(ends)
    opened.extend(wall.map(side => side.key()))
  }

  if opened.is_empty() { panic("some speck is beside a real region") }
  opened
}

// The stretches of a speck's outline from one junction to the next. Where its lines end in a tip,
// each side of that is a wall of its own, so that the other still reaches the tip.
fn walls(speck: Shape, junctions: [Point], lines: [Line]) -> List<List<Segment>> {
  sides = speck.sides
  starts_wall = List.filled_by(sides.size, i => {
    junctions.has(sides[i].from) or is_tip(sides[(i - 1).floor_mod(sides.size)], sides[i], lines)
  })

  first = starts_wall.find(true) else 0
  var found = List<List<Segment>>()
  for step in 0..sides.size {
    index = (first + step) % sides.size
    if step == 0 or starts_wall[index] { found.push([]) }
    found[found.size - 1].push(sides[index])
  }

  found
}

// Whether an outline doubles back between these sides, where a line ends.
fn is_tip(before: Segment, after: Segment, lines: [Line]) -> Bool {
  if before.direction().dot(after.direction()) >= 0.0 { return false }
  lines.any(line => [line.from, line.to].any(end => distance(end, after.from) < weld_distance))
}
