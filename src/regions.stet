// Finds the regions that a mesh encloses.
//
// Each edge is walked once in each direction. A *step* is one of those walks: step 2n goes along
// edge n from its low node, and step 2n + 1 comes back. Taking the sharpest right turn at every
// node leads round the region that's on the right.
import ./geometry { Point }
import ./mesh { Edge, Mesh }
import ./shape { Ring, Shape, signed_area }

pub fn find(mesh: Mesh) -> List<Shape> {
  edges = dividing_edges(mesh)
  rings = walks(edges, mesh.nodes).map(walk => walk.map(step => mesh.nodes[start_of(step, edges)]))
  outlines = rings.filter(ring => signed_area(ring) > 0.0).map(ring => Shape.new([ring]))

  // A walk that runs counterclockwise goes round the outside of a cluster of lines. That makes a
  // hole in the smallest region around it, which is never one of the cluster's own.
  var holes = List.filled(outlines.size, List<Ring>())
  for ring in rings.filter(each => signed_area(each) < 0.0) {
    around = List
      .filled_by(outlines.size, i => i)
      .filter(i => outlines[i].contains(ring[0]) and not outlines[i].rings[0].has(ring[0]))
    if around.min_by(i => outlines[i].area) is some(index) { holes[index].push(ring) }
  }

  List.filled_by(outlines.size, i => Shape.new(outlines[i].rings + holes[i]))
}

// The index of the region that holds `spot`. The geometry isn't proved, so this checks that there's
// only one, which the labels rest on.
pub fn region_at(found: [Shape], spot: Point) -> Size? {
  claim every j in 0..found.size { found[j].contains(spot) == (result is some(at) and at == j) }

  index = try found.find_where(region => region.contains(spot))
  if found[index + 1..].any(region => region.contains(spot)) { panic("regions don't overlap") }
  index
}

// Leaves out the edges that have the same region on both sides, such as a line with a loose end.
fn dividing_edges(mesh: Mesh) -> List<Edge> {
  var walk_of = List.filled(2 * mesh.edges.size, 0)
  for index, walk in walks(mesh.edges, mesh.nodes) {
    for step in walk { walk_of[step] = index }
  }

  var dividing = List<Edge>()
  for n, edge in mesh.edges {
    if walk_of[2 * n] != walk_of[2 * n + 1] { dividing.push(edge) }
  }

  dividing
}

// Every step is in exactly one of these closed walks.
fn walks(edges: [Edge], nodes: [Point]) -> List<List<Int>> {
  next = next_steps(edges, nodes)
  var found = List<List<Int>>(), is_walked = List.filled(next.size, false)
  for first in 0..next.size {
    var walk = List<Int>(), step = first
    while not is_walked[step] {
      is_walked[step] = true
      walk.push(step)
      step = next[step]
    }

    if not walk.is_empty() { found.push(walk) }
  }

  found
}

// For each step, the one that follows it by the sharpest right turn.
fn next_steps(edges: [Edge], nodes: [Point]) -> List<Int> {
  var leaving = List.filled(nodes.size, List<Int>())
  for step in 0..2 * edges.size { leaving[start_of(step, edges)].push(step) }

  var next = List.filled(2 * edges.size, 0)
  for node, steps in leaving {
    clockwise = steps.sorted_by(step => {
      direction = nodes[start_of(reverse_of(step), edges)] - nodes[node]
      direction.y.atan2(direction.x)
    })

    for i, step in clockwise {
      next[reverse_of(step)] = clockwise[(i - 1).floor_mod(clockwise.size)]
    }
  }

  next
}

fn start_of(step: Int, edges: [Edge]) -> Size {
  if step % 2 == 0 { edges[step / 2].low } else { edges[step / 2].high }
}

fn reverse_of(step: Int) -> Int { step ^ 1 }
