// Welds loose segments into a network whose edges meet only at their ends.
//
// Points within the tolerance become one node, and an edge that passes that near to a node is
// routed through it. So lines that run together end up sharing their edges, and every node is left
// well clear of every other edge. That clearance is why the modules that read a mesh can trust
// floating-point tests of which side a point is on.
import ./geometry { Point, Segment, SegmentKey, distance }

// The tolerance for lead: lines that come this close have met. It's more than twice a line's
// flatness, so that arcs which touch are joined wherever their segments happen to fall.
pub const weld_distance = 0.1

// How far welds can take lead from its line. An edge may be routed through a node that's one weld
// away, and its parts then through nodes that are another weld beyond.
pub const weld_drift = 2.0 * weld_distance

// An edge between two nodes. It can only be written one way round.
pub data Edge { low: Size, high: Size } where low < high

pub type Mesh { pub readonly nodes: List<Point>, pub readonly edges: List<Edge> }
  // No two edges join the same two nodes.
  claim every i in 0..@edges.size {
    every j in 0..i { @edges[i] != @edges[j] }
  }

// Routing an edge can make a new crossing, but only in a knot of nodes, so a few rounds are enough.
const max_rounds = 100

// Where points are welded, the earliest keeps its position.
pub fn Mesh.new(segments: [Segment], tolerance: F64) -> Mesh {
  var ends = Welder { tolerance }, edges = Set<Edge>()
  for segment in segments {
    if edge_between(ends.add(segment.from), ends.add(segment.to)) is some(edge) { edges.add(edge) }
  }

  var nodes = take ends.points
  for _ in 0..max_rounds {
    edges = route_through_nodes(edges.keys(), nodes, tolerance)

    var crossings = Welder { tolerance }
    for crossing in find_crossings(edges.keys(), nodes) { _ = crossings.add(crossing) }
    if crossings.points.is_empty() { return Mesh { nodes, edges: edges.keys() } }
    nodes.extend(crossings.points)
  }

  panic("the lines didn't settle into a mesh")
}

fn edge_between(a: Size, b: Size) -> Edge? {
  if a == b { none } else { Edge { low: min(a, b), high: max(a, b) } }
}

fn Edge.segment(self, nodes: [Point]) -> Segment { Segment { from: nodes[@low], to: nodes[@high] } }

pub fn Mesh.segment(self, edge: Edge) -> Segment { edge.segment(@nodes) }

pub fn Mesh.segments(self) -> List<Segment> { @edges.map(edge => edge.segment(@nodes)) }

pub fn Mesh.remove_edges(edit self, removed: Set<SegmentKey>) {
  @edges.retain(edge => not removed.has(edge.segment(@nodes).key()))
}

// Removes each path that leads nowhere, back to a junction or to one of the `spared` nodes.
pub fn Mesh.cut_back_dead_ends(edit self, spared: [Point]) {
  loop {
    (degrees, count) = (@degrees(), @edges.size)
    @edges.retain(
      edge => [edge.low, edge.high].all(node => degrees[node] > 1 or spared.has(@nodes[node]))
    )
    if @edges.size == count { return }
  }
}

// How many of the edges meet at that node.
pub spec fn degree_of(node: Int, edges: [Edge]) -> Int {
  edges.count(edge => edge.low == node or edge.high == node)
}

fn Mesh.degrees(self) -> List<Int> {
  claim result.size == @nodes.size
  claim every node in 0..@nodes.size { result[node] == degree_of(node, @edges) }

  var degrees = List.filled(@nodes.size, 0)
  for edge in @edges {
    degrees[edge.low] += 1
    degrees[edge.high] += 1
  }

  degrees
}

// Whether these are just the nodes that have one edge.
pub spec fn Mesh.has_dead_ends(self, ends: [Point]) -> Bool {
  (every node in 0..@nodes.size {
    if degree_of(node, @edges) == 1 {
      any end in ends { identical(end, @nodes[node]) }
    }
  })
    and every end in ends {
      any node in 0..@nodes.size {
        degree_of(node, @edges) == 1 and identical(end, @nodes[node])
      }
    }
}

pub fn Mesh.dead_ends(self) -> List<Point> {
  claim @has_dead_ends(result)

  @nodes_by_degree(degree => degree == 1)
}

// The nodes at which the number of edges that meet is one that `wanted` accepts.
pub fn Mesh.nodes_by_degree(self, wanted: fn(Int) -> Bool) -> List<Point> {
  degrees = @degrees()
  List
    .filled_by(@nodes.size, node => node)
    .filter(node => wanted(degrees[node]))
    .map(node => @nodes[node])
}

// Collects points that are at least `tolerance` apart, filed by squares of that size.
type Welder {
  tolerance: F64,
  points: List<Point> = [],
  squares: Map<(Int, Int), List<Size>> = Map(),
}

// Returns the index of the earliest point that's near `spot`, after adding it if there's none.
fn Welder.add(edit self, spot: Point) -> Size {
  (x, y) = (@square_of(spot.x), @square_of(spot.y))
  var earliest = @points.size
  for column in x - 1..=x + 1 {
    for row in y - 1..=y + 1 {
      for index in @squares.get((column, row)) else continue {
        if distance(@points[index], spot) < @tolerance { earliest = min(earliest, index) }
      }
    }
  }

  if earliest == @points.size {
    @points.push(spot)
    @squares.get_or_insert((x, y), []).push(earliest)
  }

  earliest
}

fn Welder.square_of(self, coordinate: F64) -> Int {
  (coordinate / @tolerance).floor().to_int() else panic("a coordinate is finite")
}

// Splits edges at the nodes beside them, until none has one. The parts of an edge are always
// shorter than it was, so this ends.
fn route_through_nodes(take pending: List<Edge>, nodes: [Point], tolerance: F64) -> Set<Edge> {
  by_x = List.filled_by(nodes.size, i => Size(i)).sorted_by(node => nodes[node].x)
  var routed = Set<Edge>(), seen = Set<Edge>()
  while pending.pop() is some(edge) {
    if seen.has(edge) { continue }
    seen.add(edge)

    stops = nodes_beside(edge.segment(nodes), nodes, by_x, tolerance)
    if stops.is_empty() {
      routed.add(edge)
      continue
    }

    var from = edge.low
    for to in stops + [edge.high] {
      pending.push(edge_between(from, to) else panic("an edge's end isn't beside it"))
      from = to
    }
  }

  routed
}

// The nodes that are within `tolerance` of the segment and between its ends, in order along it. An
// edge goes through them all, so that bending toward one can't pull it away from another.
fn nodes_beside(segment: Segment, nodes: [Point], by_x: [Size], tolerance: F64) -> List<Size> {
  bounds = segment.bounds().grown(tolerance)
  var found = List<Size>()
  for node in by_x[by_x.partition_point(each => nodes[each].x < bounds.low.x)..] {
    spot = nodes[node]
    if spot.x > bounds.high.x { break }

    is_between = (segment.from - spot).dot(segment.to - spot) < 0.0
    if is_between and segment.distance_to(spot) < tolerance { found.push(node) }
  }

  found.sorted_by(node => (nodes[node] - segment.from).dot(segment.to - segment.from))
}

fn find_crossings(edges: [Edge], nodes: [Point]) -> List<Point> {
  segments = edges.map(edge => edge.segment(nodes)).sorted_by(each => each.bounds().low.x)
  var crossings = List<Point>()
  for index, segment in segments {
    right = segment.bounds().high.x
    for other in segments[index + 1..] {
      if other.bounds().low.x > right { break }
      if segment.crossing(other) is some(spot) { crossings.push(spot) }
    }
  }

  crossings
}
