// A design, with all that follows from it.
import ./design { Design }
import ./geometry { Point, distance }
import ./line { Line }
import ./mesh { Mesh }

// Lines that come this close have met. It's more than twice a line's flatness, so that arcs which
// touch are joined wherever their segments happen to fall.
pub const weld_distance = 0.1

// A weld bends the edge that it's on. Short edges keep that from opening or closing a gap far away.
const longest_edge = 5.0

pub type Panel {
  pub readonly design: Design,
  pub readonly mesh: Mesh,
  pub readonly loose_ends: List<Point>,
  // The frame's corners, the ends of lines and the places where lines meet.
  joints: List<Point>,
}

// Fails with a BadLine if one of the design's lines can't be drawn.
pub fn Panel.new(design: Design) -> Panel {
  for line in design.lines {
    if design.frame.refusal(line) is some(reason) { fail reason }
  }

  mesh = Mesh.new(design.segments().flat_map(segment => segment.parts(longest_edge)), weld_distance)
  joints = design.frame.sides().map(side => side.from)
    + design.lines.flat_map(line => [line.from, line.to])
    + mesh.nodes_by_degree(degree => degree > 2)

  Panel { design, mesh, loose_ends: mesh.nodes_by_degree(degree => degree == 1), joints }
}

pub fn Panel.with_lines(self, lines: [Line]) -> Panel {
  Panel.new(Design { ..@design, lines: copy lines })
}

pub table Target | words: Literal {
  joint          | "on a joint"
  lead           | "on lead"
  glass          | "in open glass"
}

pub data Snap { at: Point, onto: Target }

// Where a line's end goes if it's put down at `spot`.
pub fn Panel.snap(self, spot: Point, reach: F64) -> Snap {
  joint = @joints.min_by(each => distance(each, spot)) else panic("a frame has corners")
  if distance(joint, spot) <= reach {
    return Snap { at: @design.frame.nearest(joint), onto: :joint }
  }

  lead = geometry.nearest_on_any(@design.segments(), spot) else panic("a frame has sides")
  if distance(lead, spot) <= reach { return Snap { at: @design.frame.nearest(lead), onto: :lead } }

  Snap { at: spot, onto: :glass }
}
