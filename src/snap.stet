// Decides where a line's end goes when it's put down.
import ./design { Design }
import ./geometry { Point, Segment, distance }
import ./mesh { Mesh, weld_distance, weld_drift }
import ./mirror
import ./panel { Panel }

pub table Target | words: Literal {
  joint          | "on a joint"
  lead           | "on lead"
  glass          | "in open glass"
}

pub data Snap { at: Point, onto: Target }

// An end that's put down at `spot` goes to the first of these that's within `reach`: a joint, lead
// where it crosses the mirror, other lead, and the mirror. Otherwise it stays where it is.
//
// `without` is the index of a line that's being moved, which isn't snapped to. But the window's
// mesh still has that line, so the places where it met other lead still count as joints.
pub fn find(
  window: Panel,
  spot: Point,
  reach: F64,
  without: Size? = none,
  is_mirrored: Bool = false,
) -> Snap {
  var others = Design { ..window.design, pins: [] }
  if without is some(index) { others.lines.remove(index) }

  near = Nearby.new(others, spot, reach, is_mirrored)
  joint = near.joints(others, window.mesh).min_by(each => distance(each, spot))
  if joint is some(at) and distance(at, spot) <= reach {
    Snap { at: others.frame.nearest(at), onto: :joint }
  } else if near.crossings.first() is some(at) {
    Snap { at: others.frame.nearest(at), onto: :lead }
  } else if geometry.nearest_on_any(near.lead, spot) is some(at) {
    Snap { at: others.frame.nearest(at), onto: :lead }
  } else if near.on_mirror is some(at) {
    Snap { at, onto: :glass }
  } else {
    Snap { at: spot, onto: :glass }
  }
}

// What's within reach of a spot. With the mirror off, there's only lead.
data Nearby {
  lead: List<Segment>,
  crossings: List<Point> = [],  // Where that lead crosses the mirror. The nearest is first.
  on_mirror: Point? = none,     // The mirror's point that's level with the spot.
}

fn Nearby.new(design: Design, spot: Point, reach: F64, is_mirrored: Bool) -> Nearby {
  lead = design.segments().filter(segment => segment.distance_to(spot) <= reach)
  if not is_mirrored { return Nearby { lead } }

  crossings = mirror.crossings(lead, design.frame)
    .filter(crossing => distance(crossing, spot) <= reach)
    .sorted_by(crossing => distance(crossing, spot))
  level = mirror.level_with(spot, design.frame)
  Nearby { lead, crossings, on_mirror: if distance(level, spot) <= reach { level } else { none } }
}

// The frame's corners, the lines' ends, the tops of arcs, and the places where the nearby lead
// meets other lead. Some may be out of reach.
fn Nearby.joints(self, design: Design, mesh: Mesh) -> List<Point> {
  if @lead.is_empty() { return [] }

  meetings = mesh
    .nodes_by_degree(degree => degree > 2)
    .filter(node => geometry.distance_to_any(@lead, node) < weld_distance)
    .map(node => @crossings.first_where(each => is_same_joint(node, each, design)) else node)
  design.frame.sides().map(side => side.from)
    + design.lines.flat_map(line => [line.from, line.to])
    + design.lines.filter(line => line.bend != 0).map(line => line.apex())
    + meetings
}

// Lines that cross are welded for some way, and the mesh has their joint where they part, which may
// be a weld's drift from each. Whether those that meet at `node` are one another's mirror images,
// and run on together to that `crossing` of the mirror.
fn is_same_joint(node: Point, crossing: Point, design: Design) -> Bool {
  lines = design.lead_lines().filter(line => line.distance_to(node) < weld_drift)
  lines.size >= 2 and lines.all(line => {
    mirror.find_image(line, lines, design.frame) is not none
      and line.distance_to(crossing) < weld_distance
      and line.distance_to(node.mix(crossing, 0.5)) < weld_drift
  })
}
