// Welds a frame and its lines into the lead of a window, and finds the regions that it encloses.
import ./design { Design, Frame }
import ./line { Line }
import ./mesh { Mesh, weld_distance }
import ./regions
import ./shape { Shape }
import ./specks

// A weld bends the edge that it's on. Short edges keep that from opening or closing a gap far away.
pub const longest_edge = 5.0

pub fn mesh_for(frame: Frame, lines: [Line]) -> Mesh {
  design = Design { frame, lines: copy lines }
  segments = design.segments().flat_map(segment => segment.parts(longest_edge))
  specks.removed(Mesh.new(segments, weld_distance), design.lead_lines())
}

// The largest is first.
pub fn regions_in(mesh: Mesh) -> List<Shape> {
  regions.find(mesh).sorted_by(region => -region.area)
}
