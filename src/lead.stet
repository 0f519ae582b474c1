// Adds up the lead that a window needs. Lengths are whole nanometers, so that sums are exact.
import ./geometry { SegmentKey }
import ./labels { Number }
import ./mesh { Edge, Mesh }
import ./panel { Panel, Piece }

// Where a strip of lead goes. A stray one has the same piece on both sides.
pub type Place = border(Number) | between(lower: Number, higher: Number) | stray

pub type Strips = Map<Place, Int>

// An edge is only a few millimeters long. This rounds down, or the edges of a 103 mm line could add
// up to a hair more than that, which would be listed as 104 mm.
fn nanometers(mesh: Mesh, edge: Edge) -> u32 {
  length = mesh.segment(edge).length()
  u32((length * 1e6).floor().to_int() else panic("an edge has a finite length"))
}

pub fn total(mesh: Mesh) -> Int { mesh.edges.sum(edge => Int(nanometers(mesh, edge))) }

// How much lead goes in each place.
pub fn strips(window: Panel) -> Strips {
  // Each edge counts once, however many pieces it's beside.
  claim result.values().sum() == window.mesh.edges.sum(edge => Int(nanometers(window.mesh, edge)))

  // The total on the screen is the same as the exported one.
  claim if total(window.mesh) returns shown { result.values().sum() == shown }

  neighbors = pieces_by_side(window.pieces)
  var lengths = Strips()
  for edge in window.mesh.edges {
    place = place_between(neighbors.get(window.mesh.segment(edge).key()) else [])
    lengths.get_or_insert(place, 0) += nanometers(window.mesh, edge)
  }

  lengths
}

fn place_between(numbers: [Number]) -> Place {
  match numbers {
    [] => :stray
    [only] => :border(only)
    [one, other] => :between(min(one, other), max(one, other))
    else => panic("an edge has two sides")
  }
}

fn pieces_by_side(pieces: [Piece]) -> Map<SegmentKey, List<Number>> {
  var numbers = Map<SegmentKey, List<Number>>()
  for piece in pieces {
    for side in piece.region.sides {
      numbers.get_or_insert(side.key(), []).push(piece.label.number)
    }
  }

  numbers
}

// Rounds up, since lead that's too short is no use.
pub fn millimeters(length: Int) -> Int {
  claim length <= result * 1_000_000 < length + 1_000_000

  length.ceil_div(1_000_000)
}
