// A design, with all that follows from it.
import ./color { Color }
import ./design { Border, Design, Gap, Pin }
import ./flaws { Cut }
import ./geometry { Point }
import ./heirs { Move }
import ./labels { Label, Leftover }
import ./leadwork { mesh_for, regions_in }
import ./line { Line }
import ./mesh { Mesh }
import ./regions { region_at }
import ./shape { Shape, covers_same_points, lies_in }

// `region` reaches to the middle of the lead around the piece.
pub data Piece { label: Label, region: Shape, middle: Point, cut: Cut }

pub fn Piece.is_hard(self) -> Bool { not @cut.flaws.is_empty() }

pub type Panel {
  pub readonly design: Design,
  pub readonly mesh: Mesh,
  pub readonly pieces: List<Piece>,  // The largest is first, and each has a pin at the same index.
  pub readonly loose_ends: List<Point>,
}
  // No two pieces have the same number.
  claim every i in 0..@pieces.size {
    every j in 0..i { @pieces[i].label.number != @pieces[j].label.number }
  }
  // What's saved, and carried through the next edit, is what's shown.
  claim @design.pins.size == @pieces.size
  claim every i in 0..@pieces.size { @design.pins[i].label == @pieces[i].label }
  // Each pin lies in its own piece, and in no other.
  claim every i in 0..@pieces.size {
    every j in 0..@pieces.size { @pieces[j].region.contains(@design.pins[i].at) == (i == j) }
  }
  // An end is flagged just where the lead stops without meeting more.
  claim @mesh.has_dead_ends(@loose_ends)
  // The lead, the pieces, their glass and their flaws are never out of date.
  claim identical(@mesh, mesh_for(@design.frame, @design.lines))
  claim are_cut_from(@pieces, regions_in(@mesh))
  claim every piece in @pieces {
    identical(piece.cut, flaws.inspect(piece.region, @design.lead_width))
  }

spec fn are_cut_from(pieces: [Piece], found: [Shape]) -> Bool {
  pieces.size == found.size and every i in 0..found.size { identical(pieces[i].region, found[i]) }
}

// A piece that holds just one of the pins has that pin's label.
spec fn follows_pins(pieces: [Piece], pins: [Pin]) -> Bool {
  every i in 0..pins.size {
    every j in 0..pieces.size {
      if holds_only(pieces[j].region, pins, i) { pieces[j].label == pins[i].label }
    }
  }
}

spec fn holds_only(region: Shape, pins: [Pin], index: Int) -> Bool {
  every k in 0..pins.size { region.contains(pins[k].at) == (k == index) }
}

// If a piece is made of one earlier piece's glass alone, that one's label is still in use.
spec fn keeps_labels_of_shrunk(pieces: [Piece], earlier: [Piece]) -> Bool {
  every i in 0..earlier.size {
    every j in 0..pieces.size {
      if lies_in(pieces[j].region, earlier[i].region) {
        any k in 0..pieces.size { pieces[k].label == earlier[i].label }
      }
    }
  }
}

spec fn keeps_labels_of_untouched(pieces: [Piece], earlier: [Piece]) -> Bool {
  every i in 0..earlier.size {
    every j in 0..pieces.size {
      if covers_same_points(earlier[i].region, pieces[j].region) {
        pieces[j].label == earlier[i].label
      }
    }
  }
}

// Fails with a BadLine if one of the design's lines can't be drawn.
pub fn Panel.new(design: Design) -> Panel {
  claim if succeeds {
    identical(result.design, Design { ..design, pins: result.design.pins })
  }

  build(design, [], none)
}

// Only the design is saved, or kept for undo. The same numbers and colors come back from it.
pub proof fn comes_back_from_its_design(window: Panel) {
  claim if Panel.new(window.design) returns again {
    again.pieces.size == window.pieces.size and every i in 0..window.pieces.size {
      identical(again.pieces[i].region, window.pieces[i].region)
        and again.pieces[i].label == window.pieces[i].label
    }
  }
}

// If the change is that one line was moved, `move` says how.
pub fn Panel.with_lines(self, lines: [Line], move: Move? = none) -> Panel {
  // It has the lines that were asked for, in the same frame and with the same lead.
  claim if succeeds {
    identical(result.design, Design { ..@design, lines: copy lines, pins: result.design.pins })
  }

  // It's refused only for a line that can't be drawn.
  claim fails == lines.any(line => @design.frame.refusal(line) is not none)

  // A piece that the edit didn't touch keeps its number and its color.
  claim if succeeds { keeps_labels_of_untouched(result.pieces, @pieces) }

  // A move doesn't lose the label of a piece that it only made smaller.
  claim if succeeds and move is not none { keeps_labels_of_shrunk(result.pieces, @pieces) }

  build(Design { ..copy @design, lines: copy lines }, @pieces, move)
}

// Adds the lines one at a time, so that pieces get the labels that they would if each were drawn.
pub fn Panel.with_each(take self, added: [Line]) -> Panel {
  claim if succeeds {
    identical(result.design, Design {
      ..(old self).design,
      lines: result.design.lines,
      pins: result.design.pins,
    }) and identical(result.design.lines, (old self).design.lines + added)
  }

  claim if not added.is_empty() {
    fails
      == ((old @design).lines + added).any(line => (old @design).frame.refusal(line) is not none)
  }

  claim if added.is_empty() { succeeds and identical(result, old self) }

  var window = self
  for line in added {
    window = window.with_lines(copy window.design.lines + [line])
  }

  window
}

fn build(design: Design, earlier: [Piece], move: Move?) -> Panel {
  claim if succeeds and move is none { follows_pins(result.pieces, design.pins) }
  claim if succeeds and move is not none { keeps_labels_of_untouched(result.pieces, earlier) }
  claim if succeeds and move is not none { keeps_labels_of_shrunk(result.pieces, earlier) }
  claim if succeeds {
    identical(result.design, Design { ..design, pins: result.design.pins })
  }

  for line in design.lines {
    if design.frame.refusal(line) is some(reason) { fail reason }
  }

  mesh = mesh_for(design.frame, design.lines)
  pieces = label_regions(regions_in(mesh), design, earlier, move)
  pins = pieces.map(piece => Pin { label: piece.label, at: piece.middle })
  loose_ends = mesh.dead_ends()
  Panel { design: Design { ..design, pins }, mesh, pieces, loose_ends }
}

// A new piece has the color of the earlier one that it was cut from.
fn label_regions(found: [Shape], design: Design, earlier: [Piece], move: Move?) -> List<Piece> {
  claim are_cut_from(result, found)
  claim if move is none { follows_pins(result, design.pins) }
  claim if move is not none { keeps_labels_of_untouched(result, earlier) }
  claim if move is not none { keeps_labels_of_shrunk(result, earlier) }
  claim every piece in result {
    identical(piece.cut, flaws.inspect(piece.region, design.lead_width))
  }

  claim every i in 0..result.size {
    every j in 0..i { result[i].label.number != result[j].label.number }
  }

  claim every i in 0..result.size {
    every j in 0..result.size { result[j].region.contains(result[i].middle) == (i == j) }
  }

  middles = List.filled_by(found.size, i => checked_middle(found, i))
  colors: List<Color> = middles.map(middle => {
    earlier.first_where(piece => piece.region.contains(middle))?.label.color else Color.clear
  })

  leftovers = if move is some(moved) {
    places = heirs.find(moved, earlier.map(piece => piece.region), found, middles, design)
    List.filled_by(earlier.size, i => Leftover { label: earlier[i].label, region: places[i] })
  } else {
    design.pins.map(pin => Leftover { label: pin.label, region: region_at(found, pin.at) })
  }

  assigned = labels.assign(leftovers, colors)
  pieces = List.filled_by(found.size, i => Piece {
    label: assigned[i],
    region: found[i],
    middle: middles[i],
    cut: flaws.inspect(found[i], design.lead_width),
  })

  prove every i in 0..leftovers.size {
    if move is not none and leftovers[i].region is some(heir) and heir < found.size {
      pieces[heir].label == earlier[i].label
    }
  }

  pieces
}

// The geometry isn't proved, so this checks that a region's middle is in it and in no other.
fn checked_middle(found: [Shape], index: Int) -> Point {
  claim every j in 0..found.size { found[j].contains(result) == (j == index) }

  middle = found[index].middle()
  if region_at(found, middle) != some(index) { panic("a region holds its middle") }
  middle
}

// The index of the piece at `spot`. On the border, that's the nearest piece.
pub fn Panel.piece_at(self, spot: Point) -> Size {
  @pieces.find_where(piece => piece.region.contains(spot))
    else @pieces.find_min_by(piece => piece.region.clearance(spot))
    else panic("a frame encloses a piece")
}

pub fn Panel.paint(edit self, index: Size, color: Color) {
  require index < @pieces.size

  claim @pieces.size == old @pieces.size
  claim @pieces[index].label == Label { number: (old @pieces)[index].label.number, color }
  claim every i in 0..@pieces.size { i == index or @pieces[i].label == (old @pieces)[i].label }

  @pieces[index].label.color = color
  @design.pins[index].label.color = color
}

// Gives each piece the label at its index.
pub fn Panel.relabel(edit self, given: [Label]) {
  require given.size == @pieces.size
  require every i in 0..given.size {
    every j in 0..i { given[i].number != given[j].number }
  }

  claim @pieces.size == given.size and every i in 0..given.size { @pieces[i].label == given[i] }
  claim identical(@design, Design { ..old @design, pins: @design.pins })

  for index, label in given {
    @pieces[index].label = label
    @design.pins[index].label = label
  }
}

pub fn Panel.set_border_and_gap(edit self, border: Border, gap: Gap) {
  claim identical(self, Panel { ..old self, design: Design { ..old @design, border, gap } })

  @design.border = border
  @design.gap = gap
}
