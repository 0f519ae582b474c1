// What tests read off a window's pieces.
import ./color { Color }
import ./geometry { Segment, point }
import ./labels { Label, Number }
import ./panel { Panel, Piece }

pub fn label(number: Number, color: Color) -> Label { Label { number, color } }

pub fn label_at(window: Panel, x: F64, y: F64) -> Label {
  window.pieces[window.piece_at(point(x, y))].label
}

// How much edge the two have in common, by their outlines.
pub fn shared_length(one: Piece, other: Piece) -> F64 {
  one.region.sides
    .filter(side => other.region.sides.has(Segment { from: side.to, to: side.from }))
    .sum(side => side.length())
}
