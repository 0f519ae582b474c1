// A design, with all that follows from it.
import ./design { Design }
import ./line { Line }

pub type Panel { pub readonly design: Design }

// Fails with a BadLine if one of the design's lines can't be drawn.
pub fn Panel.new(design: Design) -> Panel {
  for line in design.lines {
    if design.frame.refusal(line) is some(reason) { fail reason }
  }

  Panel { design }
}

pub fn Panel.with_lines(self, lines: [Line]) -> Panel {
  Panel.new(Design { ..@design, lines: copy lines })
}
