import ./design { Design, Frame }
import ./sketches { Sketch, box, drawn, lines_of, panel_of }
import ./windows { window_of }

// Takes the offer for the piece at that point, and then one for any piece in each further round.
fn mended(lines: [Line], x: F64, y: F64, rounds: Int = 1) -> Panel {
  var window = panel_of(lines)
  offer =
    suggest(window, window.pieces[window.piece_at(point(x, y))]) else panic("there's an offer")
  window = window.with_lines(window.design.lines + offer.lines)
  for _ in 1..rounds {
    next = window.pieces.filter_map(piece => suggest(window, piece)).first() else break
    window = window.with_lines(window.design.lines + next.lines)
  }

  window
}

fn is_easy(window: Panel) -> Bool { not window.pieces.any(piece => piece.is_hard()) }

// What each kind of flaw is offered.

test "a deep curve is divided by a short line from its middle" {
  window = mended([drawn(20, 0, 80, 0, bend: 100)], 50.0, 80.0)
  expect is_easy(window) and window.pieces.size == 3
  expect distance(window.design.lines[1].from, point(50.0, 30.0)) < 2.0
}

test "an inward corner and a thin neck each take one line" {
  expect is_easy(mended([drawn(60, 0, 60, 40), drawn(60, 40, 100, 40)], 20.0, 80.0))

  waist = mended(
    [drawn(20, 0, 80, 0, bend: 40), drawn(20, 100, 80, 100, bend: -40), drawn(0, 19, 100, 19)],
    5.0,
    5.0,
  )
  expect is_easy(waist) and waist.design.lines[3].length() < 8.0
}

test "a piece with an island takes two lines, and more offers finish the job" {
  disk = [drawn(30, 50, 70, 50, bend: 100), drawn(70, 50, 30, 50, bend: 100)]
  expect mended(disk, 5.0, 5.0).design.lines.size == 4
  expect is_easy(mended(disk, 5.0, 5.0, rounds: 3))
  expect is_easy(mended(box(30, 30, 70, 70), 5.0, 5.0, rounds: 3))
}

test "a sliver's tip is cut off, and then no line can help the tip" {
  window = mended([drawn(0, 0, 100, 25)], 90.0, 5.0)
  [tip] = window.pieces.filter(piece => piece.is_hard()) else panic("one piece is still hard")
  expect tip.region.area < 150.0 and suggest(window, tip) is none
}

test "a long sliver is cut off too, but isn't then cut in half" {
  window = mended([drawn(0, 0, 100, 10)], 90.0, 5.0)
  [tip] = window.pieces.filter(piece => piece.is_hard()) else panic("one piece is still hard")
  expect window.pieces.size == 3 and suggest(window, tip) is none
}

test "an easy piece gets no offer" {
  window = panel_of([])
  expect suggest(window, window.pieces[0]) is none
}

// An offer keeps its promises.

fn expect_sound_offer(before: Panel, chosen: Piece) {
  offer = suggest(before, chosen) else return
  after = before.with_lines(before.design.lines + offer.lines)

  parts = after.pieces.filter(piece => chosen.region.contains(piece.middle))
  expect parts.size == offer.easy_parts + offer.hard_parts and parts.size >= 2
  expect parts.count(piece => piece.is_hard()) == offer.hard_parts
  expect parts.sum(piece => piece.cut.weight()) < chosen.cut.weight()
  expect parts.any(piece => not piece.cut.glass.is_empty())
  for other in before.pieces.filter(piece => piece.label != chosen.label) {
    expect after.pieces.any(
      piece => piece.label == other.label and piece.region.area.is_near(other.region.area, 2.0)
    )
  }
}

type FewStrokes = Sketch where it.size <= 4

test "an offer divides its own piece, and leaves the others alone" (
  sketch: FewStrokes,
  choice: u8,
) {
  before = panel_of(lines_of(sketch))
  expect_sound_offer(before, before.pieces[choice % before.pieces.size])
}

test "in a real window, an offer divides just its own piece too" (seed: u32) {
  set_time_limit(120s)
  before = window_of(seed, most_lines: 6)
  expect_sound_offer(before, before.pieces.first_where(piece => piece.is_hard()) else return)
}

test "a line that would graze a loose one isn't offered with the wrong count of parts" {
  before = panel_of([drawn(75, 0, 25, 75, -25), drawn(75, 0, 50, 75, 25)])
  offer = suggest(before, before.pieces[0]) else panic("there's an offer")
  after = before.with_lines(before.design.lines + offer.lines)
  expect after.pieces.size - before.pieces.size == offer.easy_parts + offer.hard_parts - 1
}

test "an offer that promises easy parts doesn't leave a hard one" {
  lines: List<Line> = [drawn(5, 35, 70, 10, 30), drawn(20, 10, 70, 30)]
  before = Panel.new(Design { frame: Frame { width: 70, height: 40 }, lead_width: 4.0, lines })
  chosen = before.pieces[before.piece_at(point(30.0, 20.0))]
  offer = suggest(before, chosen) else panic("there's an offer")
  after = before.with_lines(lines + offer.lines)
  expect offer.hard_parts
    == after.pieces.count(piece => piece.is_hard() and chosen.region.contains(piece.middle))
}

test "with the mirror on, a piece with an island is divided into the parts that were promised" {
  before = panel_of(each(box(30, 30, 70, 70), box(15, 30, 40, 70)))
  ring = before.pieces[0]
  offer = suggest(before, ring, is_mirrored: true) else panic("there's an offer")
  twins = mirror.twins(before.design, offer.lines)
  after = before.with_lines(before.design.lines + offer.lines + twins)
  parts = after.pieces.filter(piece => ring.region.contains(piece.middle))
  expect parts.size == offer.easy_parts + offer.hard_parts
  expect parts.sum(piece => piece.cut.weight()) < ring.cut.weight()
}

test "an offer leaves some glass in a narrow strip, whatever the lead" {
  set_time_limit(120s)
  (lead, glass) = (each(1, 2, 4, 5, 10), each(1, 3, 5))
  (left, is_mirrored) = each((0, false), (0, true), (45, true))
  lines: List<Line> = [
    drawn(left, 0, left, 300),
    drawn(left + lead + glass, 0, left + lead + glass, 300),
  ]
  frame = Frame { width: 100, height: 300 }
  before = Panel.new(Design { frame, lead_width: F64(lead), lines })
  strip = before.pieces[before.piece_at(point(F64(left) + 0.5, 150.0))]
  after = if suggest(before, strip, is_mirrored) is some(offer) {
    before.with_each(offer.lines + mirror.twins_if(is_mirrored, before.design, offer.lines))
  } else {
    before
  }

  expect after.pieces.any(
    piece => strip.region.contains(piece.middle) and not piece.cut.glass.is_empty()
  )
}

test "an offer may leave a scrap beside a part that holds glass" {
  frame = Frame { width: 100, height: 400 }
  before = Panel.new(Design { frame, lead_width: 5.0, lines: [drawn(0, 0, 10, 400)] })
  offer = suggest(before, before.pieces[1]) else panic("there's an offer")
  parts = before.with_each(offer.lines).pieces[1..].map(piece => piece.cut.glass.size)
  expect parts.sorted() == [0, 1]
}

// The search finds a line where there is one.

// Whether a line between two points of the piece's edge leaves all of it easy.
fn is_curable(window: Panel, chosen: Piece) -> Bool {
  corners = chosen.region.rings[0]
  ends = corners.chunks(corners.size.ceil_div(16)).map(run => run[0])
  for index, from in ends {
    for to in ends[..index] {
      after = window.with_lines(window.design.lines + [Line { from, to }]) catch _ { continue }
      parts = after.pieces.filter(piece => chosen.region.contains(piece.middle))
      if parts.size >= 2 and not parts.any(piece => piece.is_hard()) { return true }
    }
  }

  false
}

fn expect_offer_if_curable(window: Panel, chosen: Piece) {
  expect suggest(window, chosen) is not none or not is_curable(window, chosen)
}

type DeepBend = Int where 50 <= it <= 100
type Clearance = Int where 1 <= it <= 8
type Reach = Int where 30 <= it <= 95

test "a curve that a line can cure gets an offer, wherever a loose line lies" (
  bend: DeepBend,
  clearance: Clearance,
  reach: Reach,
) {
  set_time_limit(120s)
  level = bend * 2 / 5 + clearance
  window = panel_of([drawn(10, 0, 90, 0, bend), drawn(0, level, reach, level)])
  expect_offer_if_curable(window, window.pieces[0])
}

test "in a real window, a piece that a line can cure gets an offer" (seed: u32) {
  set_time_limit(120s)
  window = window_of(seed, most_lines: 4)
  for piece in window.pieces.filter(each => each.is_hard()).first_items(2) {
    expect_offer_if_curable(window, piece)
  }
}

test "a deep curve gets an offer though a loose line runs past its middle" {
  window = mended([drawn(10, 0, 90, 0, bend: 50), drawn(0, 22, 70, 22)], 50.0, 80.0)
  expect is_easy(window)
}

// The last check.

test "the last check refuses a line that divides nothing, is no help or ends in open glass" {
  window = panel_of([drawn(20, 0, 80, 0, bend: 100)])
  piece = window.pieces[0]
  good = Offer { lines: [drawn(50, 30, 50, 100)], easy_parts: 2, hard_parts: 0 }
  expect helps(window, piece, good)
  expect not helps(window, window.pieces[1], good)
  expect not helps(window, piece, Offer { ..good, easy_parts: 3 })
  expect not helps(window, piece, Offer { ..good, easy_parts: 1, hard_parts: 1 })
  expect not helps(window, piece, Offer { ..good, lines: [drawn(50, 30, 50, 90)] })
  expect not helps(window, piece, Offer { ..good, lines: [drawn(0, 80, 100, 80)] })
  expect not helps(window, piece, Offer { ..good, lines: [drawn(50, 20, 50, 100)] })
  expect not helps(window, piece, Offer { ..good, lines: [drawn(50, 30, 50, 101)] })
}

test "the last check refuses a line whose twin would spoil the same piece" {
  window = panel_of([drawn(20, 0, 80, 0, bend: 50)])
  piece = window.pieces[0]
  slanted = Offer { lines: [drawn(50, 15, 48, 100)], easy_parts: 2, hard_parts: 0 }
  expect helps(window, piece, slanted)
  expect not helps(window, piece, Offer { ..slanted, hard_parts: each(0, 1) }, is_mirrored: true)

  splayed = Offer { ..slanted, lines: [drawn(50, 15, 0, 100)] }
  expect not helps(window, piece, splayed, is_mirrored: true)
  expect helps(window, piece, Offer { ..splayed, easy_parts: 3 }, is_mirrored: true)
}

test "the last check refuses a line that leaves only scraps" {
  frame = Frame { width: 100, height: 400 }
  window = Panel.new(Design { frame, lead_width: 5.0, lines: [drawn(10, 0, 10, 400)] })
  halves = Offer { lines: [drawn(5, 0, 5, 400)], easy_parts: 0, hard_parts: 2 }
  expect not helps(window, window.pieces[1], halves)
}
