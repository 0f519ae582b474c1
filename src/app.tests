import random { Rng }
import ./geometry { Segment }
import ./labels { Label }
import ./windows { any_bend, any_end, colored, window_of }

type Edit = draw | move | erase | paint | resize | undo | redo

// Makes the edit as the keys would, somewhere in the window. It may be refused.
fn App.try_edit(edit self, kind: Edit, edit rng: Rng) {
  @cursor = any_end(@panel.design, edit rng)
  match kind {
    :draw => @start_line()
    :move => @pick_up_line()
    :erase => @erase_line()
    :paint => @paint(Color.all[rng.below(Color.all.size)])
    :resize => {
      entries =
        [(150, 900), (150, 1200), (0, 50), (0, 20)].map(((low, high)) => rng.between(low, high))
      @mode =
        :sizing(Form { entries: ["{entries[0]}", "{entries[1]}", "{entries[2]}", "{entries[3]}"] })
      @apply_form()
      @cancel()
    }
    :undo => @undo()
    :redo => @redo()
  }

  if @mode is :drawing(_) {
    @cursor = any_end(@panel.design, edit rng)
    @bend_by(any_bend(edit rng))
    @finish_line()
    @cancel()
  }
}

// This doesn't use the pins, which are how the program tells.
fn has_same_outline(one: Piece, other: Piece) -> Bool {
  one.region.area.is_near(other.region.area, 0.001 * one.region.area)
    and one.region.sides.all(side => other.region.clearance(side.from) < 0.05)
}

test "a piece that has the same outline after an edit has the same number and color" (seed: u32) {
  set_time_limit(120s)
  var rng = random.stream(seed, 1)
  window = colored(window_of(seed, most_lines: 12))
  var app = App { ..App.new(window), is_mirrored: each(false, true) }
  for _ in 0..8 {
    before = app.panel
    app.try_edit([Edit.draw, :move, :move, :erase][rng.below(4)], edit rng)
    for piece in before.pieces {
      for same in app.panel.pieces.filter(each => has_same_outline(piece, each)) {
        expect same.label == piece.label
      }
    }
  }
}

test "going from trouble to trouble comes to every loose end and hard piece" (seed: u32) {
  set_time_limit(120s)
  var rng = random.stream(seed, 1), app = App.new(window_of(seed, most_lines: 8))

  // She may well start a line from where she was taken, so that two troubles are in one place.
  for _ in 0..rng.below(4) { app.go_to_next_trouble() }
  app.start_line()
  app.move_cursor(rng.between(-2, 2), rng.between(-2, 2))
  app.finish_line()

  hard = app.panel.pieces.filter(piece => piece.is_hard()).map(piece => piece.label)
  var stops = List<Point>(), chosen = List<Label>()
  for _ in 0..app.panel.loose_ends.size + hard.size {
    app.go_to_next_trouble()
    stops.push(app.cursor)
    chosen.push(app.piece().label)
  }

  expect app.panel.loose_ends.all(end => stops.has(end))
  expect hard.all(label => chosen.has(label))
}

test "undo and redo bring back the very pieces that were there" (seed: u32) {
  set_time_limit(120s)
  var rng = random.stream(seed, 1), app = App.new(window_of(seed, most_lines: 8))
  app.is_mirrored = each(false, true)
  var history: List<Frozen<Panel>> = [app.panel], at = 0
  for _ in 0..12 {
    kind = Edit.all[rng.below(Edit.all.size)]
    change_count = app.past.size
    app.try_edit(kind, edit rng)
    match kind {
      :undo => at = max(at - 1, 0)
      :redo => at = min(at + 1, history.size - 1)
      else => if app.past.size > change_count {
        at += 1
        history.truncate(at)
        history.push(app.panel)
      }
    }

    expect app.panel.design == history[at].design and app.panel.pieces == history[at].pieces
  }
}

// This doesn't use the program's mirror. It allows 0.1 mm, for a twin that was there already.
fn are_opposite(one: Line, other: Line, width: Int) -> Bool {
  [(other.from, other.to), (other.to, other.from)].any(((from, to)) => {
    [(one.from, from), (one.apex(), other.apex()), (one.to, to)].all(((left, right)) => {
      point(left.x + right.x - F64(width), left.y - right.y).length() <= 0.1 + 1e-6
    })
  })
}

fn has_equal_sides(design: Design) -> Bool {
  design.lines.all(one => design.lines.any(other => are_opposite(one, other, design.frame.width)))
}

// An empty window of any size, with the mirror on.
fn mirrored_app(seed: u32) -> App {
  App { ..App.new(window_of(seed, most_lines: 2).with_lines([])), is_mirrored: true }
}

// Many lines end on the mirror, or opposite their other end, or just miss.
fn App.draw_by_mirror(edit self, edit rng: Rng) {
  frame = @panel.design.frame
  @grid = Grid.all[rng.below(Grid.all.size)]
  for is_last in [false, true] {
    anywhere = any_end(@panel.design, edit rng)
    miss = F64(rng.below(3)) * 0.06
    @cursor = frame.nearest(match rng.below(4) {
      0 => point(F64(frame.width) / 2.0 + miss, anywhere.y)
      1 => point(F64(frame.width) - @cursor.x + miss, @cursor.y)
      else => anywhere
    })

    if not is_last { @start_line() }
  }

  @bend_by(any_bend(edit rng))
  @finish_line()
  @cancel()
}

test "with the mirror on, the two sides stay the same, and one undo takes back what was drawn" (
  seed: u32,
) {
  set_time_limit(120s)
  var rng = random.stream(seed, 1), app = mirrored_app(seed)
  for _ in 0..8 {
    before = app.panel
    app.draw_by_mirror(edit rng)
    expect has_equal_sides(app.panel.design)
    if app.panel.design == before.design { continue }

    var undone = copy app
    undone.undo()
    expect undone.panel.design == before.design and undone.panel.pieces == before.pieces
  }
}

// Many sizes are in simple ratios to the old ones, which makes ties in rounding.
fn App.resize_anyhow(edit self, edit rng: Rng) {
  frame = @panel.design.frame
  sides = [frame.width, frame.height].map(side => {
    if rng.chance(0.5) { side * rng.between(2, 8) / 4 } else { rng.between(150, 1200) }
  })

  @mode = :sizing(Form { entries: ["{sides[0]}", "{sides[1]}", "0", "0"] })
  @apply_form()
  @cancel()
}

fn expect_mirror_kept(before: Design, after: Design) {
  (was, now) = (before.frame.width, after.frame.width)
  for i, line in before.lines {
    for j, other in before.lines {
      if are_opposite(line, other, was) { expect are_opposite(after.lines[i], after.lines[j], now) }
    }

    for (end, moved) in [(line.from, after.lines[i].from), (line.to, after.lines[i].to)] {
      if end.x.is_near(F64(was) / 2.0, 0.04) { expect moved.x.is_near(F64(now) / 2.0, 1e-6) }
    }
  }
}

test "a resize keeps mirror images, and joints on the mirror, even among other lines" (seed: u32) {
  set_time_limit(120s)
  var rng = random.stream(seed, 1), app = mirrored_app(seed)
  is_lopsided = each(false, true)
  for _ in 0..4 {
    app.is_mirrored = not is_lopsided or rng.chance(0.6)
    app.draw_by_mirror(edit rng)
  }

  for _ in 0..2 {
    before = app.panel
    app.is_mirrored = rng.chance(0.5)
    app.resize_anyhow(edit rng)
    if app.panel.design == before.design { continue }

    expect_mirror_kept(before.design, app.panel.design)
    expect is_lopsided or has_equal_sides(app.panel.design)
  }
}

test "at most one resize in ten is refused, of mirrored windows that have no slivers" {
  set_time_limit(120s)
  var refused = 0
  for seed in 0..20 {
    var rng = random.stream(u32(seed), 1), app = mirrored_app(u32(seed))
    for _ in 0..6 {
      before = app.panel
      app.draw_by_mirror(edit rng)
      kinds = app.panel.pieces.flat_map(piece => piece.cut.kinds())
      if kinds.has(:sliver) or kinds.has(:no_glass) { app.panel = before }
    }

    frame = app.panel.design.frame
    _ = resize.to_frame(app.panel.value, design.Frame {
      ..frame,
      width: frame.width * 5 / 4,
    }) catch _ {
      refused += 1
      continue
    }
  }

  expect refused <= 2
}

test "a line and its twin give the numbers and colors that drawing them in turn would" (seed: u32) {
  set_time_limit(120s)
  var rng = random.stream(seed, 1), by_hand = colored(window_of(seed, most_lines: 6))
  var app = App { ..App.new(by_hand), is_mirrored: true }
  for _ in 0..4 {
    app.draw_by_mirror(edit rng)
    for line in app.panel.design.lines[by_hand.design.lines.size..] {
      by_hand = by_hand.with_lines(copy by_hand.design.lines + [line])
    }

    expect app.panel.pieces == by_hand.pieces
  }
}

test "an offer and its twin keep the sides the same, and ease the piece as promised" (seed: u32) {
  set_time_limit(120s)
  var rng = random.stream(seed, 1), app = mirrored_app(seed)
  while not app.panel.pieces.any(piece => piece.is_hard()) { app.draw_by_mirror(edit rng) }

  chosen = copy app.panel.pieces.filter(piece => piece.is_hard())[0]
  app.cursor = chosen.middle
  app.ask_for_offer()
  :offering(promised, _) = copy app.mode else return
  app.accept_offer()
  expect has_equal_sides(app.panel.design)

  parts = app.panel.pieces.filter(piece => chosen.region.contains(piece.middle))
  expect parts.size == promised.easy_parts + promised.hard_parts and parts.size >= 2
  expect parts.count(piece => piece.is_hard()) == promised.hard_parts
  expect parts.sum(piece => piece.cut.weight()) < chosen.cut.weight()
}

// Where the segments pass from one side of the mirror to the other. This doesn't use the program's.
fn crossings_of(segments: [Segment], middle: F64) -> List<Point> {
  segments
    .filter(each => (each.from.x < middle) != (each.to.x < middle))
    .map(each => each.from.mix(each.to, (middle - each.from.x) / (each.to.x - each.from.x)))
}

test "an end goes to a joint, lead on the mirror, other lead or the mirror, in that order" (
  seed: u32,
) {
  set_time_limit(120s)
  var rng = random.stream(seed, 1), app = App.new(window_of(seed, most_lines: 8))
  var others = copy app.panel.design
  if rng.chance(0.5) {
    moved = others.lines.remove(0)
    app.mode = :drawing(Draft { from: moved.from, replaces: 0 })
  }

  frame = others.frame
  middle = F64(frame.width) / 2.0
  crossings = crossings_of(others.segments(), middle)
  for _ in 0..40 {
    app.grid = Grid.all[rng.below(Grid.all.size)]
    reach = 0.75 * app.grid.spacing
    anywhere = point(middle, rng.float() * F64(frame.height))
    near = if rng.chance(0.5) { crossings[rng.below(crossings.size)] } else { anywhere }
    app.cursor =
      frame.nearest(near + point(rng.float() - 0.5, rng.float() - 0.5).scale(3.0 * reach))

    (plain, aim) = (app.aim(), App { ..app, is_mirrored: true }.aim())
    crossing = crossings.min_by(spot => distance(spot, app.cursor)) else panic("the frame has two")
    if plain.onto is :joint {
      expect aim == plain
    } else if distance(crossing, app.cursor) <= reach {
      expect aim.onto is :lead and aim.at.x == middle and distance(aim.at, crossing) < 1e-6
    } else if plain.onto is :glass and (app.cursor.x - middle).abs() <= reach {
      expect aim == Snap { at: point(middle, app.cursor.y), onto: :glass }
    } else {
      expect aim == plain
    }
  }
}

test "where a line crosses its twin, an end goes on the mirror" (seed: u32) {
  set_time_limit(120s)
  var rng = random.stream(seed, 1), app = mirrored_app(seed)
  far = app.panel.design.frame.far_corner()
  rise = [0.01, 0.05, 0.3][rng.below(3)] * (0.5 + rng.float())
  line = Line {
    from: far.times(point(0.0, 0.3)),
    to: far.times(point(1.0, 0.3 + rise)),
    bend: rng.between(0, 20),
  }

  app.add_lines([line])
  for crossing in crossings_of(line.segments(), far.x / 2.0) {
    app.cursor = crossing + point(rng.float() - 0.5, rng.float() - 0.5)
    if distance(app.cursor, line.apex()) > 10.0 { expect app.aim().at.x == far.x / 2.0 }
  }
}
