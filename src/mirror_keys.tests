// The mirror, as it's used from the keys.
import ./geometry { point }
import ./line { Line }
import ./pieces { label, label_at }
import ./sessions { app_after, app_in, bite, cross, lines_after, new_app, press, screen_after }
import ./sketches { drawn }
import ./snap { Snap }

fn is_dots(character: Char) -> Bool { character is '\u{2801}'..='\u{28FF}' }

// Each cell's dots, as bits.
fn dots_after(keys: Str) -> List<u8> {
  screen_after(keys)
    .lines()
    .flat_map(row => row.pad_end(80).char_list())
    .map(character => if is_dots(character) { u8(Int(character) - 0x2800) } else { 0 })
}

test "w turns the mirror on and off, whatever else is going on" {
  keys = each("", "L J", "{bite}JJJJf", "s", "v")
  screen = screen_after("{keys}w")
  expect screen.contains("Mirror on") and screen.contains("┊")
  expect not screen_after(keys).contains("Mirror") and not screen_after(keys).contains("┊")
  expect screen_after("{keys}ww") == screen_after(keys)
}

test "w is in the list of keys" {
  expect screen_after("?").contains("turn the mirror on or off")
}

test "turning the mirror on or off changes neither the window nor what can be undone and redone" {
  (before, after) = (app_after("{cross}7u"), app_after("{cross}7u{each("w", "ww")}"))
  expect after.panel.design == before.panel.design
  expect after.past == before.past and after.undone == before.undone
}

test "the guide stands halfway across the present frame, and hides no lead" {
  keys = each("", "s400\r", "s400\ru", "s305\t150\r", "JJ LLLLLL ")
  screen = screen_after("w{keys}")
  rows = screen.lines().map(row => row.char_list()).filter(row => row.has('┊'))
  expect rows.size >= 8
  for row in rows {
    left = row.find_where(is_dots) else panic("the guide is in the frame")
    right = row.find_last_where(is_dots) else panic("the guide is in the frame")
    expect row.find('┊') is some(column) and (2 * column - left - right).abs() <= 1
  }

  expect screen.char_list().filter(is_dots) == screen_after(keys).char_list().filter(is_dots)
}

test "the guide keeps its place in the window when that's zoomed" {
  expect not screen_after("w+++").contains("┊") and screen_after("w+++LLL").contains("┊")
}

test "a line and its twin are one step of undo, and are then erased one at a time" {
  corners = "w7JJ KKLL "
  app = app_after("{corners}{each("", "ur")}")
  expect app.panel.design.lines == [drawn(0, 100, 100, 0), drawn(300, 100, 200, 0)]
  expect label_at(app.panel.value, 150, 200) == label(1, :blue)
  expect label_at(app.panel.value, 10, 10) == label(2, :blue)
  expect label_at(app.panel.value, 290, 10) == label(3, :blue)
  expect screen_after(corners).contains("3 pieces, 1,683 mm")

  expect screen_after("{corners}u").contains("1 piece, 1,400 mm")
  expect label_at(app_after("{corners}u").panel.value, 10, 10) == label(1, :blue)
  expect lines_after("{corners}urx") == [drawn(300, 100, 200, 0)]
  expect screen_after("{corners}urx").contains("1,542 mm")
}

test "an arc along the mirror and its twin enclose a piece" {
  var app = new_app()
  expect press(edit app, "wLLLJJ JJJJ]]]] ").text().contains("2 pieces, 1,842 mm")
  expect app.panel.loose_ends.is_empty()

  leaf = app.panel.pieces[1].region.bounds
  expect leaf.low.x.is_near(110.0, 1e-6) and leaf.high.x.is_near(190.0, 1e-6)
}

test "a line down the middle, or an arch right across, is added only once" {
  (keys, length) = each(("wLLL JJJJJJJJ ", "1,800"), ("wJJJJ LLLLLL[[[[ ", "1,732"))
  expect screen_after(keys).contains("2 pieces, {length} mm")
  expect screen_after("{keys}x").contains("1 piece, 1,400 mm")
}

test "a twin that was drawn by hand isn't added again" {
  keys = "JJ KKLL wLLLLJJ KKHH "
  expect screen_after(keys).contains("3 pieces, 1,683 mm")
  expect screen_after("{keys}xHHx").contains("1 piece, 1,400 mm")
}

test "a diagonal crosses its twin" {
  expect screen_after("w LLLLLLJJJJJJJJ ").contains("4 pieces, 2,400 mm")
}

test "a line has a twin if the mirror is on when it's finished" {
  expect screen_after("JJ LLw ").contains("1,600 mm")
  expect app_after("JJ LLw ").panel.loose_ends == [point(100.0, 100.0), point(200.0, 100.0)]
  expect lines_after("wJJ LLw ") == [drawn(0, 100, 100, 100)]
}

test "twins follow the present frame, even if its width is odd" {
  var odd = new_app(305, 400)
  expect press(edit odd, "wJJ KKLL ").text().contains("1,693 mm")
  expect odd.panel.design.lines[1] == drawn(305, 100, 205, 0)

  expect screen_after("ws400\rJJ KKLL ").contains("1,883 mm")
  expect lines_after("ws400\rJJ KKLL ")[1] == drawn(400, 100, 300, 0)
  expect lines_after("ws400\ruJJ KKLL ")[1] == drawn(300, 100, 200, 0)
}

test "a line that's refused adds no twin, and can be corrected" {
  expect screen_after("wL L[ ").contains("can't leave the frame")
  expect lines_after("wL L[ ").is_empty() and app_after("wL L[ ").past.is_empty()
  expect lines_after("wL L[ ]] ") == [drawn(50, 0, 100, 0, 10), drawn(250, 0, 200, 0, -10)]
}

test "before Space is pressed, a twin looks just as it would if it were being drawn" {
  (left, right) = ("JJ LLLJ]]]", "JJLLLLLL HHHJ[[[")
  (both, line, twin) = (dots_after("w{left}"), dots_after(left), dots_after(right))
  expect both != line and both == List.filled_by(line.size, i => line[i] | twin[i])
  expect lines_after("w{left} ") == lines_after("{left} ") + lines_after("{right} ")
}

test "moving, erasing and coloring take no notice of the mirror" {
  (corners, keys) = ("wJJ KKLL ", each("mJ", "mJ ", "LLmJ ", "LLx", "Hj3"))
  expect app_after("{corners}{keys}").panel.design == app_after("{corners}w{keys}").panel.design
  expect dots_after("{corners}{keys}") == dots_after("{corners}w{keys}")
}

test "in a frame of odd width, a line down the middle is one line on the mirror" {
  var app = app_in(305, 400, "{each("wLLL", "wLLLggllgg")} JJJJJJJJ ")
  expect app.panel.design.lines == [Line { from: point(152.5, 0.0), to: point(152.5, 400.0) }]
  for keys in ["H", "LL"] {
    screen = press(edit app, keys).text()
    expect screen.contains("2 pieces, 1,810 mm") and screen.contains("Glass 150.9 × 398.4 mm")
  }
}

test "with the mirror off, an end doesn't snap to where it would be" {
  expect app_in(305, 400, "LLL JJJJJJJJ ").panel.design.lines == [drawn(150, 0, 150, 400)]
}

test "in a frame of odd width, the halves of a gable meet" {
  var app = app_in(305, 400, "wJJ LLLK ")
  expect app.panel.design.lines.map(line => line.to) == [point(152.5, 50.0), point(152.5, 50.0)]
  expect press(edit app, "").text().contains("2 pieces, 1,731 mm")
  expect app.panel.loose_ends.is_empty()
}

test "the mirror isn't lead, so an end that meets nothing there is loose" {
  app = app_in(305, 400, "wLLL JJ ")
  expect app.panel.loose_ends == [point(152.5, 100.0)] and app.panel.pieces.size == 1
}

test "an end that's moved snaps to the mirror, and slides along a line that's on it" {
  expect app_in(305, 400, "JJ LL wmL ").panel.design.lines[0].to == point(152.5, 100.0)
  expect app_in(305, 400, "wLLL JJJJJJJJ KKk").aim()
    == Snap { at: point(152.5, 290.0), onto: :lead }
}

test "an offer's twin is shown with it, mends the other side and is undone with it" {
  arcs = "wLLL JJJJJJJJ HHHKK KKKK]]]]]]] "
  expect screen_after(arcs).contains("4 pieces, 2,320 mm")
  expect screen_after(arcs).contains("2 hard to cut")
  expect dots_after("{arcs}nf") != dots_after("{arcs}nfw")

  mended = screen_after("{arcs}{each("nf ", "wnfw ")}")
  expect mended.contains("6 pieces") and not mended.contains("hard to cut")
  expect app_after("{arcs}nf u").panel.design == app_after(arcs).panel.design
  expect screen_after("{arcs}nfw ").contains("5 pieces")
}

test "a line that would cross its twin is offered only while the mirror is off" {
  leaf = "wLLL HJJJJJ[[ LKKKKw"
  (plain, mirrored) = (app_after("{leaf}f").mode, app_after("{leaf}wf").mode)
  expect plain is :offering(slanted, _) and slanted.lines[0].from.y != slanted.lines[0].to.y
  expect mirrored is :offering(level, _) and app_after("{leaf}wf").pending_lines() == level.lines

  // The cursor leaves the piece before the mirror is turned.
  expect app_after("{leaf}fHHw").mode == mirrored and app_after("{leaf}wfHHw").mode == plain
}

test "where the sides differ, a line is offered even if its twin ends in open glass" {
  corner = "JJJJJJ L  KKKKKK LJ"
  expect app_after("{corner}f ").panel.loose_ends.is_empty()
  expect screen_after("{corner}wf ").contains("? 1 loose end")
}

test "if no line helps with the mirror on, the notice suggests turning it off" {
  expect screen_after("gl JJh wnf").contains("Try it with the mirror off")
}
