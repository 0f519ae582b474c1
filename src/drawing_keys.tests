// Drawing, erasing and moving lines from the keys, and undoing that.
import ./app { App }
import ./design { Design }
import ./geometry { point }
import ./line { Line }
import ./pieces { label, label_at }
import ./sessions { app_after, cross, lines_after, new_app, press, screen_after }
import ./sketches { drawn }
import ./windows { tulip }

test "Space starts and finishes a line, brackets bend it, and Esc drops it" {
  (from, to) = (point(50.0, 50.0), point(150.0, 50.0))
  expect lines_after("LJ LL ") == [Line { from, to }]
  expect lines_after("LJ L]]L\{\r") == [Line { from, to, bend: 19 }]
  expect lines_after("LJ LL[[[[[[[[[[[[ ") == [Line { from, to, bend: -100 }]
  expect lines_after("LJ LL\x1b ").is_empty()
  expect screen_after("LJ LL").contains("Line 100 mm, bend 0")
}

test "a line that's refused can be corrected" {
  expect screen_after("L  ").contains("two different ends")
  expect screen_after("L LL[ ").contains("can't leave the frame")
  expect not screen_after("L LL[ ]").contains("can't leave the frame")
  expect lines_after("L LL[ ]] ").size == 1
}

test "a line's ends snap to other lead, and one in open glass is flagged" {
  // The first line ends at 53, 50, which the second reaches from a stop at 50, 50.
  loose = "J Lgglll gg"
  expect screen_after("{loose}h").contains("At 53, 50 on a joint")
  expect screen_after("{loose}J").contains("? 1 loose end")
  expect app_after("{loose}h K ").panel.loose_ends.is_empty()
}

test "x erases the line at the cursor" {
  expect lines_after("{cross}Kx") == lines_after(cross)[..1]
  expect lines_after("{cross}KKKKKKHx") == lines_after(cross)[1..]
  expect screen_after("{cross}Hx").contains("There's no line here")
}

test "Enter draws a line as Space does, and Delete erases it as x does" {
  level = "JJ\rLLLLLL\r"
  expect screen_after(level).contains("2 pieces, 1,700 mm lead")
  expect screen_after("{level}H\x1b[3~").contains("1 piece, 1,400 mm lead")
}

test "where two lines cross, x erases the later one" {
  keys = "{cross}KKKKKKx"
  expect lines_after(keys) == [drawn(0, 100, 300, 100)]
  expect screen_after(keys).contains("2 pieces, 1,700 mm lead")
}

test "m picks a line up by its nearer end, and keeps its shape" {
  arc = Line { from: point(50.0, 50.0), to: point(150.0, 50.0), bend: 20 }
  expect lines_after("LJ LL]] mh ") == [Line { ..arc, to: point(140.0, 50.0) }]
  expect lines_after("LJ LL]] HHm ") == [arc.reversed()]
  expect lines_after("LJ LL]] mJ\x1b") == [arc]
  expect screen_after("LJ LL]] m").contains("in open glass")
}

test "moving a line flags an end that was snapped to it, until it's moved back" {
  tee = "JJ LLLLLL HHH JJJJJJ KKKKKKLLL"
  expect app_after(tee).panel.loose_ends.is_empty()
  expect app_after("{tee}mK ").panel.loose_ends == [point(150.0, 100.0)]
  expect app_after("{tee}mK mJ ").panel.loose_ends.is_empty()
}

// Piece 1, the sky, is above a line at 250 mm, and piece 2, the sea, is below it.
const horizon = "JJJJJ LLLLLL HK6JJ7"

test "the sky and the sea keep their labels when the horizon is bent, and through undo and redo" {
  app = app_after("{horizon}Km[[[[[[[[[[ {each("", "u", "ur")}")
  expect label_at(app.panel.value, 150, 50) == label(1, :sky)
  expect label_at(app.panel.value, 150, 350) == label(2, :blue)
}

test "a corner keeps its label when it grows over most of the window" {
  app = app_after("JJ KKLL Hj3JJJ5KKKkLmLLLLJJJJJJJJ ")
  expect label_at(app.panel.value, 200, 50) == label(2, :yellow)
  expect label_at(app.panel.value, 50, 350) == label(1, :green)
}

test "the tulip keeps its labels when a leaf is made thinner" {
  before = tulip()
  var app = App.new(before)
  _ = press(edit app, "LLLLJJJJjjjm]]] ")
  expect app.panel.pieces.size == 13
  expect label_at(app.panel.value, 209, 248) == label(7, :green)
  expect label_at(app.panel.value, 205, 240) == label(11, :sky)
  for piece in before.pieces.filter(each => each.label.number != 7) {
    expect app.panel.pieces[app.panel.piece_at(piece.middle)].label == piece.label
  }
}

test "pulling the horizon's end back merges the sea into the larger sky" {
  app = app_after("{horizon}KmHH ")
  expect app.panel.pieces.size == 1 and label_at(app.panel.value, 150, 350) == label(1, :sky)
  expect app.panel.loose_ends == [point(200.0, 250.0)]
}

test "undo and redo go through every change, with its numbers and colors" {
  changes = [cross, "KH3", "LL7", "Hx", "KKKKKHmK "]
  var app = new_app(), history: List<Design> = []
  for keys in changes {
    _ = press(edit app, keys)
    history.push(app.panel.design)
  }

  for design in reverse history[..history.size - 1] {
    _ = press(edit app, "u")
    expect app.panel.design == design
  }

  for design in history[1..] {
    _ = press(edit app, "r")
    expect app.panel.design == design
  }

  expect press(edit app, "u1r").text().contains("nothing to redo")
  expect screen_after("0u").contains("nothing to undo")
}

const any_key = "  LLJJHKljhk[]}gmxnfur37vw+-?\x1bs\t\r\x7f"

test "whatever keys are pressed, undo leads back to the empty frame" (choices: List<u8>) {
  var app = new_app()
  _ = press(
    edit app,
    choices.first_items(60).map(choice => "{Char(any_key[choice % any_key.size])}").join(""),
  )
  _ = press(edit app, "\x1b\x1b" + "u".repeat(app.past.size))
  expect app.panel.design == new_app().panel.design
}
