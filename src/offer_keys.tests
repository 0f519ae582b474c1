// Finding the troubles with n, and mending them with f.
import ./app { App }
import ./design { Design }
import ./geometry { point }
import ./panel { Panel }
import ./sessions { app_after, bite, lines_after, new_app, press, screen_after }

test "n visits each loose end and hard piece in turn" {
  loose = "{bite}JJJJJJJJ K HHK"
  expect app_after("{loose}n").cursor == point(250.0, 350.0)
  expect screen_after("{loose}nn").contains("deep inward curve")
  expect app_after("{loose}nnn").cursor == point(250.0, 350.0)
  expect screen_after("n").contains("no piece is hard to cut")
}

test "n goes on past a loose end that's at the middle of a hard piece" {
  (loose, sliver) = ("HHJJJJJJJJ KKKk ", "HJJJJ HHk ")
  expect screen_after("{bite}{loose}{sliver}n").contains("At 150, 240")
  expect screen_after("{bite}{loose}{sliver}nn").contains("narrow sliver")
}

test "f offers a line, which isn't drawn until it's accepted" {
  expect screen_after("{bite}JJJJf").contains("would leave 2 easy and 0 hard")
  expect lines_after("{bite}JJJJf\x1b").size == 1
  expect not screen_after("{bite}JJJJf ").contains("hard to cut")
  expect lines_after("{bite}JJJJf u").size == 1
  expect screen_after("f").contains("already easy")
  expect screen_after("gl JJh nf").contains("Found no line that helps")
}

test "Enter accepts an offer as Space does" {
  screen = screen_after("{bite}JJJJf\r")
  expect screen.contains("3 pieces") and not screen.contains("hard to cut")
}

test "a strip isn't offered a line that would leave it no glass" {
  var app = App.new(Panel.new(Design { ..new_app().panel.design, lead_width: 5.0 }))
  screen = press(edit app, "{each("", "w")}l JJJJJJJJ nf").text()
  expect screen.contains("Found no line that helps piece 2")
    and screen.contains("Glass 5.0 × 395.0 mm")
}
