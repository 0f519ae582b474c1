// Types into the built program, PROGRAM, on a terminal of its own, and checks what it draws.
import exec
import io
import net
import settings
import tasks
import extra/tui

// Starts the program on that folder. For each step, it types the keys and waits for the text.
fn play(folder: Str, steps: [(Str, Str)]) {
  program = settings.program("PROGRAM") else panic("PROGRAM isn't set")
  options = exec.Start {
    input: :terminal,
    output: :terminal,
    rows: 24,
    columns: 80,
    input_permit: exec.any_input(),
  }

  :started(child) =
    exec.start("{program} {exec.any_argument(folder)}", options) else panic("it didn't start")
  terminal = Exec.stream(child, :input) else panic("it has no terminal")
  var screen = tui.Pane.new(80, 24, 0)
  wait_for(terminal, edit screen, "Window")
  for (keys, expected) in steps {
    terminal.add(keys.bytes)
    wait_for(terminal, edit screen, expected)
  }

  terminal.add("q".bytes)

  // Read to the end, since it can't end while the terminal's buffer is full.
  while tasks.limit_waits(60s, () => terminal.next()) is not none {}
  if not exec.wait_for_end(child) is :exited(0) { panic("it didn't end cleanly") }
}

// Plays the program's output on `screen`, which is a terminal emulator, until that shows `text`.
fn wait_for(terminal: net.Conn, edit screen: tui.Pane, text: Str) {
  while not screen.frame(0).text().contains(text) {
    output = tasks.limit_waits(60s, () => terminal.next()) catch _ { none }
    _ = screen.push(output else panic("it didn't show {text}, but {screen.frame(0).text()}"))
  }
}

fn expect_exported(folder: Str, text: Str) {
  if not io.read_text("./{folder}/templates.html").contains(text) { panic("{folder} lacks {text}") }
}

// These are the keys in README.md.
fn draw_a_sunrise() {
  play("sunrise", [
    ("JJJJJ LLLLLL ", "2 pieces"),
    ("H HHHH]]]]]]]]]] ", "1 hard to cut"),
    ("nf", "would leave 2 easy and 0 hard"),
    (" ", "4 pieces"),
    ("6", ", sky"),
    ("e", "Exported"),
  ])

  expect_exported("sunrise", "Between 2 and 3: 200 mm")
  play("sunrise", [("", "4 pieces")])
}

fn line_json(x1: Int, y1: Int, x2: Int, y2: Int, bend: Int) -> Text {
  "\{\"from\":\{\"x\":{x1},\"y\":{y1}},\"to\":\{\"x\":{x2},\"y\":{y2}},\"bend\":{bend}}"
}

// The largest frame, with 1,600 curved pieces.
fn edit_a_large_window() {
  var lines = List<Text>()
  for at in 250..10_000 by 250 {
    lines.push(line_json(0, at, 10_000, at, -1))
    lines.push(line_json(at, 0, at, 10_000, 1))
  }

  io.make_folders("large")
  frame = `"frame":{"width":10000,"height":10000}`
  io.save("large/pattern.json", "\{{frame},\"lines\":[{lines.join(",")}]}")
  play("large", [
    ("", "1,600 pieces"),
    ("LLLLLmJ", "in open glass"),
    (" ", "1,599 pieces"),
    ("uHHHHHK", "1,600 pieces"),
    ("LL JJ  HH ", "1,601 pieces"),
    ("nf", "would leave 2 easy and 0 hard"),
    (" e", "Exported"),
  ])

  expect_exported("large", "Border: 40,000 mm")
}

fn resize_the_large_window() {
  play("large", [
    ("s10090\t9090\t50\t20\r", "The frame is 10000 × 9000 mm"),
    ("", "1,602 pieces"),
    ("e", "Exported"),
  ])

  expect_exported("large", "two lengths of 10,050 mm and two of 9,050 mm")
}

fn mirror_a_line_in_the_large_window() {
  play("large", [("w", "Mirror on"), ("JJJJJJ LLJJJJ ", "1,604 pieces"), ("u", "1,602 pieces")])
}

// Forty half circles that all leave one corner of the largest frame in the same direction.
fn open_a_large_rainbow() {
  lines = List.filled_by(40, i => line_json(250 * i, 10_000, 10_000, 10_000, -100))
  io.make_folders("rainbow")
  frame = `"frame":{"width":10000,"height":10000}`
  io.save("rainbow/pattern.json", "\{{frame},\"lines\":[{lines.join(",")}]}")
  play("rainbow", [("", "41 pieces"), ("wLLL JJ ", "2 loose ends")])
}

fn main() {
  draw_a_sunrise()
  edit_a_large_window()
  resize_the_large_window()
  mirror_a_line_in_the_large_window()
  open_a_large_rainbow()
}
