// These tests run the real main on a simulated machine, where waiting takes no time.
import extra/tui
import server/scenarios {
  HostProcess, becomes_true, read_file, read_file_bytes, remove_file, run_command, start_command,
  write_file,
}
import sockets { FakeSignals }
import system { FakeDisk, FakeEnv, FakeLog, FakeStdin, FakeStdout }
import unix { FakeTerminal }
import ./color { Color }
import ./geometry { Bounds, point }
import ./printed
import ./windows { tulip_json }

fn screen(program: HostProcess) -> Text {
  var pane = tui.Pane.new(80, 24, 0)
  _ = pane.push(program.terminal_output().bytes)
  pane.frame(0).text()
}

// Types the keys, and waits for the screen to show the text.
fn press(program: HostProcess, keys: Str, expected: Str) {
  program.type_text(keys)
  expect becomes_true(2s, () => screen(program).contains(expected))
}

fn start(arguments: Str) -> HostProcess {
  program = start_command(arguments, has_terminal: true)
  press(program, "", "Window")
  program
}

fn quit(program: HostProcess, keys: Str = "q") -> Int? {
  program.type_text(keys)
  program.wait_for_exit(2s)
}

// Divides a 300 mm frame and colors the lower piece.
const two_pieces = "JJ LLLLLL HJ7"

// A line across a new window, and one from its side that ends in open glass.
const level_and_stray = "JJ LLLLLL JJ HH "

// Starts a window called win, and waits until its first line has been saved.
fn start_with_a_line() -> HostProcess {
  program = start("win")
  press(program, "JJ KKLL ", "2 pieces")
  expect becomes_true(2s, () => (read_file("win/pattern.json") else "").contains("bend"))
  program
}

// Starting and ending.

test "it says so if there's no terminal" with scenarios {
  scenarios.run(main, autostart: false, () => {
    result = run_command("rose")
    expect result.exit_code == 1 and result.stderr.contains("can't use the terminal")
  })
}

test "the terminal is put back after q, and after SIGTERM"
    with Env = FakeEnv { vars: Map(), arguments: ["rose"] },
      Fs, Disk, FileInfo, FileControl = FakeDisk.new(),
      Log = FakeLog.new(),
      Signals = FakeSignals.new(),
      Stdin = FakeStdin { input: [], stays_open: true },
      Stdout, Console = FakeStdout.new(),
      Terminal = FakeTerminal.new() {
  run_as_written()  // If the key or the signal were lost, the program would rightly keep running.
  Stdin.after(1s, "q")
  expect main() == 0 and Terminal.mode is :normal

  Signals.after(1s, :term)
  _ = main()
  expect Terminal.mode is :normal and Signals.exit_signal == :term
}

test "a key that closes the list of keys doesn't end the program" with scenarios {
  scenarios.run(main, autostart: false, () => {
    program = start("rose")
    press(program, "?", "Keys (Esc closes this)")
    press(program, "{each("?", " ", "\r", "q")}L", "At 50, 0")
    expect quit(program) == 0
  })
}

test "a window can't be open twice at once" with scenarios {
  scenarios.run(main, autostart: false, () => {
    first = start("rose")
    second = run_command("rose")
    expect second.exit_code == 1 and second.stderr.contains("already open")
    expect quit(first) == 0
  })
}

test "a file that isn't a pattern is left alone" with scenarios {
  scenarios.run(main, autostart: false, () => {
    write_file("rose/pattern.json", "shopping list")
    program = start_command("rose", has_terminal: true)
    expect program.wait_for_exit(2s) == 1 and read_file("rose/pattern.json") == "shopping list"
  })
}

test "a saved window's lead can be changed, but not its frame from the command line"
    with scenarios {
  scenarios.run(main, autostart: false, () => {
    expect quit(start("rose --width 100 --height 50")) == 0
    thicker = start("rose --lead 2")
    press(thicker, "", "Glass 98.0 × 48.0 mm")
    expect quit(thicker) == 0

    resized = run_command("rose --width 200")
    expect resized.exit_code == 1 and resized.stderr.contains("100 by 50 mm")
    expect resized.stderr.contains("press s")
    expect run_command("tulip --width 9").exit_code == 2
  })
}

test "a saved window opens if the command line gives its own size, and no other" with scenarios {
  scenarios.run(main, autostart: false, () => {
    expect quit(start("rose"), "{level_and_stray}q") == 0
    program = start("rose --width 300 --height 400")
    press(program, "", "2 pieces, 1,800 mm lead")
    expect quit(program) == 0

    taller = run_command("rose --height 401")
    expect taller.exit_code == 1 and taller.stderr.contains("that window is 300 by 400 mm")
  })
}

// Saving, and opening again.

test "a window is as it was left, however the program ended" with scenarios {
  scenarios.run(main, autostart: false, () => {
    first = start("rose --height 200")
    press(first, two_pieces, "blue")
    match each(0..4) {
      0 => expect quit(first, "6q") == 0
      1 => expect quit(first, "6\x03") == 130
      2 => {
        press(first, "6", ", sky")
        first.signal(:term)
      }
      else => {
        press(first, "6", ", sky")
        scenarios.wait(1s)
        first.signal(:kill)
      }
    }

    _ = first.wait_for_exit(2s)
    second = start("rose")
    press(second, "LJJJ", ", sky")
    expect screen(second).contains("300 × 200") and screen(second).contains("2 pieces")
    expect quit(second) == 0
  })
}

test "a window whose horizon was bent opens with the labels that it had before" with scenarios {
  scenarios.run(main, autostart: false, () => {
    expect quit(start("sea"), "JJJJJ LLLLLL HK6JJ7Km[[[[[[[[[[ q") == 0
    program = start("sea")
    press(program, "LLLJ", "Piece 1, sky")
    press(program, "JJ", "Piece 2, blue")
    expect quit(program) == 0
  })
}

test "a full disk is reported until a save works" with scenarios {
  scenarios.run(main, autostart: false, () => {
    program = start("rose")
    scenarios.set_disk_fault(:full)
    press(program, two_pieces, "Not saved")
    scenarios.set_disk_fault(:ok)
    expect becomes_true(2s, () => not screen(program).contains("Not saved"))
    expect (read_file("rose/pattern.json") else "").contains("blue")

    scenarios.set_disk_fault(:full)
    expect quit(program, "6q") == 1 and program.terminal_output().contains(`"sky"`)
    scenarios.set_disk_fault(:ok)
  })
}

test "a change that's undone after its save failed doesn't come back" with scenarios {
  scenarios.run(main, autostart: false, () => {
    expect quit(start("rose"), "7q") == 0
    program = start("rose")

    // The new file is synced and renamed, and then its folder can't be synced.
    scenarios.set_disk_fault(:error_after(1))
    press(program, "6", "Not saved")
    press(program, "u", ", blue")
    scenarios.set_disk_fault(:ok)
    expect quit(program) == 0
    expect (read_file("rose/pattern.json") else "").contains("blue")
  })
}

// A save that breaks lets that many of its changes to the disk through, and fails the next.
type DiskChanges = Int where 0 <= it <= 7
type Step = paint(Color) | undo | redo | save | broken_save(DiskChanges)

test "whichever saves fail, a window that counts as saved is the one on disk" (steps: List<Step>)
    with Fs, Disk, FileInfo, FileControl = FakeDisk.new() {
  var app = App.new(Panel.new(Design { frame: usual_frame })), known = Known.new()
  for step in [Step.save] + steps {
    Fs.failing_changes = if step is :broken_save(count) { [count] } else { [] }
    match step {
      :paint(color) => app.paint(color)
      :undo => app.undo()
      :redo => app.redo()
      :save => project.save(".", app.panel.design, edit known)
      :broken_save(_) => project.save(".", app.panel.design, edit known) catch _ {}
    }

    if step is :save { expect known.is_saved(app.panel.design) }
    var read_back = Known.new()
    if known.is_saved(app.panel.design) {
      expect project.load(".", edit read_back)?.design == app.panel.design
    }
  }
}

// Exporting.

test "e exports the templates and the window, or says why it can't" with scenarios {
  scenarios.run(main, autostart: false, () => {
    program = start("rose")
    press(program, "{two_pieces}e", "Exported templates.html and window.svg to rose.")
    expect (read_file("rose/templates.html") else "").contains("Between 1 and 2: 300 mm")
    expect (read_file("rose/window.svg") else "").starts_with("<svg")

    press(program, " L e", "They still have flaws.")
    scenarios.set_disk_fault(:full)
    press(program, "e", "Can't export")
    scenarios.set_disk_fault(:ok)
    expect quit(program) == 0
  })
}

test "the strips are exported in order: between pieces, on the border, then dividing nothing"
    with scenarios {
  scenarios.run(main, autostart: false, () => {
    program = start("rose")
    press(program, "{level_and_stray}e", "Exported")
    var rest = read_file("rose/templates.html") else panic("it was exported")
    for entry in [
      "In all: 1,800 mm",
      "Between 1 and 2: 300 mm",
      "Border of 1: 900 mm",
      "Border of 2: 500 mm",
      "Dividing nothing: 100 mm",
    ] {
      expect rest.contains(entry)
      rest = rest.cut_text(entry).1 else ""
    }

    expect quit(program) == 0
  })
}

test "opening a window and exporting it leave its pattern as it was" with scenarios {
  scenarios.run(main, autostart: false, () => {
    expect quit(start("rose"), "{two_pieces}q") == 0
    saved = read_file("rose/pattern.json") else panic("it was saved")
    program = start("rose")
    press(program, "e", "Exported")
    expect quit(program) == 0 and read_file("rose/pattern.json") == saved
  })
}

test "a window that's fitted to an opening is exported with its border, and opens again as it was"
    with scenarios {
  scenarios.run(main, autostart: false, () => {
    first = start("rose")
    press(first, "s450\t600\t12\t2\r", "Window 434 × 584 mm")
    for text in ["Finished 446 × 596 mm", "Glass 432.4 × 582.4 mm", "2,036 mm lead"] {
      expect screen(first).contains(text)
    }

    press(first, "e", "Exported")
    expect quit(first) == 0
    page = read_file("rose/templates.html") else ""
    expect page.contains("In all: 2,036 mm")
      and page.contains("two lengths of 446 mm and two of 596 mm")

    drawing = read_file("rose/window.svg") else ""
    edge = Bounds { low: point(-6.0, -6.0), high: point(440.0, 590.0) }
    expect printed.rectangle(drawing) == edge and printed.view(drawing).0 == edge.grown(5.0)

    second = start("rose --lead 2")
    press(second, "s", "Frame 434 × 584 mm")
    for text in ["width  450", "height 600", "Border         12", "Gap            2"] {
      expect screen(second).contains(text)
    }

    expect quit(second) == 0
  })
}

fn exports() -> List<Text> {
  ["templates.html", "window.svg"].map(
    name => read_file("tulip/{name}") else panic("it was exported")
  )
}

test "twins are saved, but the mirror is neither saved nor exported" with scenarios {
  scenarios.run(main, autostart: false, () => {
    write_file("tulip/pattern.json", tulip_json)
    first = start("tulip")
    press(first, "e", "Exported")
    unmirrored = exports()
    press(first, "wu", "nothing to undo")
    press(first, "e", "Exported")
    expect screen(first).contains("Mirror on") and exports() == unmirrored

    press(first, "JJJJJJJ JL ", "15 pieces, 3,602 mm")
    expect quit(first) == 0

    second = start("tulip")
    expect screen(second).contains("15 pieces, 3,602 mm") and not screen(second).contains("Mirror")
    press(second, "JJJJJJJJ", "Piece 14, brown")
    press(second, "LLLLLL", "Piece 15, brown")
    expect quit(second) == 0
  })
}

// A pattern that something else changes.

const changed = "pattern was changed by something else"

test "a window that takes the place of an open one isn't overwritten or exported to"
    with scenarios {
  scenarios.run(main, autostart: false, () => {
    first = start_with_a_line()
    write_file("tulip/pattern.json", tulip_json)
    io.rename("win", "old")
    io.rename("tulip", "win")
    second = start("win")
    press(second, "", "13 pieces")

    press(first, "3", "Not saved: the {changed}")
    press(first, "e", "Can't export: the {changed}")
    expect quit(first) == 1 and quit(second) == 0
    expect first.terminal_output().contains(`"yellow"`)
    expect read_file_bytes("win/pattern.json") == copy tulip_json
    expect io.list_names("win") == ["pattern.json"]
  })
}

test "a pattern that's copied over an open one is left alone, until it's deleted" with scenarios {
  scenarios.run(main, autostart: false, () => {
    program = start_with_a_line()
    other = each(tulip_json, "oops".bytes, "".bytes)
    write_file("win/pattern.json", other)
    press(program, "3", "Not saved: the {changed}")
    scenarios.wait(1s)
    expect read_file_bytes("win/pattern.json") == copy other

    remove_file("win/pattern.json")
    press(program, "4", ", lime")
    expect becomes_true(2s, () => not screen(program).contains("Not saved"))
    expect (read_file("win/pattern.json") else "").contains("lime")
    expect quit(program) == 0 and not program.terminal_output().contains(`"lines"`)
  })
}

test "once the window's own pattern is put back, it's saved with no further key" with scenarios {
  scenarios.run(main, autostart: false, () => {
    program = start_with_a_line()
    own = read_file("win/pattern.json") else panic("it was saved")
    write_file("win/pattern.json", "oops")
    press(program, "3", "Not saved")

    write_file("win/pattern.json", own)
    expect becomes_true(2s, () => not screen(program).contains("Not saved"))
    expect (read_file("win/pattern.json") else "").contains("yellow")
    press(program, "e", "Exported")
    expect quit(program) == 0 and not program.terminal_output().contains(`"lines"`)
  })
}

test "a window that's printed because it can't be saved opens from a new folder" with scenarios {
  scenarios.run(main, autostart: false, () => {
    first = start_with_a_line()
    write_file("win/pattern.json", "oops")
    press(first, "3", "Not saved")
    expect quit(first) == 1

    // The pattern is all that has braces.
    output = first.terminal_output()
    (from, to) = (output.find('{') else panic("it's printed"), output.find_last('}') else 0)
    write_file("rescued/pattern.json", output[from..=to])
    second = start("rescued")
    press(second, "LLLJJJJ", "Piece 1, yellow")
    expect screen(second).contains("2 pieces, 1,542 mm lead") and quit(second) == 0
  })
}

test "a window whose pattern was replaced is printed, even if it's just as it was saved"
    with scenarios {
  scenarios.run(main, autostart: false, () => {
    program = start_with_a_line()
    write_file("win/pattern.json", tulip_json)
    match each(0..3) {
      0 => {}
      1 => {
        press(program, "e", "Can't export: the {changed}")
        press(program, "l", "Not saved: the {changed}")
      }
      else => {
        press(program, "3", "Not saved")
        press(program, "u", ", clear")
      }
    }

    expect quit(program) == 1 and program.terminal_output().contains(`"lines"`)
    expect read_file_bytes("win/pattern.json") == copy tulip_json
    expect io.list_names("win") == ["pattern.json"]
  })
}

// What she does, and what something else does to the folder meanwhile.
type Event = key(Key) | pause | put(Intruder) | remove_pattern
type Events = List<Event> where it.size <= 12

table Key | text: Str {
  rose    | "1"
  blue    | "7"
  undo    | "u"
  export  | "e"
}

// The last two differ from the window's own pattern by very little.
type Intruder = other_window | damaged | empty | same_size | longer

fn Intruder.contents(self, own: Str) -> List<u8> {
  match self {
    :other_window => copy tulip_json
    :damaged => [0xFF, '{']
    :empty => []
    :same_size => own.replace("1.6", "1.7").into_bytes()
    :longer => "{own}\n".into_bytes()
  }
}

test "whatever else is put in the pattern's place stays there, and the window isn't lost" (
  events: Events,
) with scenarios {
  set_time_limit(120s)
  scenarios.run(main, autostart: false, () => {
    program = start_with_a_line()
    own = read_file("win/pattern.json") else panic("it was saved")
    var foreign: List<u8>? = none
    for event in events {
      match event {
        :key(key) => program.type_text(key.text)
        :pause => scenarios.wait(1s)
        :put(intruder) => {
          foreign = intruder.contents(own)
          write_file("win/pattern.json", intruder.contents(own))
          for name in ["templates.html", "window.svg"] { io.remove("win/{name}") }
        }
        :remove_pattern => {
          foreign = none
          io.remove("win/pattern.json")
        }
      }

      scenarios.wait(70ms)
      if foreign is not none {
        expect read_file_bytes("win/pattern.json") == foreign
        expect io.list_names("win") == ["pattern.json"]
      }
    }

    exit_code = quit(program, "9q")
    if foreign is none {
      expect exit_code == 0 and (read_file("win/pattern.json") else "").contains("brown")
    } else {
      expect exit_code == 1 and program.terminal_output().contains(`"brown"`)
      expect read_file_bytes("win/pattern.json") == foreign
    }
  })
}

test "of two copies that come to share a folder, one saves and the other prints its window"
    with scenarios {
  scenarios.run(main, autostart: false, () => {
    first = start_with_a_line()
    io.rename("win", "old")
    write_file("win/pattern.json", io.read("old/pattern.json"))
    second = start("win")
    first.type_text("1")
    scenarios.wait(each(0ms, 1ms, 100ms))
    second.type_text("7")
    scenarios.wait(1s)

    codes = [quit(first), quit(second)]
    saved = read_file("win/pattern.json") else ""
    if saved.contains("rose") {
      expect codes == [0, 1] and second.terminal_output().contains(`"blue"`)
    } else {
      expect codes == [1, 0] and first.terminal_output().contains(`"rose"`)
      expect saved.contains("blue")
    }
  })
}
