// leadlight FOLDER
//
// Draws a stained glass window on the terminal, and keeps it in FOLDER as it changes.
import cli
import io
import screen_io { ScreenIo }
import terminal
import extra/term_ui as ui
import ./app { App }
import ./design { Design, Frame, LeadWidth, Side }
import ./panel { Panel }
import ./project { Known }
import ./view

// Nothing is saved until the folder has been locked, and its pattern read or found to be missing.
claim before project.save(_, _, _) { project.load returned _ }
claim before project.load(_, _) { io.lock returned _ }

claim never uses files except [
  project.load,
  project.check,
  project.save,
  project.export_to,
  io.make_folders,
  io.lock,
]

// Makes a pattern for a stained glass window, and keeps it in FOLDER.
data Options {
  folder: cli.File,
  width: Side?,      // a new frame's width in mm (300 if left out)
  height: Side?,     // a new frame's height in mm (400 if left out)
  lead: LeadWidth?,  // the width in mm of the lead between two pieces (at first, 1.6)
}

Options is cli.Cli {
  folder as "FOLDER", width as "--width MM", height as "--height MM", lead as "--lead MM"
}

const usual_frame = Frame { width: 300, height: 400 }
const save_interval = 250ms

// How long the program has to finish after a signal such as SIGTERM.
const time_to_stop = 5s

type Failure { message: LogLine }

type State { app: App, known: Known }

fn open(options: Options) -> State {
  var known = Known.new()
  saved = project.load(options.folder.path(), edit known) catch e {
    fail Failure { message: "can't read the pattern in {options.folder}: {e.reason}" }
  }

  before = saved?.design else Design { frame: usual_frame }
  frame = Frame {
    width: options.width else before.frame.width,
    height: options.height else before.frame.height,
  }

  if saved is not none and frame != before.frame {
    fail Failure {
      message: "that window is {before.frame.width} by {before.frame.height} mm. To resize it, open it and press s",
    }
  }

  wanted = Design { ..before, frame, lead_width: options.lead else before.lead_width }
  window = Panel.new(wanted) catch _ { panic("its lines were accepted in this frame") }
  State { app: App.new(window), known }
}

// After a failure the user can go on drawing, and the save is tried again.
fn autosave(folder: Path, design: Design, edit known: Known) {
  if known.is_saved(design) { return }

  // `known` keeps the reason for a failure, which is shown until a save works.
  if ui.every("save", save_interval) {
    project.save(folder, design, edit known) catch _ {}
  }

  if known.save_error() is some(reason) { view.show_alarm("Not saved: {reason}") }
}

fn export(folder: Path, edit state: State) {
  edit app = state.app
  project.export_to(folder, app.panel.value, edit state.known) catch e {
    app.notice = "Can't export: {e}"
    return
  }

  app.notice = "Exported templates.html and window.svg to {folder.display()}."
  if app.panel.loose_ends.size > 0 or app.panel.pieces.any(piece => piece.is_hard()) {
    app.notice.add(" They still have flaws.")
  }
}

// Takes over the terminal, runs the view until it ends, and then puts the terminal back.
fn run_on_screen(folder: Path, edit state: State) -> ui.Ending {
  (ending, received) = terminal.full_screen(time_to_stop, screen => with ScreenIo = screen.io() {
    options = ui.Options { uses_mouse: false, uses_alt: false }
    ui.run(edit state, options, (edit draft, edit provider) => with ui.View = edit provider {
      view.show(edit draft.app)
      if ui.is_pressed(:char('e')) { export(folder, edit draft) }
      autosave(folder, draft.app.panel.design, edit draft.known)
    })
  }) catch e {
    fail Failure { message: "can't use the terminal: {e}" }
  }

  // If a signal stopped the program, it exits by that signal once main has returned.
  if received is some(signal) { Signals.exit_with_signal(signal) }
  ending
}

// Two copies of the program would overwrite each other's changes.
fn lock(folder: Path) -> io.Lock {
  {
    io.make_folders(folder)
    io.lock("{folder}/", 0s)
  } catch e {
    if e.reason is :busy { fail Failure { message: "that window is already open" } }
    fail Failure { message: "can't use the folder: {e}" }
  }
}

fn run(options: Options) -> ui.Ending {
  folder = options.folder.path()
  _lock = lock(folder)
  var state = open(options)
  ending = run_on_screen(folder, edit state)
  {
    // The pattern may have been replaced since the last save.
    _ = project.check(folder, edit state.known)
    project.save(folder, state.app.panel.design, edit state.known)
  } catch e {
    Console.print(project.to_json(state.app.panel.design))
    fail Failure { message: "can't save pattern.json, so it's printed above: {e}" }
  }

  ending
}

fn main() -> u8 {
  options = cli.read<Options>("leadlight") catch e { return cli.report(e) }
  ending = run(options) catch failure { return io.report(1, "leadlight: {failure.message}") }
  match ending {
    :quit => 0
    :interrupted => 130  // as a shell reports Ctrl-C
  }
}
