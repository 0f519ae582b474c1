// leadlight
//
// Draws a stained glass window on the terminal.
import cli
import io
import screen_io { ScreenIo }
import terminal
import extra/term_ui as ui
import ./app { App }
import ./design { Design, Frame, LeadWidth, Side }
import ./panel { Panel }
import ./view

// Makes a pattern for a stained glass window.
data Options is cli.Cli {
  width: Side = 300,                          // the frame's width in mm
  height: Side = 400,                         // the frame's height in mm
  lead: LeadWidth = design.usual_lead_width,  // the width in mm of the lead between two pieces
}

// How long the program has to finish after a signal such as SIGTERM.
const time_to_stop = 5s

// Takes over the terminal, runs the view until it ends, and then puts the terminal back.
fn run_on_screen(edit app: App) -> ui.Ending {
  (ending, received) = terminal.full_screen(time_to_stop, screen => with ScreenIo = screen.io() {
    ui.run(
      edit app,
      ui.Options { uses_mouse: false, uses_alt: false },
      (edit draft, edit provider) => with ui.View = edit provider { view.show(edit draft) },
    )
  })

  // If a signal stopped the program, it exits by that signal once main has returned.
  if received is some(signal) { Signals.exit_with_signal(signal) }
  ending
}

fn main() -> u8 {
  options = cli.read<Options>("leadlight") catch e { return cli.report(e) }
  frame = Frame { width: options.width, height: options.height }
  var app = App.new(Panel.new(Design { frame, lead_width: options.lead }) catch _ {
    panic("there's no line to refuse")
  })

  ending = run_on_screen(edit app) catch e {
    return io.report(1, "leadlight: can't use the terminal: {e}")
  }

  match ending {
    :quit => 0
    :interrupted => 130  // as a shell reports Ctrl-C
  }
}
