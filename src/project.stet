// A window's folder on disk, which holds its pattern and what's exported from it.
import io
import json
import ./design { Design }
import ./export
import ./panel { Panel }

// The pattern is there but can't be used, so it mustn't be overwritten.
pub type Unreadable { pub reason: LogLine }

// Returns none if the folder has no pattern yet.
pub fn load(folder: Path) -> Panel? {
  claim if succeeds and result is none { io.read failed io.Error { reason: :missing, .. } }

  // A window is the one that the file describes, and never a stand-in for a damaged one.
  claim if succeeds and result is some(window) {
    any io.read(_) returned contents {
      any json.decode_saved<Design>(decoded) returned described {
        decoded == contents
          and identical(window.design, Design { ..described, pins: window.design.pins })
      }
    }
  }

  claim never uses files except [io.read]

  bytes = io.read("{folder}/pattern.json") catch e {
    if e.reason is :missing { return none }
    fail Unreadable { reason: "{e}" }
  }

  saved = json.decode_saved<Design>(bytes) catch e { fail Unreadable { reason: "{e}" } }
  if Set.of(saved.pins.map(pin => pin.label.number)).size < saved.pins.size {
    fail Unreadable { reason: "Two pieces have the same number." }
  }

  Panel.new(saved) catch bad { fail Unreadable { reason: "{bad.message}" } }
}

pub fn save(folder: Path, design: Design) { io.save("{folder}/pattern.json", to_json(design)) }

pub fn to_json(design: Design) -> Text { json.pretty(json.encode(design)) + "\n" }

pub fn export_to(folder: Path, window: Panel) {
  io.save("{folder}/templates.html", export.templates_html(window))
  io.save("{folder}/window.svg", export.window_svg(window))
}
