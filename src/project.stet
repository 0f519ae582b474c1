// A window's folder on disk, which holds its pattern and what's exported from it.
import file_changes { Snapshot }
import io
import json
import ./design { Design }
import ./export
import ./panel { Panel }

// The pattern is there but can't be used, so it mustn't be overwritten.
pub type Unreadable { pub reason: LogLine }

// The pattern isn't the one that this run last read or saved, so it mustn't be overwritten either.
pub type Changed {}

pub Changed is Shown {
  fn text(self) -> LogLine { "the pattern was changed by something else" }
}

// All that this run knows of the pattern on disk. Reading, checking and saving keep it up to date.
pub type Known {
  // The pattern is this run's own if its bytes are one of these. There's more than one choice after
  // a save that failed, since that may have replaced the file all the same.
  pub readonly contents: List<Frozen<List<u8>>> = [],
  status: Status = :unsaved,
}

type Status =
  | saved(Frozen<Design>)  // It was this design when it was last read or written.
  | unsaved                // There's no pattern yet, or something else has changed it.
  | failed(reason: Text)   // The last save failed, so there's no telling which design it is.

pub fn Known.new() -> Known { Known {} }

pub fn Known.is_saved(self, design: Design) -> Bool {
  @status is :saved(saved) and saved.value == design
}

// Why the last save failed, if it did.
pub fn Known.save_error(self) -> Text? {
  if @status is :failed(reason) { reason } else { none }
}

// Whether the file was missing, or was one that's known.
spec fn Known.allows(self, found: Snapshot) -> Bool {
  if found.bytes is some(bytes) {
    any each in @contents { each.value == bytes }
  }
}

// Returns none if the folder has no pattern yet.
pub fn load(folder: Path, edit known: Known) -> Panel? {
  claim if succeeds and result is none { io.read failed io.Error { reason: :missing, .. } }

  // A window is the one that the file describes, and never a stand-in for a damaged one.
  claim if succeeds and result is some(window) {
    any io.read(_) returned contents {
      any json.decode_saved<Design>(decoded) returned described {
        decoded == contents
          and identical(window.design, Design { ..described, pins: window.design.pins })
      }
    }
  }

  claim never uses files except [io.read]

  bytes = io.read("{folder}/pattern.json") catch e {
    if e.reason is :missing { return none }
    fail Unreadable { reason: "{e}" }
  }

  saved = json.decode_saved<Design>(bytes) catch e { fail Unreadable { reason: "{e}" } }
  if Set.of(saved.pins.map(pin => pin.label.number)).size < saved.pins.size {
    fail Unreadable { reason: "Two pieces have the same number." }
  }

  window = Panel.new(saved) catch bad { fail Unreadable { reason: "{bad.message}" } }
  known = Known { contents: [Frozen.of(bytes)], status: :saved(Frozen.of(window.design)) }
  window
}

// Returns the pattern as it is now. Fails with Changed if something else has put it there.
pub fn check(folder: Path, edit known: Known) -> Snapshot {
  claim if succeeds { known.allows(result) }
  claim identical(known.contents, old known.contents)
  claim never uses files except [file_changes.snapshot]

  found = file_changes.snapshot("{folder}/pattern.json")
  if found.bytes is some(bytes) and not known.contents.any(each => each.value == bytes) {
    // The window's saved copy is gone, so it needs saving again even if it hasn't been edited.
    if known.status is :saved(_) { known.status = :unsaved }
    fail Changed {}
  }

  found
}

// Does nothing if that design is saved already.
pub fn save(folder: Path, design: Design, edit known: Known) {
  // It only replaces a file that's still as it was found, and only if that's known or missing.
  claim before Snapshot.replace_if_unchanged(found, _, _) { (old known).allows(found) }
  claim never uses files except [check, Snapshot.replace_if_unchanged]

  // A pattern that's refused doesn't come to be known, to be overwritten by the next try.
  claim every each in known.contents {
    (old known).contents.has(each) or each.value == to_json(design).bytes
  }

  if known.is_saved(design) { return }

  replace_pattern(folder, design, edit known) catch e {
    known.status = :failed("{e}")
    fail e
  }
}

fn replace_pattern(folder: Path, design: Design, edit known: Known) {
  found = check(folder, edit known)
  if found.bytes is some(bytes) { known.contents.retain(each => each.value == bytes) }

  wanted = Frozen.of(to_json(design).into_bytes())
  known.contents.push_unique(wanted)
  found.replace_if_unchanged(
    "{folder}/pattern.json",
    wanted.value,
  ) catch io.Error { reason: :changed, .. } {
    fail Changed {}
  }

  known = Known { contents: [wanted], status: :saved(Frozen.of(design)) }
}

pub fn to_json(design: Design) -> Text { json.pretty(json.encode(design)) + "\n" }

pub fn export_to(folder: Path, window: Panel, edit known: Known) {
  // Nothing is exported beside another window's pattern.
  claim before io.save(_, _, _) { check returned _ }

  // A large window takes a while to draw, so the check comes after that.
  (templates, drawing) = (export.templates_html(window), export.window_svg(window))
  _ = check(folder, edit known)
  io.save("{folder}/templates.html", templates)
  io.save("{folder}/window.svg", drawing)
}
