// The form that fits a window to its opening, and the frame that follows from it.
import ./design { Border, Design, Frame, Gap, Side }

pub table Field | title: Literal   | next: Field {
  width         | "Opening width"  | :height
  height        | "Opening height" | :border
  border        | "Border"         | :gap
  gap           | "Gap"            | :width
}

// `entries` has the digits in each field. Until the focused one is edited, a digit replaces them.
pub data Form { entries: [Text; 4], focus: Field = :width, is_edited: Bool = false }

pub fn Form.new(design: Design) -> Form {
  opening = design.opening()
  Form { entries: ["{opening.width}", "{opening.height}", "{design.border}", "{design.gap}"] }
}

pub fn Form.entry(self, field: Field) -> Str { @entries[Int(field)] }

pub fn Form.next_field(edit self) { (@focus, @is_edited) = (@focus.next, false) }

pub fn Form.add_digit(edit self, digit: Char) {
  if not @is_edited { @entries[Int(@focus)].clear() }
  @entries[Int(@focus)].push_char(digit)
  @is_edited = true
}

pub fn Form.remove_digit(edit self) {
  _ = @entries[Int(@focus)].pop()
  @is_edited = true
}

// What applying the form would give the window.
pub data Fit { frame: Frame, border: Border, gap: Gap }

pub type BadForm =
  | no_size
  | empty(Field)
  | out_of_range(Field)
  | bad_side(Field, Int)  // The frame would be that wide, or that high.

pub fn BadForm.message(self) -> Text {
  match self {
    :no_size => "The width and the height can't both be empty."
    :empty(field) => "The {field.name} can't be empty."
    :out_of_range(:border) => "The border must be from 0 to 50 mm."
    :out_of_range(:gap) => "The gap must be from 0 to 20 mm."
    :out_of_range(field) =>
      "The {field.name} is too large. A frame's sides are from 10 to 10,000 mm."
    :bad_side(field, length) => {
      "The frame's {field.name} would be {length.with_commas()} mm, and must be from 10 to 10,000."
    }
  }
}

// Whether the border and the gap are as typed, and each side of the opening that was typed has room
// for just the frame, the border and a gap at each end.
pub spec fn Form.asks_for(self, fit: Fit) -> Bool {
  @entry(:border).to_int() == some(fit.border)
    and @entry(:gap).to_int() == some(fit.gap)
    and fills(fit.gap + fit.frame.width + fit.border + fit.gap, @entry(:width))
    and fills(fit.gap + fit.frame.height + fit.border + fit.gap, @entry(:height))
}

spec fn fills(length: Int, entry: Str) -> Bool {
  entry.is_empty() or (entry.to_int() is some(typed) and typed == length)
}

spec fn is_in_proportion(side: Int, other: Int, old_side: Int, old_other: Int) -> Bool {
  -old_other < 2 * (side * old_other - old_side * other) <= old_other
}

// An empty width or height keeps the proportions of the `present` frame. Fails with a BadForm.
pub fn Form.fit(self, present: Frame) -> Fit {
  claim if succeeds { @asks_for(result) }

  // A side that's left empty is within half a millimeter of its proportion, and halves go up.
  claim if succeeds and @entry(:height).is_empty() {
    is_in_proportion(result.frame.height, result.frame.width, present.height, present.width)
  }

  claim if succeeds and @entry(:width).is_empty() {
    is_in_proportion(result.frame.width, result.frame.height, present.width, present.height)
  }

  // A form that's filled in with the numbers of some window isn't refused.
  claim every wanted: Fit {
    if @asks_for(wanted) and not @entry(:width).is_empty() and not @entry(:height).is_empty() {
      succeeds
    }
  }

  border = Border.of(@required(:border)) else fail BadForm.out_of_range(:border)
  gap = Gap.of(@required(:gap)) else fail BadForm.out_of_range(:gap)
  margin = border + 2 * gap
  frame = match (@side(:width, margin), @side(:height, margin)) {
    (some(width), some(height)) => Frame { width, height }
    (some(width), none) => {
      Frame { width, height: checked(:height, scaled(present.height, width, present.width)) }
    }
    (none, some(height)) => {
      Frame { width: checked(:width, scaled(present.width, height, present.height)), height }
    }
    (none, none) => fail BadForm.no_size
  }

  Fit { frame, border, gap }
}

// The field's value, or none if it's empty.
fn Form.number(self, field: Field) -> Int? {
  if @entry(field).is_empty() { return none }
  @entry(field).to_int() else fail BadForm.out_of_range(field)
}

fn Form.required(self, field: Field) -> Int { @number(field) else fail BadForm.empty(field) }

// The side of the frame that's `margin` less than the opening's.
fn Form.side(self, field: Field, margin: Int) -> Side? {
  checked(field, try @number(field) - margin)
}

fn checked(field: Field, length: Int) -> Side {
  Side.of(length) else fail BadForm.bad_side(field, length)
}

// To the nearest millimeter, with halves rounded up.
fn scaled(length: Side, numerator: Side, denominator: Side) -> Int {
  (2 * length * numerator + denominator) / (2 * denominator)
}
