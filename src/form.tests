const usual = Frame { width: 300, height: 400 }

fn filled(width: Str, height: Str, border: Str, gap: Str) -> Form {
  Form { entries: [width, height, border, gap] }
}

fn refusal(form: Form) -> Text {
  _ = form.fit(usual) catch reason { return reason.message() }
  ""
}

test "a new form asks for the window as it is" (frame: Frame, border: Border, gap: Gap) {
  expect Form.new(Design { frame, border, gap }).fit(frame) == Fit { frame, border, gap }
}

test "the first digit replaces a field's value each time, unless Backspace came first" {
  var form = Form.new(Design { frame: usual })
  for digit in "45".chars { form.add_digit(digit) }
  form.next_field()
  form.remove_digit()
  form.add_digit('7')
  form.next_field()
  for _ in 0..2 { form.remove_digit() }
  expect form.entries == filled("45", "407", "", "0").entries

  for _ in 0..2 { form.next_field() }
  form.add_digit('9')
  expect form.entry(:width) == "9"
}

test "the frame is the opening less two gaps and the border" {
  expect filled("450", "600", "12", "2").fit(usual)
    == Fit { frame: Frame { width: 434, height: 584 }, border: 12, gap: 2 }
  expect filled("100", "10090", "50", "20").fit(usual).frame == Frame { width: 10, height: 10_000 }
}

test "an empty side keeps the frame's proportions, to the nearest millimeter with halves up" {
  expect filled("500", "", "12", "2").fit(usual).frame == Frame { width: 484, height: 645 }
  (height, width) = each((401, 301), (402, 302), (403, 302), (406, 305))
  expect filled("", "{height}", "0", "0").fit(usual).frame == Frame { width, height }
}

test "a form that gives no frame says why" {
  (form, reason) = each(
    (filled("25", "400", "12", "2"), "frame's width would be 9 mm"),
    (filled("300", "10001", "0", "0"), "frame's height would be 10,001 mm"),
    (filled("9000", "", "0", "0"), "frame's height would be 12,000 mm"),
    (filled("", "12", "0", "0"), "frame's width would be 9 mm"),
    (filled("9".repeat(30), "400", "0", "0"), "width is too large"),
    (filled("300", "400", "51", "0"), "border must be from 0 to 50"),
    (filled("300", "400", "0", "21"), "gap must be from 0 to 20"),
    (filled("300", "400", "", "0"), "border can't be empty"),
    (filled("300", "400", "0", ""), "gap can't be empty"),
    (filled("", "", "0", "0"), "can't both be empty"),
  )

  expect refusal(form).contains(reason)
}
