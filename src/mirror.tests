import ./line { Bend }
import ./sketches { design_of, drawn, square }

const blank = design_of([])

test "a twin's ends are across the middle, and it bends the other way" {
  expect twins(blank, [drawn(10, 20, 30, 90, bend: 25)]) == [drawn(90, 20, 70, 90, bend: -25)]

  odd = Design { frame: Frame { width: 305, height: 400 } }
  expect twins(odd, [drawn(0, 100, 100, 0)]) == [drawn(305, 100, 205, 0)]
}

test "every point of an image is opposite the same point of its line" (x: u8, y: u8, bend: Bend) {
  line = Line { ..drawn(20, 30, x, y, bend), trim: each(none, some(0.4)) }
  (points, images) = (line.points(), image(line, square).points())
  expect images.size == points.size
  for index, spot in points {
    expect distance(images[index], point(100.0 - spot.x, spot.y)) < 1e-6
  }
}

test "a line that's its own image has no twin" {
  line = each(drawn(50, 0, 50, 100), drawn(20, 40, 80, 40), drawn(0, 60, 100, 60, bend: -40))
  expect twins(blank, [line]).is_empty()
}

test "an arc whose ends are on the mirror has a twin, and so has a line whose middle is" {
  expect twins(blank, [drawn(50, 20, 50, 80, bend: 1)]) == [drawn(50, 20, 50, 80, bend: -1)]
  expect twins(blank, [drawn(0, 0, 100, 100)]) == [drawn(100, 0, 0, 100)]
}

test "a twin that's there already isn't added, whichever way it was drawn" {
  twin = drawn(90, 20, 70, 90, bend: -25)
  design = design_of([each(twin, twin.reversed())])
  expect twins(design, [drawn(10, 20, 30, 90, bend: 25)]).is_empty()
}

test "a line is the twin only if each end and its middle are within 0.1 mm" {
  (gap, twin_count) = each((0.09, 0), (0.1, 0), (0.11, 1))
  twin = drawn(80, 0, 80, 100, bend: 10)
  near = each(
    Line { ..twin, from: point(80.0 + gap, 0.0) },
    Line { ..twin, to: point(80.0, 100.0 - gap) },
    Line { ..twin, trim: 2.0 * gap },
  )

  expect twins(design_of([near]), [drawn(20, 0, 20, 100, bend: -10)]).size == twin_count
}

// One step of bend moves the middle of a 20 mm line by just 0.1 mm.
test "middles that are just 0.1 mm apart are the same, wherever they are" {
  for x in 10..40 {
    for bend in 0..50 {
      design = design_of([drawn(100 - x, 0, 100 - x, 20, -bend)])
      expect twins(design, [drawn(x, 0, x, 20, bend + 1)]).is_empty()
    }
  }
}

test "lines that are added together each get a twin, unless they're each other's" {
  (left, right, low) = (drawn(0, 50, 30, 50), drawn(70, 50, 100, 50), drawn(0, 90, 10, 100))
  expect twins(blank, [left, right]).is_empty()
  expect twins(blank, [left, low]) == [right.reversed(), drawn(100, 90, 90, 100)]
}
