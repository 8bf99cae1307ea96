const red = Ink { layer: :path, style: Style { color: :red } }
const blue = Ink { layer: :path, style: Style { color: :blue } }

fn drawn(points: [(F64, F64, Ink)]) -> Frame {
  var dots = Dots(2, 1), frame = Frame.new((2, 1))
  for (x, y, ink) in points { dots.plot(x, y, ink) }
  dots.draw(edit frame, 0, 0)
  frame
}

test "dots land in their cells" {
  expect drawn([(0.0, 3.9, red), (1.5, 2.0, red), (2.0, 1.0, red), (3.0, 0.0, red)]).text() == "⡠⠊"
}

test "dots outside the picture are left out" {
  (x, y) = each((-0.1, 0.0), (4.0, 0.0), (0.0, -0.1), (0.0, 4.0), (1e300, 0.0))
  expect drawn([(x, y, red)]).text().is_blank()
}

test "a path hides the backdrop, and two paths share a cell in the usual color" {
  expect drawn([(0.0, 0.0, faint), (1.0, 0.0, red), (0.0, 1.0, faint)]).text() == "⠈"
  expect drawn([(0.0, 0.0, red), (1.0, 0.0, red)]).runs()[0][0].style.color is :red
  expect drawn([(0.0, 0.0, red), (1.0, 0.0, blue), (0.0, 1.0, red)]).runs()[0][0].style.color
    is :usual
}
