import ./plane { encloses }

test "a quarter turn swings the outline clockwise about the pin, and the grain with it" {
  upright = Film { id: 1, cut: Cut { shape: :petal, radius: 50, x: 10, y: 20, grain: 8 } }
  turned = upright.turned(6)
  (above, beside) = (Point(10, -20), Point(50, 20))
  expect encloses(upright.outline(), above) and not encloses(upright.outline(), beside)
  expect encloses(turned.outline(), beside) and not encloses(turned.outline(), above)
  expect not encloses(turned.outline(), Point(61, 20))
  expect upright.grain() == 8 and turned.grain() == 2
}

test "a lopsided shape isn't mirrored on the pane" {
  sail = Film { id: 1, cut: Cut { shape: :sail, radius: 100 } }
  expect encloses(sail.outline(), Point(20, -20))
  expect encloses(sail.turned(-6).outline(), Point(-20, -20))
}

test "the hole in a cup's handle isn't film" {
  outline = Cut { shape: :cup, radius: 100 }.outline(0)
  expect encloses(outline, Point(95, -12)) and not encloses(outline, Point(75, -12))
}
