import ./samples { disc, stack_of }

test "moving a film between two crossed ones lights the place where it lies" {
  var stack = stack_of([disc(0), disc(6), disc(3, radius: 20)])
  expect Pane(stack).brightness_at(Point(0, 0)) == 0
  stack.move(2, 1)
  pane = Pane(stack)
  expect pane.brightness_at(Point(0, 0)) == 125_000
  expect pane.brightness_at(Point(30, 0)) == 0
  expect pane.brightness_at(Point(60, 0)) == 1_000_000
}

test "the side view lists only the films at the spot, in their order" {
  var stack = stack_of([disc(0), disc(6, x: 80), disc(2), disc(4)])
  stack.turn(4, 2)
  stages = Pane(stack).stages_at(Point(0, 0))
  expect stages.map(stage => stage.film.id) == [1, 3, 4]
  expect stages.map(stage => stage.gap) == [none, 2, 4]
  expect stages.map(stage => stage.light) == [500_000, 375_000, 93_750]
}
