import random
import ./angle { Turn }
import ./mornings
import ./samples { disc, stack_of }

test "a handle stays inside the frame, however its film is cut and turned" (cut: Cut, turn: Turn) {
  handle = handle_of(cut, F64(turn))
  expect max(handle.x.abs(), handle.y.abs()) + handle_radius <= half_frame
}

test "a press takes a handle before a film, and a small film before a large one" {
  pane = Pane(stack_of([disc(0, radius: 30), disc(0, radius: 80)]))
  expect grip_at(pane, Point(0, 10), 2) == :turning(1)
  expect grip_at(pane, Point(0, 35), 1) == :turning(2)
  expect grip_at(pane, Point(0, -35), 2) == :turning(1)
  expect grip_at(pane, Point(90, 90), 2) == :probing
}

test "of two handles in one place, the selected film's is taken" {
  selected = each(1, 2)
  expect grip_at(Pane(stack_of([disc(0), disc(3)])), Point(0, -50), selected) == :turning(selected)
}

test "a drag turns by the nearest whole step, even across the bottom of the dial" {
  (from, to, turn) = each((0, 7, 0), (0, 8, 1), (170, 200, 2), (200, 170, 22), (90, 0, 18))
  drag = Gesture {
    pointer: 0,
    grip: :turning(1),
    first_pixel: Pixel { x: 0, y: 0 },
    from: Point(20, 0) + Point.toward(F64(from).to_radians(), 30),
    to: Point(20, 0) + Point.toward(F64(to).to_radians(), 70),
    is_drag: true,
  }

  expect drag.applied_to(stack_of([disc(0, x: 20)])).films[0].turn == turn
}

test "a letter takes a tap before a patch that's only near, and before a ring that it lies on" {
  tap = Point(7, -5)
  neighbor = each(Spot(10, -2), Spot(9, -5))
  expect aim(tap, Pane(Stack()), [neighbor], 1.3) == neighbor.point()
  expect aim(tap, Pane(Stack()), [neighbor, Spot(0, 0)], 1.3) == Point(0, 0)
}

test "a press takes what it would if the locked films were thrown away" (seed: u8) {
  var rng = random.new(seed)
  var whole = copy mornings.numbered(rng.between(1, mornings.count)).sign.answer
  var rest = copy whole
  for id in 1..=7 {
    if rng.chance(0.5) { continue }
    whole.lock(id)
    rest.remove(id)
  }

  handles = whole.films.map(it => handle_of(it.cut, F64(it.turn)))
  spots = List.filled_by(9, _ => Point(F64(rng.between(-99, 99)), F64(rng.between(-99, 99))))
  for point in handles + spots {
    selected = rng.between(1, 7)
    expect grip_at(Pane(whole), point, selected, locked: whole.locked)
      == grip_at(Pane(rest), point, selected)
  }
}
