import random
import ./film { Cut, Film }
import ./samples { disc, stack_of }
import ./shapes { Shape }

// The middle is to have 25% of the light, and the rim 50%.
fn target() -> Sign {
  Sign(stack_of([disc(0), disc(3, radius: 20)]), [Spot(0, 0), Spot(35, 0)])
}

fn verdicts(stack: Stack) -> List<Verdict> {
  target().patches.map(patch => patch.judge(Pane(stack)))
}

expect target().patches.map(patch => patch.band.text()) == ["24–26%", "49–51%"]
expect patch_letter(0) == "A" and patch_letter(9) == "J"

test "one patch out of its band fails the window, whether it's too bright or too dark" {
  brighter = stack_of([disc(0), disc(2, radius: 20)])
  darker = stack_of([disc(0), disc(4, radius: 20)])
  expect verdicts(brighter) == [:too_bright, :right] and not target().is_lit_by(brighter)
  expect verdicts(darker) == [:too_dark, :right] and not target().is_lit_by(darker)
}

test "another way to get the same light passes" {
  expect target().is_lit_by(stack_of([disc(4, radius: 20), disc(7)]))
}

test "a patch fails if an edge crosses it, though its middle is right" {
  stack = stack_of([disc(0), disc(3, radius: 34)])
  expect Pane(stack).brightness_at(Point(35, 0)) == 500_000
  expect measure(Pane(stack), Spot(35, 0)) == Reading { darkest: 250_000, brightest: 500_000 }
  expect verdicts(stack) == [:right, :split] and not target().is_lit_by(stack)
}

test "an edge that makes no difference to the light doesn't matter" {
  expect target().is_lit_by(stack_of([disc(0, radius: 34), disc(0), disc(3, radius: 20)]))
}

test "a film that reaches a little way into a patch is noticed, from whichever side" {
  // The petal's tip is 2 units from the middle of the patch, or 3, which is just clear of it.
  (x, y, turn) = each((0, 50, 0), (-50, 0, 6), (0, -50, 12), (50, 0, 18))
  (radius, darkest) = each((48, 500_000), (47, 1_000_000))
  var stack = stack_of([Cut { shape: :petal, radius, x: x + 7, y: y - 20 }])
  stack.turn(1, turn)
  expect measure(Pane(stack), Spot(7, -20)) == Reading { darkest, brightest: 1_000_000 }
}

test "a patch fails if a crack of daylight runs across it" {
  // The squares end at x = -0.4 and x = 0.
  cracked = stack_of([
    Cut { shape: :square, radius: 28, x: -20 },
    Cut { shape: :square, radius: 30, x: 21 },
  ])
  expect Pane(cracked).brightness_at(Point(-0.2, 0)) == 1_000_000
  expect not Sign(stack_of([disc(0)]), [Spot(0, 0)]).is_lit_by(cracked)
}

// A few films, each pinned so that some corner of it lies near the middle of the pane.
fn crowded_stack(edit rng: random.Rng) -> Stack {
  var stack = Stack()
  for id in 1..=rng.between(1, 3) {
    cut = Cut {
      shape: rng.choice(Shape.all) else never,
      radius: rng.between(10, 80),
      grain: rng.below(12),
    }

    turn = rng.below(24)
    corner = rng.choice(cut.outline(F64(turn))) else never
    near = Point(F64(rng.between(-2, 2)), F64(rng.between(-2, 2)))
    stack.add(Film { id, cut: cut.pinned_near(near - corner), turn })
  }

  stack
}

// Points a tenth of a unit apart, over all of a patch that its ring doesn't hide. They're a little
// off the round numbers, where two edges may meet.
fn fine_grid() -> List<Point> {
  List
    .filled_by(46 * 46, i => Point(F64(i % 46) - 22.537, F64(i / 46) - 22.471) * 0.1)
    .filter(point => point.x.hypot(point.y) < 2.25)
}

// A unit is about two pixels, so four of the grid's points are a speck of half a pixel each way.
test "a patch that passes is in its band all over, however edges and tips crowd it" {
  var rng = random.new(each(0..8))
  grid = fine_grid()
  for _ in 0..50 {
    stack = crowded_stack(edit rng)
    made = Sign(stack, [Spot(0, 0)])
    pane = Pane(stack)
    expect made.is_lit_by(stack)
    expect grid.count(point => not made.patches[0].band.has(pane.brightness_at(point))) <= 4
  }
}
