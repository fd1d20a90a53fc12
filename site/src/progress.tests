import ./film { Cut, Film }

test "a morning counts once it has been lit, and goes on counting" {
  var progress = Progress {}
  first = mornings.numbered(1)
  progress.record(1, first.start)
  expect progress.first_unlit() == 1
  progress.record(1, first.sign.answer)
  progress.record(1, first.start)
  expect progress.first_unlit() == 2 and progress.window(1) == first.start
}

test "a window that was saved with the wrong films begins afresh" {
  var progress = Progress {}
  progress.record(1, mornings.numbered(2).start)
  expect progress.window(1) == mornings.numbered(1).start
}

test "a saved window begins afresh if even one film was recut, moved, lost, added or set aside" {
  start = mornings.numbered(3).start
  star = start.films[2].cut
  var saved = copy start
  match each(0..8) {
    0 => saved.recut(3, Cut { ..star, shape: :sun })
    1 => saved.recut(3, Cut { ..star, radius: star.radius + 1 })
    2 => saved.recut(3, Cut { ..star, grain: star.grain + 1 })
    3 => saved.recut(3, Cut { ..star, x: star.x + 1 })
    4 => saved.recut(3, Cut { ..star, y: star.y + 1 })
    5 => saved.remove(3)
    6 => saved.put_on_sill(3)
    else => saved.add(Film { id: 7, cut: star })
  }

  var progress = Progress {}
  progress.windows[3] = saved
  expect progress.window(3) == start
}
