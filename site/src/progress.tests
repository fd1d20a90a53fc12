test "a morning counts once it has been lit, and goes on counting" {
  var progress = Progress {}
  first = mornings.numbered(1)
  progress.record(1, first.start)
  expect progress.first_unlit() == 1
  progress.record(1, first.sign.answer)
  progress.record(1, first.start)
  expect progress.first_unlit() == 2 and progress.window(1) == first.start
}

test "a window that was saved with the wrong films begins afresh" {
  var progress = Progress {}
  progress.record(1, mornings.numbered(2).start)
  expect progress.window(1) == mornings.numbered(1).start
}
