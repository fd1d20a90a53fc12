import ./mornings

test "the suggested patches notice a film that's a step out, and asking again adds none" {
  var work = Design { stack: mornings.numbered(each(2, 3, 5)).sign.answer, spots: [Spot(90, 90)] }
  mark_telling_spots(edit work)
  expect work.spots[0] == Spot(90, 90)
  for held in work.stack.films {
    var askew = copy work.stack
    askew.turn(held.id, 1)
    expect not Sign(work.stack, work.spots).is_lit_by(askew)
  }

  before = copy work
  mark_telling_spots(edit work)
  expect work == before
}

test "a bare window has nothing to mark" {
  var work = Design { stack: Stack() }
  mark_telling_spots(edit work)
  expect work.spots.is_empty()
}
