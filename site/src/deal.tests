import ./samples { star_and_spare_heart, stack_of }

// A sender might number, turn and order these films in any way, and leave any of them on the sill.
fn sent_at_random(take cuts: List<Cut>, edit rng: random.Rng) -> Stack {
  rng.shuffle(edit cuts)
  var sent = stack_of(cuts)
  for id in 1..=cuts.size {
    sent.turn(id, rng.below(24))
    sent.move(sent.place_of(id) else never, rng.below(sent.films.size))
    if rng.chance(0.4) { sent.put_on_sill(id) }
  }

  sent
}

test "the start is the same whichever films are spares, however they were numbered and turned" (
  cuts: List<Cut>,
  seed: Int,
) {
  var rng = random.new(seed)

  // The first cut is there twice, and has a twin.
  twins = cuts.first().map(it => [it, Cut { ..it, grain: (it.grain + 1) % 12 }].list()) else []
  all = twins + cuts[..min(cuts.size, 5)]
  expect deal(sent_at_random(all, edit rng)).start == deal(sent_at_random(all, edit rng)).start
}

test "from sign to sign, the last film added may get any number, and any turn" {
  var numbers = Set<Int>(), turns = Set<Int>()
  for radius in 10..=130 {
    var sent = star_and_spare_heart()
    sent.recut(1, Cut { shape: :disc, radius })
    dealt = deal(sent)
    heart = dealt.start.on_sill(dealt.answer.sill[0].id) else panic("the heart is missing")
    numbers.add(heart.id)
    turns.add(heart.turn)
  }

  expect numbers.size == 4 and turns.size == 24
}
