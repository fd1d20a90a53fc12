import ./mornings
import ./samples { puzzle_with_spare, star_and_spare_heart }

test "a puzzle has as many hooks as the neighbor hangs films, and a spare may take one" {
  asked = puzzle_with_spare()
  bare = Bench.for_puzzle(asked, asked.start)
  full = bare.hung(1).hung(4).hung(2)
  expect bare.free_hooks() == 3 and full.free_hooks() == 0
  expect full.hung(3) == full
  expect full.put_on_sill(4).hung(3).design.stack.films.map(it => Int(it.id)) == [1, 2, 3]
  expect full.started_over() == bare
}

test "a sign without spares has no sill" {
  asked = mornings.numbered(3)
  bench = Bench.for_puzzle(asked, asked.start)
  expect not bench.has_sill() and bench.put_on_sill(3) == bench
}

test "the workshop has a sill, and never runs out of hooks" {
  full = Bench.for_workshop(Design { stack: star_and_spare_heart() }).hung(4)
  expect full.design.stack.films.size == 4 and full.free_hooks() is none
  expect full.put_on_sill(4).design.stack == star_and_spare_heart()
}

test "a puzzle's hanging film is locked and unlocked, and starting over unlocks every film" {
  asked = mornings.numbered(13)
  bench = Bench.for_puzzle(asked, asked.start)
  locked = bench.lock_toggled(1).lock_toggled(2)
  expect locked.design.stack.locked == Set.of([1, 2]) and locked.turned(2, 1) == locked
  expect locked.lock_toggled(1) == bench.lock_toggled(2) and locked.started_over() == bench
  expect bench.lock_toggled(each(4, 7)) == bench
}

test "the workshop has no locks" {
  bench = Bench.for_workshop(Design { stack: star_and_spare_heart() })
  expect bench.lock_toggled(1) == bench
}
