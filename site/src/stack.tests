import ./samples { disc, stack_of, with_locked, with_on_sill }

fn numbers(stack: Stack) -> (List<Int>, List<Int>) {
  (stack.films.map(it => Int(it.id)), stack.sill.map(it => Int(it.id)))
}

test "the sill lists its films by number, and one that's hung goes last, turned as it was" {
  var stack = stack_of([disc(0), disc(1), disc(2), disc(3)]).turned(3, 5)
  for id in [3, 1, 4] { stack.put_on_sill(id) }
  expect numbers(stack) == ([2], [1, 3, 4])
  for id in [3, 1] { stack.hang(id) }
  expect numbers(stack) == ([2, 3, 1], [4])
  expect stack.films[1] == Film { id: 3, cut: disc(2), turn: 5 }
}

test "a film on the sill can't be turned or recut, and keeps its number until it's removed" {
  var stack = stack_of([disc(0), disc(1)])
  stack.put_on_sill(1)
  before = copy stack
  stack.turn(1, 3)
  stack.recut(1, disc(5))
  expect stack == before and stack.unused_id() == 3
  stack.remove(1)
  expect numbers(stack) == ([2], []) and stack.unused_id() == 1
}

test "a stack with nothing on its sill is written as it was before there were sills" {
  text = `{"films":[{"id":1,"cut":{"shape":"disc","radius":50,"x":0,"y":0,"grain":0},"turn":0}]}`
  expect json.encode(stack_of([disc(0)])) == text and json.encode(Stack()) == `{"films":[]}`
  expect json.try_decode<Stack>(text) == stack_of([disc(0)])
}

test "a stack isn't read if a film is in two places" {
  var stack = stack_of([disc(0), disc(1), disc(2)])
  for id in [2, 3] { stack.put_on_sill(id) }
  text = json.encode(stack)
  expect json.try_decode<Stack>(text) == stack
  expect json.try_decode<Stack>(text.replace(`"id":2`, each(`"id":1`, `"id":3`))) is none
}

test "a locked film doesn't turn, but can be moved, and stays locked" {
  var stack = with_locked(stack_of([disc(0), disc(1), disc(2)]), [2])
  stack.move(1, 0)
  for id in 1..=3 { stack.turn(id, 5) }
  expect stack.films.map(it => (Int(it.id), Int(it.turn))) == [(2, 0), (1, 5), (3, 5)]
  stack.unlock(2)
  expect stack.turned(2, 4).films[0].turn == 4
}

test "the sill unlocks a film, and one that's there or isn't anywhere can't be locked" {
  plain = stack_of([disc(0), disc(1), disc(2)])
  var stack = with_locked(with_on_sill(with_locked(plain, [1, 3]), [3]), [3, 7])
  stack.hang(3)
  expect stack == with_locked(plain, [1])
  stack.remove(1)
  expect stack.locked.is_empty()
}

test "locks are written and read in any order, but a stack isn't read with one on the sill" {
  plain = with_on_sill(stack_of([disc(0), disc(1), disc(2)]), [2])
  text = json.encode(with_locked(plain, [3, 1]))
  expect json.try_decode<Stack>(text) == with_locked(plain, [1, 3])
  expect json.try_decode<Stack>(text.replace("[3,1]", each("[2]", "[4]", "[8]"))) is none

  var undone = with_locked(plain, [1])
  undone.unlock(1)
  expect undone == plain and not json.encode(undone).contains("locked")
}
