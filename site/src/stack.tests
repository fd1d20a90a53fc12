import ./samples { disc, stack_of }

fn numbers(stack: Stack) -> (List<Int>, List<Int>) {
  (stack.films.map(it => Int(it.id)), stack.sill.map(it => Int(it.id)))
}

test "the sill lists its films by number, and one that's hung goes last, turned as it was" {
  var stack = stack_of([disc(0), disc(1), disc(2), disc(3)]).turned(3, 5)
  for id in [3, 1, 4] { stack.put_on_sill(id) }
  expect numbers(stack) == ([2], [1, 3, 4])
  for id in [3, 1] { stack.hang(id) }
  expect numbers(stack) == ([2, 3, 1], [4])
  expect stack.films[1] == Film { id: 3, cut: disc(2), turn: 5 }
}

test "a film on the sill can't be turned or recut, and keeps its number until it's removed" {
  var stack = stack_of([disc(0), disc(1)])
  stack.put_on_sill(1)
  before = copy stack
  stack.turn(1, 3)
  stack.recut(1, disc(5))
  expect stack == before and stack.unused_id() == 3
  stack.remove(1)
  expect numbers(stack) == ([2], []) and stack.unused_id() == 1
}

test "a stack with nothing on its sill is written as it was before there were sills" {
  text = `{"films":[{"id":1,"cut":{"shape":"disc","radius":50,"x":0,"y":0,"grain":0},"turn":0}]}`
  expect json.encode(stack_of([disc(0)])) == text and json.encode(Stack()) == `{"films":[]}`
  expect json.try_decode<Stack>(text) == stack_of([disc(0)])
}

test "a stack isn't read if a film is in two places" {
  var stack = stack_of([disc(0), disc(1), disc(2)])
  for id in [2, 3] { stack.put_on_sill(id) }
  text = json.encode(stack)
  expect json.try_decode<Stack>(text) == stack
  expect json.try_decode<Stack>(text.replace(`"id":2`, each(`"id":1`, `"id":3`))) is none
}
