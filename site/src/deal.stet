// Lays out a homemade sign's films and spares for a friend, so that nothing tells them apart.
import random
import ./angle { full_turn }
import ./film { Cut, Film }
import ./stack { Stack, has_id, unnumbered }

// `answer` is the sender's stack with new numbers, and `start` has every film on the sill.
pub data Deal { answer: Stack, start: Stack }

// The start depends on the cuts alone, and not on the sender's numbers, turns or choice of spares.
// Friends keep their links and their saves, so it must never change.
pub fn deal(sent: Stack) -> Deal {
  claim result.answer.is_renumbering_of(sent)
  claim result.start.films.is_empty() and result.start.has_same_films_as(result.answer)

  var order = (sent.films + sent.sill).sorted_by(it => sorting_key(it.cut))
  var rng = random.new(order.sum(it => it.cut.radius + it.cut.x + it.cut.y + it.cut.grain))
  rng.shuffle(edit order)
  Deal { answer: numbered_afresh(sent, order), start: laid_on_sill(order, edit rng) }
}

fn sorting_key(cut: Cut) -> (Str, Int, Int, Int, Int) {
  (cut.shape.name, cut.radius, cut.x, cut.y, cut.grain)
}

// Whether the stack has just these cuts, numbered from 1 in this order.
spec fn is_numbered_by(order: [Film], stack: Stack) -> Bool {
  every id in 1..=7 { stack.anywhere(id)?.cut == order.get(id - 1)?.cut }
}

fn laid_on_sill(order: [Film], edit rng: random.Rng) -> Stack {
  claim result.films.is_empty() and is_numbered_by(order, result)

  var stack = Stack()
  for place, held in order {
    invariant stack.films.is_empty() and is_numbered_by(order[..place], stack)

    stack.add(Film { id: place + 1, cut: held.cut, turn: rng.below(full_turn) })
    stack.put_on_sill(place + 1)
  }

  stack
}

fn numbered_afresh(sent: Stack, order: [Film]) -> Stack {
  proved require is_permutation(order, sent.films + sent.sill)
  claim result.is_renumbering_of(sent)
  claim is_numbered_by(order, result)

  hung = renumbered(sent.films, order)
  spares = renumbered(sent.sill, order)
  proof every_place_is_taken(order, sent, hung, spares)
  spec unsorted = spares
  answer = Stack.of_films(hung, sill: spares) else panic("two films have the same place")
  proof permutation_map(answer.sill, unsorted, unnumbered)
  proof has_each_cut(order, answer)
  answer
}

// Numbers each film by its place in `order`.
fn renumbered(films: [Film], order: [Film]) -> List<Film> {
  claim result.map(unnumbered) == films.map(unnumbered)
  claim are_placed(result, films, order)

  films.map(it => Film { ..it, id: (order.find(it) else panic("a film wasn't dealt")) + 1 })
}

spec fn are_placed(numbered: [Film], films: [Film], order: [Film]) -> Bool {
  numbered.size == films.size
    and (every i, it in numbered { order.get(it.id - 1) == films[i] and it.cut == films[i].cut })
}

proof fn every_place_is_taken(order: [Film], sent: Stack, hung: [Film], spares: [Film]) {
  require is_permutation(order, sent.films + sent.sill)
  require are_placed(hung, sent.films, order) and are_placed(spares, sent.sill, order)
  claim every id in 1..=order.size { has_id(hung, id) or has_id(spares, id) }

  permutation_distinct(order, sent.films + sent.sill, it => it.id)
  prove (sent.films + sent.sill).all_distinct(it => it.id)
  prove every held in order { sent.films.has(held) or sent.sill.has(held) }
  prove every id in 1..=order.size { has_id(hung, id) or has_id(spares, id) } by {
    if sent.films.find(order[id - 1]) is some(i) { prove hung[i].id == id }
    if sent.sill.find(order[id - 1]) is some(i) { prove spares[i].id == id }
  }
}

proof fn has_each_cut(order: [Film], stack: Stack) {
  require every it in stack.films { order.get(it.id - 1)?.cut == it.cut }
  require every it in stack.sill { order.get(it.id - 1)?.cut == it.cut }
  require every id in 1..=order.size { has_id(stack.films, id) or has_id(stack.sill, id) }
  claim is_numbered_by(order, stack)
}
