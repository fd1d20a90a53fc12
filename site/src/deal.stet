// Lays out a homemade sign's films and spares for a friend, so that nothing tells them apart.
import random
import ./angle { full_turn }
import ./film { Cut, Film, max_films }
import ./stack { Stack, has_id, unnumbered }

part proofs/deal

// `answer` is the sender's stack with new numbers, and `start` has every film on the sill.
pub data Deal { answer: Stack, start: Stack }

// The start depends on the cuts alone, and not on the sender's numbers, turns or choice of spares.
// Friends keep their links and their saves, so it must never change.
pub fn deal(sent: Stack) -> Deal {
  claim result.answer.is_renumbering_of(sent)
  claim result.start.films.is_empty() and result.start.has_same_films_as(result.answer)
  claim never panics
  claim terminates

  proof sent.count_by_number()
  var order = (sent.films + sent.sill).sorted_by(it => sorting_key(it.cut))
  var rng = random.new(order.sum(it => it.cut.radius + it.cut.x + it.cut.y + it.cut.grain))
  rng.shuffle(edit order)
  Deal { answer: numbered_afresh(sent, order), start: laid_on_sill(order, edit rng) }
}

fn sorting_key(cut: Cut) -> (Str, Int, Int, Int, Int) {
  (cut.shape.name, cut.radius, cut.x, cut.y, cut.grain)
}

fn laid_on_sill(order: [Film], edit rng: random.Rng) -> Stack {
  proved require order.size <= max_films
  claim never panics
  claim result.films.is_empty() and is_numbered_by(order, result)

  var stack = Stack()
  for place, held in order {
    invariant stack.films.is_empty() and is_numbered_by(order[..place], stack)

    stack.add(Film { id: place + 1, cut: held.cut, turn: rng.below(full_turn) })
    stack.put_on_sill(place + 1)
  }

  stack
}

fn numbered_afresh(sent: Stack, order: [Film]) -> Stack {
  proved require is_permutation(order, sent.films + sent.sill) and order.size <= max_films
  claim never panics
  claim result.is_renumbering_of(sent)
  claim is_numbered_by(order, result)

  hung = renumbered(sent.films, order)
  spares = renumbered(sent.sill, order)
  proof every_place_is_taken(order, sent, hung, spares)
  spec unsorted = spares
  answer = Stack.of_films(hung, sill: spares) else panic("two films have the same place")
  proof permutation_map(answer.sill, unsorted, unnumbered)
  answer
}

// Numbers each film by its place in `order`.
fn renumbered(films: [Film], order: [Film]) -> List<Film> {
  proved require order.size <= max_films and films.all(it => order.has(it))
  claim never panics
  claim result.map(unnumbered) == films.map(unnumbered)
  claim are_placed(result, films, order)

  films.map(it => Film { ..it, id: (order.find(it) else panic("a film wasn't dealt")) + 1 })
}
