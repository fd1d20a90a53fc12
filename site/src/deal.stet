// Lays out a homemade sign's films and spares for a friend, so that nothing tells them apart.
import random
import ./angle { full_turn }
import ./film { Cut, Film }
import ./stack { Stack }

// `answer` is the sender's stack with new numbers, and `start` has every film on the sill.
pub data Deal { answer: Stack, start: Stack }

// The start depends on the cuts alone, and not on the sender's numbers, turns or choice of spares.
// Friends keep their links and their saves, so it must never change.
pub fn deal(sent: Stack) -> Deal {
  var order = (sent.films + sent.sill).sorted_by(it => sorting_key(it.cut))
  var rng = random.new(order.sum(it => it.cut.radius + it.cut.x + it.cut.y + it.cut.grain))
  rng.shuffle(edit order)

  var sill = List<Film>()
  for place, held in order {
    sill.push(Film { id: place + 1, cut: held.cut, turn: rng.below(full_turn) })
  }

  answer = Stack.of_films(renumbered(sent.films, order), sill: renumbered(sent.sill, order))
  Deal {
    answer: answer else panic("two films have the same place"),
    start: Stack.of_films([], sill: sill) else panic("two films have the same place"),
  }
}

fn sorting_key(cut: Cut) -> (Str, Int, Int, Int, Int) {
  (cut.shape.name, cut.radius, cut.x, cut.y, cut.grain)
}

// Numbers each film by its place in `order`.
fn renumbered(films: [Film], order: [Film]) -> List<Film> {
  films.map(it => Film { ..it, id: (order.find(it) else panic("a film wasn't dealt")) + 1 })
}
