import json { Json }
import ./film { Cut, Film, FilmId, max_films }

// The films in a window, in the order that the light meets them.
pub type Stack { pub readonly films: List<Film> }
  claim has_distinct_ids(@films)

pub Stack is Json

fn has_distinct_ids(films: [Film]) -> Bool {
  every later in 0..films.size {
    every earlier in 0..later { films[earlier].id != films[later].id }
  }
}

pub fn Stack.new() -> Stack { Stack { films: [] } }

pub fn Stack.of_films(take films: List<Film>) -> Stack? {
  if has_distinct_ids(films) { Stack { films } } else { none }
}

pub fn Stack.film(self, id: FilmId) -> Film? {
  claim every it in @films { it.id != id or result == it }
  claim if result is some(found) { found.id == id and @films.has(found) }

  @films.first_where(it => it.id == id)
}

pub fn Stack.place_of(self, id: FilmId) -> Size? {
  claim every place, it in @films { it.id != id or result == place }
  claim if result is some(place) { place < @films.size and @films[place].id == id }

  @films.find_where(it => it.id == id)
}

// Whether the two differ only in how their films are turned and ordered.
pub fn Stack.has_same_films_as(self, other: Stack) -> Bool {
  claim result == (are_among(@films, other.films) and are_among(other.films, @films))

  every id in 1..=max_films { @film(id)?.cut == other.film(id)?.cut }
}

spec fn are_among(films: [Film], others: [Film]) -> Bool {
  every one in films {
    any other in others { other.id == one.id and other.cut == one.cut }
  }
}

// Turns one film clockwise by whole steps, and leaves the rest of the stack as it was.
pub fn Stack.turn(edit self, id: FilmId, steps: Int) {
  claim @films.size == old @films.size
  claim every i, was in old @films {
    @films[i] == if was.id == id { was.turned(steps) } else { was }
  }

  claim @has_same_films_as(old self)

  place = @place_of(id) else return
  @films[place] = @films[place].turned(steps)
}

pub fn Stack.turned(self, id: FilmId, steps: Int) -> Stack {
  claim result.films == @films.map(was => if was.id == id { was.turned(steps) } else { was })
  claim result.has_same_films_as(self)

  var changed = self
  changed.turn(id, steps)
  changed
}

// Slides one film out, and back in at another place. No film is lost, doubled or turned, and the
// others keep their order.
pub fn Stack.move(edit self, from: Size, to: Size) {
  require from < @films.size and to < @films.size
  claim @films.size == old @films.size
  claim @films[to] == (old @films)[from]
  claim without(@films, to) == without(old @films, from)
  claim is_permutation(@films, old @films)
  claim every id in 1..=max_films { @film(id) == (old self).film(id) }

  moved = @films.remove(from)
  @films.insert(to, moved)
}

spec fn without(films: [Film], place: Size) -> [Film] {
  require place < films.size

  films[..place] + films[place + 1..]
}

pub fn Stack.unused_id(self) -> FilmId? {
  for id in 1..=max_films {
    if @film(id) is none { return id }
  }

  none
}

pub fn Stack.add(edit self, added: Film) {
  require @film(added.id) is none

  @films.push(added)
}

pub fn Stack.remove(edit self, id: FilmId) { _ = @films.remove(@place_of(id) else return) }

pub fn Stack.recut(edit self, id: FilmId, cut: Cut) {
  place = @place_of(id) else return
  @films[place].cut = cut
}
