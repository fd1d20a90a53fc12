import json { Json }
import ./film { Cut, Film, FilmId, max_films }

part proofs/stack

// The films that hang in a window, in the order that the light meets them, and those that lie on
// its sill, by number. `locked` has the numbers of those that won't turn.
pub type Stack {
  pub readonly films: List<Film>,
  pub readonly sill: List<Film> = [],
  pub readonly locked: Set<FilmId> = Set(),
}
  claim has_distinct_ids(@films)
  claim is_by_number(@sill) and share_no_id(@films, @sill)
  // Only a hanging film is ever locked.
  // allow(slow-guard): a set of films' numbers has seven at most.
  claim every id in @locked { @films.any(it => it.id == id) }

// An empty sill or set of locks isn't written, so a sign has the link that it always had.
pub Stack is Json { omits_defaults = true }

fn has_distinct_ids(films: [Film]) -> Bool {
  every later in 0..films.size {
    every earlier in 0..later { films[earlier].id != films[later].id }
  }
}

fn is_by_number(films: [Film]) -> Bool {
  every later in 0..films.size {
    every earlier in 0..later { films[earlier].id < films[later].id }
  }
}

fn share_no_id(films: [Film], others: [Film]) -> Bool {
  films.all(one => { others.all(other => one.id != other.id) })
}

pub fn Stack.new() -> Stack { Stack { films: [] } }

// This is none if two films have the same number.
pub fn Stack.of_films(take films: List<Film>, take sill: List<Film> = []) -> Stack? {
  claim if result is some(made) {
    made.films == old films and is_permutation(made.sill, old sill) and made.locked.is_empty()
  }

  claim if (old films).all_distinct(it => it.id)
      and (old sill).all_distinct(it => it.id)
      and (every one in old films { not has_id(old sill, one.id) }) {
    result is not none
  }

  sill.sort_by(it => it.id)
  if has_distinct_ids(films) and is_by_number(sill) and share_no_id(films, sill) {
    Stack { films, sill }
  } else {
    none
  }
}

// This finds only a film that's hanging.
pub fn Stack.film(self, id: FilmId) -> Film? {
  claim every it in @films { it.id != id or result == it }
  claim if result is some(found) { found.id == id and @films.has(found) }

  @films.first_where(it => it.id == id)
}

pub fn Stack.on_sill(self, id: FilmId) -> Film? {
  claim every it in @sill { it.id != id or result == it }
  claim if result is some(found) { found.id == id and @sill.has(found) }

  @sill.first_where(it => it.id == id)
}

pub fn Stack.anywhere(self, id: FilmId) -> Film? { @film(id) else @on_sill(id) }

pub fn Stack.place_of(self, id: FilmId) -> Size? {
  claim every place, it in @films { it.id != id or result == place }
  claim if result is some(place) { place < @films.size and @films[place].id == id }

  @films.find_where(it => it.id == id)
}

// Whether the two differ only in how their films are turned, ordered and locked, and which hang.
pub fn Stack.has_same_films_as(self, other: Stack) -> Bool {
  spec ours = @films + @sill
  spec theirs = other.films + other.sill
  claim result == (are_among(ours, theirs) and are_among(theirs, ours))
  claim result == (every id in 1..=7 { @anywhere(id)?.cut == other.anywhere(id)?.cut })

  every id in 1..=max_films { @anywhere(id)?.cut == other.anywhere(id)?.cut }
}

spec fn are_among(films: [Film], others: [Film]) -> Bool {
  every one in films {
    any other in others { other.id == one.id and other.cut == one.cut }
  }
}

// Whether this is a window of the puzzle that has this answer. It has as many hooks as the answer
// hangs films, and a sill only if the answer has spares.
pub fn Stack.fits(self, answer: Stack) -> Bool {
  @has_same_films_as(answer)
    and @films.size <= answer.films.size
    and (@sill.is_empty() or not answer.sill.is_empty())
}

// Whether the two differ only in their films' numbers.
pub spec fn Stack.is_renumbering_of(self, other: Stack) -> Bool {
  @films.map(unnumbered) == other.films.map(unnumbered)
    and is_permutation(@sill.map(unnumbered), other.sill.map(unnumbered))
}

pub spec fn unnumbered(held: Film) -> (Cut, Int) { (held.cut, held.turn) }

pub spec fn has_id(films: [Film], id: Int) -> Bool { films.any(it => it.id == id) }

// Turns one film clockwise by whole steps, unless it's locked, and leaves the rest as it was.
pub fn Stack.turn(edit self, id: FilmId, steps: Int) {
  claim @films.size == old @films.size
  claim every i, was in old @films {
    @films[i] == if was.id == id and not @locked.has(id) { was.turned(steps) } else { was }
  }

  claim @sill == old @sill and @locked == old @locked and @has_same_films_as(old self)

  if @locked.has(id) { return }
  place = @place_of(id) else return
  @films[place] = @films[place].turned(steps)
}

pub fn Stack.turned(self, id: FilmId, steps: Int) -> Stack {
  claim result.films
    == @films.map(was => if was.id == id and not @locked.has(id) { was.turned(steps) } else { was })
  claim result.sill == @sill and result.locked == @locked and result.has_same_films_as(self)

  var changed = self
  changed.turn(id, steps)
  changed
}

pub fn Stack.lock(edit self, id: FilmId) {
  claim @locked.has(id) == has_id(@films, id)
  claim every other: FilmId {
    other == id or @locked.has(other) == (old @locked).has(other)
  }

  claim @films == old @films and @sill == old @sill

  if @film(id) is not none { @locked.add(id) }
}

pub fn Stack.unlock(edit self, id: FilmId) {
  claim every other: FilmId {
    @locked.has(other) == (other != id and (old @locked).has(other))
  }

  claim @films == old @films and @sill == old @sill

  @locked.swap_remove(id)
}

// Slides one film out, and back in at another place. No film is lost, doubled or turned, and the
// others keep their order.
pub fn Stack.move(edit self, from: Size, to: Size) {
  require from < @films.size and to < @films.size
  claim @films.size == old @films.size
  claim @films[to] == (old @films)[from]
  claim without(@films, to) == without(old @films, from)
  claim is_permutation(@films, old @films)
  claim every id in 1..=max_films { @film(id) == (old self).film(id) }
  claim @sill == old @sill and @locked == old @locked

  moved = @films.remove(from)
  @films.insert(to, moved)
}

spec fn without(films: [Film], place: Size) -> [Film] {
  require place < films.size

  films[..place] + films[place + 1..]
}

// This unlocks the film. The others keep their order and their locks.
pub fn Stack.put_on_sill(edit self, id: FilmId) {
  claim match (old self).place_of(id) {
    some(place) => @films == without(old @films, place) and @on_sill(id) == (old @films)[place]
    none => self == old self
  }

  // Every film keeps its cut, its pin and its turn.
  claim every other in 1..=max_films { @anywhere(other) == (old self).anywhere(other) }
  claim every other: FilmId {
    @locked.has(other) == (other != id and (old @locked).has(other))
  }

  claim never panics

  @unlock(id)
  taken = @films.remove(@place_of(id) else return)
  @sill.insert(@sill.partition_point(it => it.id < id), taken)
}

// Takes a film from the sill, and puts it last in the stack.
pub fn Stack.hang(edit self, id: FilmId) {
  claim match (old self).on_sill(id) {
    some(taken) => @films == old @films + [taken]
    none => self == old self
  }

  // Every film keeps its cut, its pin and its turn.
  claim every other in 1..=max_films { @anywhere(other) == (old self).anywhere(other) }
  claim @locked == old @locked
  claim never panics

  proof @count_by_number()
  taken = @sill.remove(@sill.find_where(it => it.id == id) else return)
  @films.push(taken)
}

pub fn Stack.unused_id(self) -> FilmId? {
  for id in 1..=max_films {
    if @anywhere(id) is none { return id }
  }

  none
}

pub fn Stack.add(edit self, added: Film) {
  require @anywhere(added.id) is none

  @films.push(added)
}

pub fn Stack.remove(edit self, id: FilmId) {
  @unlock(id)
  if @place_of(id) is some(place) { _ = @films.remove(place) }
  if @sill.find_where(it => it.id == id) is some(place) { _ = @sill.remove(place) }
}

pub fn Stack.recut(edit self, id: FilmId, cut: Cut) {
  place = @place_of(id) else return
  @films[place].cut = cut
}
