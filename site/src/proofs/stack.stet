// How the prover counts a stack's films, by their numbers.
part of stack

// How many of the seven numbers pass this test. It's written out so that the prover can count.
pub spec fn count_ids(passes: fn(Int) -> Bool) -> Int {
  Int(passes(1))
    + Int(passes(2))
    + Int(passes(3))
    + Int(passes(4))
    + Int(passes(5))
    + Int(passes(6))
    + Int(passes(7))
}

// Films have different numbers, so they can be counted by those.
pub proof fn Stack.count_by_number(self) {
  claim @films.size == count_ids(id => has_id(@films, id))
  claim @sill.size == count_ids(id => has_id(@sill, id))
  claim @films.size + @sill.size <= max_films

  // Neither list has a number twice.
  count_distinct(@films)
  count_distinct(@sill)
}

proof fn count_distinct(films: [Film]) {
  require has_distinct_ids(films)
  claim films.size == count_ids(id => has_id(films, id))

  if films.last() is some(last) {
    spec others = films[..films.size - 1]
    count_distinct(others)
    prove not has_id(others, last.id)
    prove every id in 1..=7 { has_id(films, id) == (has_id(others, id) or id == last.id) }
  }
}
