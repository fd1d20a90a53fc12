// Why hints lead to a lit sign: each one lights it, or leaves less to be done.
part of hint

spec fn hangs_right_films(window: Stack, answer: Stack) -> Bool {
  every id in 1..=7 { window.film(id)?.cut == answer.film(id)?.cut }
}

// How many films are hanging and shouldn't be, or should be and aren't.
spec fn exchanges_left(window: Stack, answer: Stack) -> Int {
  count_ids(id => has_id(window.films, id) != has_id(answer.films, id))
}

spec fn is_spare(held: Film, answer: Stack) -> Bool { answer.film(held.id) is none }

// The first spare in the stack goes to the sill. If there's none, the missing film with the lowest
// number is hung.
spec fn is_first_exchange(offered: Hint, answer: Stack, window: Stack) -> Bool {
  match offered {
    :put_on_sill(spare) => any place, held in window.films {
      held == spare
        and is_spare(held, answer)
        and (every i in 0..place { not is_spare(window.films[i], answer) })
    }
    :hang(missing) => window.sill.has(missing)
      and not is_spare(missing, answer)
      and (every held in window.films { not is_spare(held, answer) })
      and (every other in window.sill { other.id >= missing.id or is_spare(other, answer) })
    else => false
  }
}

spec fn looks_right(cut: Cut, turn: Int, wanted: Int) -> Bool {
  turn == wanted or (cut.shape.is_reversible and (turn - wanted).abs() == 12)
}

// A film may be turned once until it looks right, and once more if it's then upside down.
spec fn turns_needed(held: Film, answer: Stack) -> Int {
  claim 0 <= result <= 2

  wanted = answer.film(held.id) else return 0
  if held.turn == wanted.turn {
    0
  } else if looks_right(held.cut, held.turn, wanted.turn) {
    1
  } else {
    2
  }
}

spec fn turns_left(window: Stack, answer: Stack) -> Int {
  window.films.sum(held => turns_needed(held, answer))
}

// Whether the window's first `count` films are the answer's.
spec fn are_in_place(answer: Stack, window: Stack, count: Int) -> Bool {
  count <= answer.films.size
    and count <= window.films.size
    and (every i in 0..count { window.films[i].id == answer.films[i].id })
}

spec fn is_first_misplaced(wanted: Film, place: Size, answer: Stack, window: Stack) -> Bool {
  are_in_place(answer, window, place)
    and answer.films.get(place) == wanted
    and window.place_of(wanted.id) != place
}

spec fn is_helpful(offered: Hint, target: Sign, window: Stack) -> Bool {
  if not hangs_right_films(window, target.answer) {
    return is_first_exchange(offered, target.answer, window)
  }

  match offered {
    :put_on_sill(_) | :hang(_) => false
    :turn(held, steps) => window.films.has(held)
      and turns_needed(held.turned(steps), target.answer) < turns_needed(held, target.answer)
    :move(held, place) => target.is_lit_by(offered.applied_to(window))
      or is_first_misplaced(held, place, target.answer, window)
  }
}

proof fn nothing_is_left_to_change(target: Sign, window: Stack) {
  spec answer = target.answer
  claim if hangs_right_films(window, answer)
      and are_in_place(answer, window, answer.films.size)
      and (every held in window.films { answer.film(held.id)?.turn == held.turn }) {
    window.films == answer.films and target.is_lit_by(window)
  }
}

proof fn no_film_is_left_over(answer: Stack, window: Stack) {
  require hangs_right_films(window, answer) and are_in_place(answer, window, window.films.size)
  claim answer.films.size == window.films.size
}

proof fn a_turn_leaves_fewer_turns(held: Film, steps: Int, target: Sign, window: Stack) {
  require is_helpful(:turn(held, steps), target, window)

  spec after = Hint.turn(held, steps).applied_to(window)
  claim turns_left(after, target.answer) < turns_left(window, target.answer)
  claim every i, was in window.films { after.films[i].id == was.id }

  if window.films.find(held) is some(at) {
    prove after.films == window.films.with_item_at(at, held.turned(steps))
  }
}

proof fn a_move_settles_one_more_film(wanted: Film, place: Size, answer: Stack, window: Stack) {
  require hangs_right_films(window, answer) and is_first_misplaced(wanted, place, answer, window)

  spec after = Hint.move(wanted, place).applied_to(window)
  claim are_in_place(answer, after, place + 1)
  claim turns_left(after, answer) == turns_left(window, answer)
}

proof fn a_hook_is_free(missing: Film, answer: Stack, window: Stack) {
  require is_first_exchange(:hang(missing), answer, window)
  claim window.films.size < answer.films.size

  window.count_by_number()
  answer.count_by_number()
  prove every id in 1..=7 {
    if has_id(window.films, id) { has_id(answer.films, id) }
  }

  prove has_id(answer.films, missing.id) and not has_id(window.films, missing.id)
}

proof fn an_exchange_leaves_one_fewer(offered: Hint, answer: Stack, window: Stack) {
  require is_first_exchange(offered, answer, window)
  claim exchanges_left(offered.applied_to(window), answer) == exchanges_left(window, answer) - 1

  one_film_is_put_right(offered.subject().id, answer, window, offered.applied_to(window))
}

proof fn one_film_is_put_right(moved: Int, answer: Stack, before: Stack, after: Stack) {
  require 1 <= moved <= 7 and has_id(before.films, moved) != has_id(answer.films, moved)
  require every id in 1..=7 {
    (has_id(after.films, id) != has_id(before.films, id)) == (id == moved)
  }

  claim exchanges_left(after, answer) == exchanges_left(before, answer) - 1
}

proof fn each_film_needs_one_exchange_at_most(answer: Stack, window: Stack) {
  require window.fits(answer)
  claim 0 <= exchanges_left(window, answer) <= answer.films.size + answer.sill.size
  claim (exchanges_left(window, answer) == 0) == hangs_right_films(window, answer)
  claim if answer.sill.is_empty() { hangs_right_films(window, answer) }

  answer.count_by_number()
  prove every id in 1..=7 {
    if has_id(window.films, id) { has_id(answer.films, id) or has_id(answer.sill, id) }
  }

  prove every id in 1..=7 {
    (has_id(window.films, id) == has_id(answer.films, id))
      == (window.film(id)?.cut == answer.film(id)?.cut)
  }
}

// From any window of any sign's puzzle, hints light it. They take at most one for each film to hang
// the right ones, or none without spares, and then three for each that hangs. Nothing calls this,
// which is here to be proved.
pub fn hints_light_the_sign(target: Sign, muddled: Stack) -> Bool {
  require muddled.fits(target.answer)
  claim result
  claim never panics
  claim terminates

  answer = target.answer
  allowed = if answer.sill.is_empty() { 0 } else { answer.films.size + answer.sill.size }
  var window = muddled
  proof each_film_needs_one_exchange_at_most(answer, window)
  for taken in 0..allowed {
    invariant window.fits(answer) and taken + exchanges_left(window, answer) <= allowed

    offered = next_hint(target, window) else return target.is_lit_by(window)
    if offered is :turn(_, _) | :move(_, _) { return turns_and_moves_light_it(target, window) }
    proof an_exchange_leaves_one_fewer(offered, answer, window)
    window = offered.applied_to(window)
  }

  proof each_film_needs_one_exchange_at_most(answer, window)
  turns_and_moves_light_it(target, window)
}

fn turns_and_moves_light_it(target: Sign, muddled: Stack) -> Bool {
  proved require muddled.fits(target.answer) and hangs_right_films(muddled, target.answer)
  claim result
  claim never panics
  claim terminates

  var window = muddled
  spec var settled = 0
  for taken in 0..3 * muddled.films.size {
    invariant window.fits(target.answer) and hangs_right_films(window, target.answer)
    invariant window.films.size == muddled.films.size

    // Each hint so far has either saved a turn, or settled one more film at the front of the stack.
    invariant target.is_lit_by(window)
      or (settled >= 0
        and are_in_place(target.answer, window, settled)
        and taken + turns_left(window, target.answer) <= 2 * muddled.films.size + settled)

    offered = next_hint(target, window) else break
    proof if not target.is_lit_by(offered.applied_to(window)) {
      match offered {
        :put_on_sill(_) | :hang(_) => {}
        :turn(held, steps) => a_turn_leaves_fewer_turns(held, steps, target, window)
        :move(wanted, place) => {
          a_move_settles_one_more_film(wanted, place, target.answer, window)
          prove settled <= place
        }
      }
    }

    window = offered.applied_to(window)
    spec settled = if offered is :move(_, place) { place + 1 } else { settled }
  }

  proof if not target.is_lit_by(window) {
    // After that many hints, every film is settled and no turn is left.
    prove settled == window.films.size and turns_left(window, target.answer) == 0
    no_film_is_left_over(target.answer, window)
    nothing_is_left_to_change(target, window)
  }

  target.is_lit_by(window)
}
