// Why hints lead to a lit sign: each one lights it, or leaves less to be done.
part of hint

spec fn looks_right(cut: Cut, turn: Int, wanted: Int) -> Bool {
  turn == wanted or (cut.shape.is_reversible and (turn - wanted).abs() == 12)
}

// A film may be turned once until it looks right, and once more if it's then upside down.
spec fn turns_needed(held: Film, answer: Stack) -> Int {
  claim 0 <= result <= 2

  wanted = answer.film(held.id) else return 0
  if held.turn == wanted.turn {
    0
  } else if looks_right(held.cut, held.turn, wanted.turn) {
    1
  } else {
    2
  }
}

spec fn turns_left(window: Stack, answer: Stack) -> Int {
  window.films.sum(held => turns_needed(held, answer))
}

// Whether the window's first `count` films are the answer's.
spec fn are_in_place(answer: Stack, window: Stack, count: Int) -> Bool {
  count <= answer.films.size
    and count <= window.films.size
    and (every i in 0..count { window.films[i].id == answer.films[i].id })
}

spec fn is_first_misplaced(wanted: Film, place: Size, answer: Stack, window: Stack) -> Bool {
  are_in_place(answer, window, place)
    and answer.films.get(place) == wanted
    and window.place_of(wanted.id) != place
}

spec fn is_helpful(offered: Hint, target: Sign, window: Stack) -> Bool {
  match offered {
    :put_on_sill(held) => window.films.has(held) and target.answer.film(held.id) is none
    :hang(held) => window.sill.has(held) and target.answer.films.any(it => it.id == held.id)
    :turn(held, steps) => window.films.has(held)
      and turns_needed(held.turned(steps), target.answer) < turns_needed(held, target.answer)
    :move(held, place) => target.is_lit_by(offered.applied_to(window))
      or is_first_misplaced(held, place, target.answer, window)
  }
}

proof fn nothing_is_left_to_change(target: Sign, window: Stack) {
  spec answer = target.answer
  claim if window.has_same_films_as(answer)
      and are_in_place(answer, window, answer.films.size)
      and (every held in window.films { answer.film(held.id)?.turn == held.turn }) {
    window == answer
  }
}

proof fn no_film_is_left_over(answer: Stack, window: Stack) {
  require window.has_same_films_as(answer) and are_in_place(answer, window, window.films.size)
  claim answer.films.size == window.films.size
}

proof fn a_turn_leaves_fewer_turns(held: Film, steps: Int, target: Sign, window: Stack) {
  require is_helpful(:turn(held, steps), target, window)

  spec after = Hint.turn(held, steps).applied_to(window)
  claim turns_left(after, target.answer) < turns_left(window, target.answer)
  claim every i, was in window.films { after.films[i].id == was.id }

  if window.films.find(held) is some(at) {
    prove after.films == window.films.with_item_at(at, held.turned(steps))
  }
}

proof fn a_move_settles_one_more_film(wanted: Film, place: Size, answer: Stack, window: Stack) {
  require window.has_same_films_as(answer) and is_first_misplaced(wanted, place, answer, window)

  spec after = Hint.move(wanted, place).applied_to(window)
  claim are_in_place(answer, after, place + 1)
  claim turns_left(after, answer) == turns_left(window, answer)
}

// From any muddle of any sign's films, hints light it, in at most three for each film. Nothing
// calls this, which is here to be proved.
pub fn hints_light_the_sign(target: Sign, muddled: Stack) -> Bool {
  require muddled.has_same_films_as(target.answer)
  claim result
  claim never panics
  claim terminates

  var window = muddled
  spec var settled = 0
  for taken in 0..3 * muddled.films.size {
    invariant window.has_same_films_as(target.answer) and window.films.size == muddled.films.size

    // Each hint so far has either saved a turn, or settled one more film at the front of the stack.
    invariant target.is_lit_by(window)
      or (settled >= 0
        and are_in_place(target.answer, window, settled)
        and taken + turns_left(window, target.answer) <= 2 * muddled.films.size + settled)

    offered = next_hint(target, window) else break
    proof if not target.is_lit_by(offered.applied_to(window)) {
      match offered {
        :put_on_sill(_) | :hang(_) => {}
        :turn(held, steps) => a_turn_leaves_fewer_turns(held, steps, target, window)
        :move(wanted, place) => {
          a_move_settles_one_more_film(wanted, place, target.answer, window)
          prove settled <= place
        }
      }
    }

    window = offered.applied_to(window)
    spec settled = if offered is :move(_, place) { place + 1 } else { settled }
  }

  proof if not target.is_lit_by(window) {
    // After that many hints, every film is settled and no turn is left.
    prove settled == window.films.size and turns_left(window, target.answer) == 0
    no_film_is_left_over(target.answer, window)
    nothing_is_left_to_change(target, window)
  }

  target.is_lit_by(window)
}
