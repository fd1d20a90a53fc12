// A homemade sign, which travels inside a link and arrives as a puzzle.
import codec
import json { Json }
import random
import ./angle { full_turn }
import ./deal { deal }
import ./design { Draft }
import ./film { Film }
import ./pane { Pane }
import ./puzzle { Puzzle }
import ./sign { Sign, Spot }
import ./stack { Stack }

pub const max_note_length = 120

pub type Note = Text where it.char_count() <= max_note_length

pub data Postcard is Json { design: Draft, note: Note }

// A link for a friend, or why there's none.
pub type Offer = link(code: Text) | on_edges(spots: List<Spot>) | no_puzzle

pub fn Postcard.offer(self) -> Offer {
  spec uneven = @design.spots.filter(it => it.is_on_edge(Pane(@design.stack)))
  claim match result {
    :on_edges(named) => not uneven.is_empty() and named == uneven
    :no_puzzle => uneven.is_empty() and @puzzle() is none
    :link(code) => uneven.is_empty() and @puzzle() is not none and code == @code()
  }

  // No friend is asked for a band that's more than three percentage points wide.
  claim if result is :link(_) and @puzzle() is some(made) {
    every patch in made.sign.patches { patch.band.high - patch.band.low <= 3 }
  }

  pane = Pane(@design.stack)
  on_edges = @design.spots.filter(it => it.is_on_edge(pane))
  if not on_edges.is_empty() { return :on_edges(on_edges) }
  if @puzzle() is none { :no_puzzle } else { :link(@code()) }
}

// This is private, so that every link comes from `offer`.
fn Postcard.code(self) -> Text { codec.base64_url(json.encode(self)) }

// Reading tests every limit of the types, so a damaged or forged link can't break a rule.
pub fn Postcard.from_code(code: Str) -> Postcard? {
  bytes = try codec.from_base64(code)
  json.try_decode<Postcard>(try bytes.utf8())
}

// This is none if no way was found to put the sign out, as when it has no patches.
pub fn Postcard.puzzle(self) -> Puzzle? {
  spec sent = @design.stack
  spec sent_sign = Sign(sent, @design.spots)
  claim if result is some(made) { not made.sign.is_lit_by(made.start) }
  claim if result is some(made) {
    made.sign.patches == sent_sign.patches and made.sign.patches.map(it => it.spot) == @design.spots
  }

  claim if sent.sill.is_empty() {
    match result {
      some(made) => made.sign.answer == sent
      none => survives_every_turn(sent_sign)
    }
  }

  // With spares, the friend begins with a bare window, and the sender's films with new numbers.
  claim if not sent.sill.is_empty() { (result is none) == sent_sign.is_lit_by(Stack()) }
  claim if not sent.sill.is_empty() and result is some(made) {
    made.start.films.is_empty() and made.sign.answer.is_renumbering_of(sent)
  }

  if @design.stack.sill.is_empty() {
    target = Sign(@design.stack, @design.spots)
    start = try (muddle(target) else spoiled_by_one_turn(target))
    return @worded(target, start, muddle_tip)
  }

  dealt = deal(@design.stack)
  proof sign.numbers_change_no_light(dealt.answer, sent, @design.spots)
  target = Sign(dealt.answer, @design.spots)
  if target.is_lit_by(dealt.start) { none } else { @worded(target, dealt.start, sill_tip) }
}

const muddle_tip =
  "Drag the films to turn them, and reorder the stack, until your window matches theirs."

const sill_tip =
  "Not every film on the sill is in their window. Hang the right ones, then turn and reorder them."

fn Postcard.worded(self, take target: Sign, take start: Stack, tip: Str) -> Puzzle {
  proved require start.fits(target.answer) and start.locked.is_empty()

  Puzzle(
    target,
    start,
    title: "A sign for you",
    note: if @note.is_blank() { "I cut this one myself. Can you light it?" } else { @note },
    tip: tip,
    reply: "Message received!",
  )
}

spec fn survives_every_turn(target: Sign) -> Bool {
  every held in target.answer.films {
    every steps in 1..24 { target.is_lit_by(target.answer.turned(held.id, steps)) }
  }
}

// The seed is fixed, so that the sender can try the very puzzle that the friend will get.
fn muddle(target: Sign) -> Stack? {
  proved require target.answer.sill.is_empty()
  claim if result is some(muddled) { muddled.fits(target.answer) }
  claim if result is some(muddled) { not target.is_lit_by(muddled) }

  var rng = random.new(1)
  for _ in 0..20 {
    var films = List<Film>()
    for at, held in target.answer.films {
      invariant films.size == at
      invariant every i, it in films {
        it.id == target.answer.films[i].id and it.cut == target.answer.films[i].cut
      }

      films.push(held.turned(1 + rng.below(full_turn - 1)))
    }

    rng.shuffle(edit films)
    muddled = try Stack.of_films(films)
    if not target.is_lit_by(muddled) { return muddled }
  }

  none
}

// Random muddles may all miss a patch that a film covers at just one of its turns.
fn spoiled_by_one_turn(target: Sign) -> Stack? {
  claim match result {
    some(spoiled) => spoiled.fits(target.answer) and not target.is_lit_by(spoiled)
    none => survives_every_turn(target)
  }

  for held in target.answer.films {
    for steps in 1..full_turn {
      tried = target.answer.turned(held.id, steps)
      if not target.is_lit_by(tried) { return tried }
    }
  }

  none
}
