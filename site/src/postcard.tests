import ./design { Design }
import ./film { Cut, FilmId }
import ./samples { disc, stack_of, star_and_spare_heart, with_on_sill }
import ./sign { Spot }

test "any sign comes back from its link, with the films to light it" (
  cuts: List<Cut>,
  spots: List<Spot>,
  note: Note,
) {
  films = stack_of(cuts[..min(cuts.size, 7)])
  sent = Postcard { design: Design { stack: films, spots: spots[..min(spots.size, 8)] }, note }
  expect Postcard.from_code(sent.code()) == sent
  if sent.puzzle() is some(made) {
    expect made.start.has_same_films_as(films) and made.sign.is_lit_by(films)
  }
}

fn card(spot: Spot) -> Postcard {
  Postcard { design: Design { stack: stack_of([disc(0), disc(3)]), spots: [spot] }, note: "" }
}

test "a sign that no turn can put out isn't a puzzle" {
  expect card(Spot(0, 0)).puzzle() is not none
  expect card(Spot(90, 90)).puzzle() is none
}

test "a forged link is refused" {
  (honest, forged) = each(
    (`"turn":0`, `"turn":0.5`),
    (`"turn":0`, `"turn":24`),
    (`"id":2`, `"id":1`),
    (`"radius":50`, `"radius":5000`),
    (`"disc"`, `"dragon"`),
    (`"id":2`, `"id":8`),
    (`"grain":3`, `"grain":12`),
    (`"radius":50,"x":0`, `"radius":50,"x":81`),
    (`"spots":[{"x":0`, `"spots":[{"x":97`),
    (`"films":`, `"locked":[1],"films":`),
  )
  text = json.encode(card(Spot(0, 0)))
  expect Postcard.from_code(codec.base64_url(text)) is not none
  expect Postcard.from_code(codec.base64_url(text.replace(honest, forged))) is none
}

test "a link may have eight patches and a note of 120 letters, but no more" {
  (patches, letters, is_good) = each((8, 120, true), (9, 120, false), (8, 121, false))
  text = json.encode(card(Spot(0, 0)))
    .replace(`"spots":[`, `"spots":[` + `{"x":20,"y":0},`.repeat(patches - 1))
    .replace(`"note":"`, `"note":"` + "ü".repeat(letters))
  expect (Postcard.from_code(codec.base64_url(text))?.puzzle() is not none) == is_good
}

test "a link that's cut short anywhere is torn, and never opens as another sign" {
  link = card(Spot(0, 0)).code()
  for size in 0..link.size { expect Postcard.from_code(link[..size]) is none }
}

test "a sign that only one turn puts out is still a puzzle" {
  // The patch is on bare glass, where the petal lies after a quarter turn.
  stack = stack_of([Cut { shape: :petal, radius: 96 }])
  expect Postcard { design: Design { stack, spots: [Spot(88, 0)] }, note: "" }.puzzle() is not none
}

test "a patch on an edge stops the link, even of a sign that isn't a puzzle" {
  expect card(Spot(0, 0)).offer() == :link(card(Spot(0, 0)).code())
  expect card(Spot(90, 90)).offer() == :no_puzzle
  expect card(Spot(50, 0)).offer() == :on_edges([Spot(50, 0)])

  lone = Postcard { design: Design { stack: stack_of([disc(0)]), spots: [Spot(50, 0)] }, note: "" }
  expect lone.puzzle() is none and lone.offer() == :on_edges([Spot(50, 0)])
}

test "any sign with spares comes back from its link, and asks for the sender's light" (
  cuts: List<Cut>,
  spares: List<FilmId>,
  spots: List<Spot>,
) {
  films = with_on_sill(stack_of([disc(0)] + cuts[..min(cuts.size, 6)]), spares + [1])
  design = Design { stack: films, spots: spots[..min(spots.size, 8)] }
  sent = Postcard { design, note: "" }
  expect Postcard.from_code(sent.code()) == sent

  wanted = Sign(films, design.spots)
  expect (sent.puzzle() is none) == wanted.patches.all(it => it.band.high == 100)
  made = sent.puzzle() else return
  expect made.sign.patches == wanted.patches
  expect made.sign.answer.films.map(it => (it.cut, it.turn))
    == films.films.map(it => (it.cut, it.turn))
  expect made.start.sill.map(it => Int(it.id))
    == List.filled_by(films.films.size + films.sill.size, i => i + 1)
}

test "a sign with spares isn't a puzzle if a bare window lights it, and an edge is refused first" {
  var sent = Postcard { design: Design { stack: star_and_spare_heart() }, note: "" }
  expect sent.offer() == :no_puzzle
  sent.design.spots = [Spot(90, 90)]
  expect sent.offer() == :no_puzzle
  sent.design.spots = [Spot(90, 90), Spot(90, 0)]
  expect sent.offer() == :on_edges([Spot(90, 0)])
  sent.design.spots = [Spot(90, 90), Spot(70, 0)]
  expect sent.offer() == :link(sent.code())
}
