// A stack as it lies on the glass, which can say how bright any spot is.
import ./angle { Gap, Grain, gap_between }
import ./film { Film }
import ./light { Brightness }
import ./plane { Point, encloses }
import ./stack { Stack }

pub data Layer { film: Film, outline: List<Point> }
pub data Pane { layers: List<Layer> }

// What one film does to the light at a spot. The first film there has no gap.
pub data Stage { film: Film, gap: Gap?, light: Brightness }

pub fn Pane.new(stack: Stack) -> Pane {
  claim result.layers.map(layer => layer.film) == stack.films

  Pane { layers: stack.films.map(it => Layer { film: it, outline: it.outline() }) }
}

pub fn Pane.films_at(self, spot: Point) -> List<Film> {
  claim result == @layers.filter(layer => encloses(layer.outline, spot)).map(layer => layer.film)

  var films = List<Film>()
  for layer in @layers {
    if encloses(layer.outline, spot) { films.push(layer.film) }
  }

  films
}

pub fn Pane.brightness_at(self, spot: Point) -> Brightness {
  // Films are consecutive at a spot if no film between them covers it.
  spec met = @films_at(spot)
  claim result == light.through(grains_of(met))
  claim (result == 0)
    == (any i in 1..met.size { light.are_crossed(met[i - 1].grain(), met[i].grain()) })

  light.through(grains_of(@films_at(spot)))
}

// The side view of a spot: each film that covers it, and the light that's left after that film.
pub fn Pane.stages_at(self, spot: Point) -> List<Stage> {
  claim result.map(stage => stage.film) == @films_at(spot)
  claim (result.last()?.light else light.daylight) == @brightness_at(spot)

  // The first film halves the daylight. Each later one shows its angle to the film before it, and
  // leaves that angle's share of the light which that film left.
  claim if result.first() is some(first) { first.gap is none and first.light == 500_000 }
  claim every i in 1..result.size { follows(result[i - 1], result[i]) }

  films = @films_at(spot)
  grains = grains_of(films)
  List.filled_by(films.size, i => Stage {
    film: films[i],
    gap: if i > 0 { gap_between(grains[i - 1], grains[i]) } else { none },
    light: light.through(grains[..i + 1]),
  })
}

spec fn follows(before: Stage, stage: Stage) -> Bool {
  gap = gap_between(before.film.grain(), stage.film.grain())
  stage.gap == gap and stage.light == light.dimmed(before.light, gap)
}

fn grains_of(films: [Film]) -> List<Grain> {
  claim result.size == films.size and (every i, it in films { result[i] == it.grain() })

  films.map(it => it.grain())
}

// Whether these have the same outlines and grains, in the same order.
pub spec fn look_alike(ours: [Layer], theirs: [Layer]) -> Bool {
  ours.size == theirs.size
    and (every i, it in ours {
      identical(it.outline, theirs[i].outline) and it.film.grain() == theirs[i].film.grain()
    })
}

pub proof fn alike_panes_give_equal_light(one: Pane, other: Pane, spot: Point) {
  require look_alike(one.layers, other.layers)
  claim one.brightness_at(spot) == other.brightness_at(spot)

  alike_layers_give_equal_grains(one.layers, other.layers, spot)

  // Each pane's light comes from just those grains.
  prove grains_of(one.films_at(spot)) == grains_met(one.layers, spot)
  prove grains_of(other.films_at(spot)) == grains_met(other.layers, spot)
}

spec fn grains_met(layers: [Layer], spot: Point) -> [Grain] {
  layers.filter(layer => encloses(layer.outline, spot)).map(layer => layer.film.grain())
}

proof fn alike_layers_give_equal_grains(ours: [Layer], theirs: [Layer], spot: Point) {
  require look_alike(ours, theirs)
  claim grains_met(ours, spot) == grains_met(theirs, spot)

  if ours.size > 0 {
    alike_layers_give_equal_grains(ours[..ours.size - 1], theirs[..ours.size - 1], spot)
  }
}
