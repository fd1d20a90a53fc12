// Chooses patches for a homemade sign, where a friend's near misses would show.
import ./angle { half_turn }
import ./band { Band }
import ./design { Design }
import ./pane { Pane }
import ./sign { Sign, Spot, measure }
import ./stack { Stack }

// `catches` has the index of each near miss that a patch here would refuse.
data Candidate { spot: Spot, wanted: Band, catches: List<Size> }

// Keeps marking the spot that catches the most misses. Once they're all caught, it marks each shade
// that has no patch yet, to give the friend some steps along the way.
pub fn mark_telling_spots(edit work: Design) {
  target = Sign(work.stack, work.spots)
  misses = near_misses(work.stack).filter(it => target.is_lit_by(it)).map(it => Pane(it))
  var candidates = survey(Pane(work.stack), misses)
  var shades = target.patches.map(patch => patch.band)
  loop {
    candidates.retain(it => work.can_mark(it.spot))
    candidates.retain(
      it => not it.catches.is_empty() or (it.wanted.high < 100 and not shades.has(it.wanted))
    )
    best = candidates.max_by(it => it.catches.size) else return
    work.mark(best.spot)
    shades.push(best.wanted)
    for edit other in candidates { other.catches.retain(miss => not best.catches.has(miss)) }
  }
}

// A film is a step out or upside down, or has changed places with the one before it.
fn near_misses(answer: Stack) -> List<Stack> {
  var misses = List<Stack>()
  for place, held in answer.films {
    for steps in [-1, 1, half_turn] { misses.push(answer.turned(held.id, steps)) }

    if place == 0 { continue }
    var swapped = answer
    swapped.move(place, place - 1)
    misses.push(swapped)
  }

  misses
}

// Tries a grid of spots, and leaves out those that an edge crosses.
fn survey(pane: Pane, misses: [Pane]) -> List<Candidate> {
  var candidates = List<Candidate>()
  for y in -90..91 by 6 {
    for x in -90..91 by 6 {
      spot = Spot(x, y)
      reading = measure(pane, spot)
      if reading.darkest != reading.brightest { continue }
      wanted = Band.around(reading.darkest, reading.brightest)
      var catches = List<Size>()
      for i, miss in misses {
        if not wanted.has(miss.brightness_at(spot.point())) { catches.push(i) }
      }

      candidates.push(Candidate { spot, wanted, catches })
    }
  }

  candidates
}
