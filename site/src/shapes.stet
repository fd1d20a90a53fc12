// The shapes that a film can be cut in. Each is drawn upright, with its pin at the origin, and
// reaches about 100 units from there.
import json { Json }
import ./plane { Point, ring }

// A shape is reversible if half a turn leaves its outline as it was.
pub table Shape | label: Str | is_reversible: Bool {
  disc          | "Disc"     | true
  bead          | "Bead"     | false
  sun           | "Sun"      | true
  moon          | "Moon"     | false
  star          | "Star"     | false
  heart         | "Heart"    | false
  leaf          | "Leaf"     | true
  petal         | "Petal"    | false
  square        | "Square"   | true
  sail          | "Sail"     | false
  hull          | "Hull"     | false
  cup           | "Cup"      | false
  wisp          | "Wisp"     | false
  fish          | "Fish"     | false
  house         | "House"    | false
  door          | "Door"     | false
  tower         | "Tower"    | false
  beam          | "Beam"     | true
  wing          | "Wing"     | false
  cat           | "Cat"      | false
}

pub Shape is Json

pub fn Shape.outline(self) -> List<Point> {
  match self {
    :disc => ring(Point(0, 0), 100, 96)
    :bead => ring(Point(0, -60), 40, 48)
    :sun => spikes(12, 76)
    :star => spikes(5, 48)
    :moon => cut([
      :corner(38, -92), :bend(0, -108), :bend(-71, -79), :bend(-108, 0), :bend(-71, 79),
      :bend(0, 108), :corner(38, 92), :bend(-34, 58), :bend(-34, -58),
    ])
    :heart => cut_folded([
      :corner(0, -44), :bend(14, -82), :bend(70, -84), :bend(102, -34), :bend(76, 30),
      :corner(0, 92),
    ])
    :leaf => cut_folded([:corner(0, -100), :bend(44, -52), :bend(44, 52), :corner(0, 100)])
    :petal => cut_folded([:corner(0, -100), :bend(25, -74), :bend(23, -24), :corner(0, 0)])
    :square => cut_folded([:corner(0, -70), :corner(70, -70), :corner(70, 70), :corner(0, 70)])
    :sail => cut([:corner(0, -100), :bend(48, -62), :corner(58, 0), :corner(0, 0)])
    :hull => cut_folded([
      :corner(0, -14), :bend(60, -14), :corner(100, -24), :bend(84, 24), :corner(46, 26),
      :corner(0, 26),
    ])
    :cup => cut(cup)
    :wisp => cut([
      :corner(6, -100), :bend(-8, -76), :bend(34, -34), :corner(-4, 0), :bend(8, -28),
      :bend(-36, -68),
    ])
    :fish => cut_folded([
      :corner(0, -100), :bend(46, -70), :bend(50, 0), :corner(10, 52), :bend(36, 66),
      :corner(42, 96), :corner(0, 80),
    ])
    :house => cut(house)
    :door => cut_folded([
      :corner(0, -100), :bend(30, -100), :corner(30, -68), :corner(30, 0), :corner(0, 0),
    ])
    :tower => cut_folded([
      :corner(0, -24), :corner(16, -10), :corner(10, -10), :corner(10, 9), :corner(17, 9),
      :corner(17, 15), :corner(12, 15), :corner(23, 97), :corner(0, 97),
    ])
    :beam => cut_folded([
      :corner(0, -100), :bend(14, -100), :corner(27, -96), :corner(4, 0), :corner(27, 96),
      :bend(14, 100), :corner(0, 100),
    ])
    :wing => cut_folded([:corner(0, -100), :bend(40, -100), :bend(48, -52), :corner(0, 0)])
    :cat => cut_folded([
      :corner(0, -50), :bend(14, -50), :corner(28, -46), :bend(46, -74), :corner(70, -84),
      :bend(82, -52), :corner(76, -18), :bend(100, 30), :bend(56, 74), :corner(0, 74),
    ])
  }
}

// The scissors pass through a corner, but only curve toward a bend.
type Node = corner(F64, F64) | bend(F64, F64)

// The cut goes in along the top of the handle, round its hole, and out again the same way.
const cup: List<Node> = [
  :corner(-66, -46), :corner(66, -46), :corner(65, -36), :bend(104, -42), :bend(102, 14),
  :corner(52, 18),
  :corner(58, 4), :bend(88, 2), :bend(90, -28), :corner(64, -23), :corner(58, 4), :corner(52, 18),
  :bend(44, 34), :corner(30, 42), :corner(84, 42), :bend(74, 58), :corner(44, 58),
  :corner(-44, 58), :bend(-74, 58), :corner(-84, 42), :corner(-30, 42), :bend(-66, 20),
]

const house: List<Node> = [
  :corner(0, -92), :corner(34, -60), :corner(34, -80), :corner(52, -80), :corner(52, -43),
  :corner(88, -10), :corner(66, -10), :corner(66, 74), :corner(-66, 74), :corner(-66, -10),
  :corner(-88, -10),
]

fn Node.point(self) -> Point {
  match self {
    :corner(x, y) | :bend(x, y) => Point(x, y)
  }
}

fn Node.mirrored(self) -> Node {
  match self {
    :corner(x, y) => :corner(-x, y)
    :bend(x, y) => :bend(-x, y)
  }
}

// Cuts a shape as if from folded paper. The nodes give its right half, and start and end on the
// fold.
fn cut_folded(half: [Node]) -> List<Point> {
  cut(half + half[1..half.size - 1].reversed().map(node => node.mirrored()))
}

fn cut(nodes: [Node]) -> List<Point> {
  var outline = List<Point>()
  for i, node in nodes {
    here = node.point()
    if node is :corner(_, _) {
      outline.push(here)
    } else {
      before = nodes[(i - 1).floor_mod(nodes.size)]
      after = nodes[(i + 1) % nodes.size]
      outline.append(curve(end_of_bend(here, before), here, end_of_bend(here, after)))
    }
  }

  outline
}

// Two bends in a row meet halfway, which leaves no kink between them.
fn end_of_bend(bend: Point, neighbor: Node) -> Point {
  if neighbor is :corner(_, _) { neighbor.point() } else { (bend + neighbor.point()) * 0.5 }
}

// A quadratic Bézier curve, without its last point.
fn curve(from: Point, toward: Point, to: Point) -> List<Point> {
  pieces = 12
  List.filled_by(pieces, i => {
    t = F64(i) / F64(pieces)
    from * ((1.0 - t) * (1.0 - t)) + toward * (2.0 * t * (1.0 - t)) + to * (t * t)
  })
}

fn spikes(count: Size, valley: F64) -> List<Point> {
  var outline = ring(Point(0, 0), 100, 2 * count)
  for i in 1..outline.size by 2 { outline[i] = outline[i] * (valley / 100.0) }
  outline
}

test "a shape says that it's reversible only if half a turn leaves it the same" {
  shape = Shape.all[each(0..Shape.all.size)]
  outline = shape.outline()
  has_opposites = outline.all(a => outline.any(b => b.distance_to(a * -1.0) < 0.01))
  expect shape.is_reversible == has_opposites
}
