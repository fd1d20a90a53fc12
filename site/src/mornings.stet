// The neighbor's eighteen signs. Each lists its films in an order that lights it.
import ./puzzle { Morning, Puzzle, piece }
import ./sign { Spot }

pub const neighbor = "Mina"

pub const count = 18

pub type MorningNumber = Int where 1 <= it <= count

pub fn numbered(number: MorningNumber) -> Puzzle {
  claim never panics
  claim terminates

  puzzles[number - 1]
}

// The build makes these, so a morning that's written wrongly can't reach a player.
const puzzles = all.map(it => it.puzzle())

const all: List<Morning> = [
  heart,
  boat,
  star,
  home,
  tea,
  fish,
  moon,
  cat,
  butterfly,
  lighthouse,
  lotus,
  sunrise,
  eye,
  balloon,
  windmill,
  candle,
  snail,
  clover,
]

const heart = Morning {
  title: "Good morning",
  note: "You're new on the street! I left some films on your step. Can you say this back to me?",
  tip: "Drag the heart round until your window matches Mina's. Its grain turns with it, and two crossed grains let no light through.",
  reply: "There you are! Same time tomorrow?",
  pieces: [
    piece(1, :disc, radius: 90, turn: 9, grain: 0),
    piece(2, :heart, radius: 64, grain: 6, askew: -4),
  ],
  spots: [Spot(0, -44), Spot(-52, -18), Spot(52, -18)],
}

const boat = Morning {
  title: "Fair winds",
  note: "There's a breeze on the harbor. Come and watch the boats with me.",
  tip: "Grains that line up pass all the light, and at 45° they pass half. Even a plain disc has a grain to turn.",
  reply: "Shipshape. I'll bring the sandwiches.",
  pieces: [
    piece(1, :disc, radius: 92, turn: 21, grain: 0, askew: 2),
    piece(2, :sail, radius: 96, x: 2, y: 26, grain: 4, askew: -3),
    piece(3, :sail, radius: 66, x: -4, y: 26, turn: 18, grain: 3, askew: -4),
    piece(4, :hull, radius: 68, y: 46, grain: 6, askew: 3),
  ],
  spots: [Spot(20, -16), Spot(-30, 12), Spot(-52, 40), Spot(-20, 54)],
}

const star = Morning {
  title: "Out of the dark",
  note: "Here's my favorite trick. Nothing needs turning, and yet there's a star in there.",
  tip: "The two discs are crossed, so they give black. Move the star between them in the stack.",
  reply: "An extra film, and more light! It still gives me goosebumps.",
  pieces: [
    piece(1, :disc, radius: 94, turn: 21, grain: 0),
    piece(3, :star, radius: 68, y: 2, grain: 3),
    piece(2, :disc, radius: 82, turn: 3, grain: 6),
  ],
  spots: [Spot(-36, -46), Spot(-56, -16), Spot(30, 42), Spot(0, 88)],
}

const home = Morning {
  title: "Anyone home?",
  note: "I've baked far too much bread. Put your lights on if you're in.",
  tip: "To light a dark patch, a film has to go between the two that darken it.",
  reply: "I'm on my way, with butter.",
  pieces: [
    piece(2, :sun, radius: 98, turn: 20, grain: 0),
    piece(1, :square, radius: 22, x: -22, y: 16, grain: 3, askew: 3),
    piece(4, :door, radius: 48, x: 22, y: 46, grain: 2, askew: -5),
    piece(3, :house, radius: 72, y: -2, grain: 6, askew: 2),
  ],
  spots: [Spot(0, -44), Spot(-12, 6), Spot(22, 16), Spot(-40, 44), Spot(0, 84)],
}

const tea = Morning {
  title: "Tea?",
  note: "My turn to have you over. The kettle's on.",
  tip: "Set the outlines first. Then turn the disc until the cup is black.",
  reply: "Milk, no sugar. I remembered.",
  pieces: [
    piece(3, :disc, radius: 94, turn: 20, grain: 0, askew: -2),
    piece(5, :heart, radius: 24, x: -2, y: 30, grain: 3, askew: 9),
    piece(1, :cup, radius: 68, x: -2, y: 32, grain: 6, askew: -3),
    piece(2, :wisp, radius: 66, x: -22, y: -6, turn: 23, grain: 3, askew: -4),
    piece(4, :wisp, radius: 76, x: 12, y: -6, turn: 1, grain: 4, askew: 3),
  ],
  spots: [Spot(18, -56), Spot(-22, -30), Spot(-34, 10), Spot(-20, 26), Spot(44, 64)],
}

const fish = Morning {
  title: "Market day",
  note: "The boats are in. Shall we split a mackerel?",
  tip: "Grains that are one step short of crossed leave a deep violet. Touch a patch to see where its light goes.",
  reply: "You cook, and I'll wash up.",
  pieces: [
    piece(4, :disc, radius: 94, turn: 3, grain: 0, askew: 3),
    piece(1, :bead, radius: 22, x: -32, y: -4, turn: 18, grain: 3, askew: 7),
    piece(5, :wing, radius: 42, x: -18, y: 6, turn: 7, grain: 3, askew: -6),
    piece(2, :fish, radius: 82, x: 2, y: 4, turn: 18, grain: 5, askew: 4),
    piece(3, :bead, radius: 30, x: -44, y: -36, grain: 2, askew: -8),
  ],
  spots: [Spot(-44, -54), Spot(70, -14), Spot(-46, -8), Spot(8, 22), Spot(-22, 36)],
}

const moon = Morning {
  title: "Up all night",
  note: "I couldn't sleep, so I cut this. Did you see it over the roofs?",
  tip: "Light turns best by small steps. Two slanted films in a row can pass more than one does.",
  reply: "So you were awake too. Knock next time.",
  pieces: [
    piece(2, :disc, radius: 96, turn: 21, grain: 0),
    piece(5, :disc, radius: 72, turn: 8, grain: 1, askew: 3),
    piece(1, :moon, radius: 62, turn: 22, grain: 3, askew: 6),
    piece(4, :star, radius: 28, x: 26, y: -14, turn: 1, grain: 4, askew: -2),
    piece(3, :disc, radius: 84, turn: 3, grain: 6),
  ],
  spots: [Spot(0, -78), Spot(42, -16), Spot(-40, 18), Spot(52, 24), Spot(20, 46)],
}

const cat = Morning {
  title: "Have you seen Malus?",
  note: "My cat didn't come home. He's black, he's smug, and he looks like this.",
  tip: "Films that don't overlap can go in either order. Only the ones at a spot count there.",
  reply: "Here he is! He never could resist his own portrait.",
  pieces: [
    piece(3, :disc, radius: 96, turn: 19, grain: 0, askew: 4),
    piece(1, :leaf, radius: 24, x: -32, y: 4, turn: 7, grain: 3, askew: -4),
    piece(5, :leaf, radius: 24, x: 32, y: 4, turn: 5, grain: 3, askew: 3),
    piece(4, :heart, radius: 14, y: 34, grain: 4, askew: 10),
    piece(2, :cat, radius: 82, y: 8, grain: 6, askew: -2),
  ],
  spots: [
    Spot(0, -48), Spot(-54, -44), Spot(-32, -10), Spot(-24, 8), Spot(18, 8), Spot(10, 30),
    Spot(-6, 48),
  ],
}

const butterfly = Morning {
  title: "First of the year",
  note: "Quick, look at your window box! Don't make a sound.",
  tip: "Wings that look alike may have been cut along different grains.",
  reply: "That makes it spring. It's official.",
  pieces: [
    piece(4, :disc, radius: 96, grain: 0, askew: -3),
    piece(2, :wing, radius: 86, x: -6, y: -2, turn: 21, grain: 3, askew: 2),
    piece(6, :wing, radius: 86, x: 6, y: -2, turn: 3, grain: 3, askew: 5),
    piece(1, :wing, radius: 66, x: -6, y: 2, turn: 16, grain: 4, askew: -3),
    piece(5, :wing, radius: 66, x: 6, y: 2, turn: 8, grain: 4, askew: -7),
    piece(3, :petal, radius: 66, y: -26, turn: 12, grain: 6, askew: 4),
  ],
  spots: [
    Spot(0, -56), Spot(-50, -40), Spot(50, -40), Spot(-12, 8), Spot(12, 8), Spot(-42, 30),
    Spot(42, 30), Spot(0, 22),
  ],
}

const lighthouse = Morning {
  title: "Leave a light on",
  note: "I'm on the late ferry tonight. Give me something to steer by.",
  tip: "The lamp is the brightest patch in the dark because it has the most films.",
  reply: "I saw it all the way from the breakwater.",
  pieces: [
    piece(3, :disc, radius: 97, turn: 22, grain: 0, askew: 2),
    piece(5, :beam, radius: 76, y: -24, turn: 7, grain: 2, askew: -4),
    piece(1, :tower, radius: 104, y: -24, grain: 4, askew: 5),
    piece(2, :star, radius: 19, x: 42, y: -52, grain: 3, askew: 2),
    piece(4, :disc, radius: 88, turn: 9, grain: 6, askew: -1),
  ],
  spots: [Spot(-20, -66), Spot(48, -44), Spot(-6, -26), Spot(48, -6), Spot(0, 50)],
}

const lotus = Morning {
  title: "It opened",
  note: "Three years I've been waiting for this plant. Come and see!",
  tip: "Where petals overlap, the order shows. Lead the light round a little at a time.",
  reply: "Worth the wait, and better with company.",
  pieces: [
    piece(4, :disc, radius: 96, turn: 3, grain: 0, askew: 2),
    piece(7, :petal, radius: 126, y: 48, grain: 2, askew: -3),
    piece(1, :petal, radius: 110, y: 48, turn: 22, grain: 3, askew: 5),
    piece(5, :petal, radius: 110, y: 48, turn: 2, grain: 3, askew: 3),
    piece(6, :petal, radius: 92, y: 48, turn: 20, grain: 4, askew: 7),
    piece(2, :petal, radius: 92, y: 48, turn: 4, grain: 4, askew: -9),
    piece(3, :hull, radius: 56, y: 60, grain: 6, askew: -2),
  ],
  spots: [
    Spot(0, -50), Spot(-42, -28), Spot(16, -6), Spot(-62, 14), Spot(64, 12), Spot(-12, 28),
    Spot(12, 40), Spot(-10, 66),
  ],
}

const sunrise = Morning {
  title: "Sunrise",
  note: "Every film I own, for the best neighbor I've had. Take your time.",
  tip: "Seven films, each one step from the last, carry a third of the daylight round a right angle.",
  reply: "Good morning, friend. Now you cut one for me.",
  pieces: [
    piece(3, :disc, radius: 98, turn: 21, grain: 0),
    piece(6, :sun, radius: 87, turn: 4, grain: 1, askew: 3),
    piece(1, :sun, radius: 70, turn: 9, grain: 2, askew: -2),
    piece(7, :sun, radius: 54, turn: 14, grain: 3, askew: 5),
    piece(2, :disc, radius: 36, turn: 18, grain: 4, askew: 4),
    piece(5, :heart, radius: 24, grain: 5, askew: -7),
    piece(4, :disc, radius: 92, turn: 1, grain: 6),
  ],
  spots: [Spot(0, -44), Spot(-12, -10), Spot(-76, 0), Spot(10, 18), Spot(-42, 42), Spot(22, 80)],
}

const eye = Morning {
  title: "A twinkle",
  note: "Every film I own, I said. Then I opened the kitchen drawer. Guess what's in my eye!",
  tip: "One hook is free, and two films lie on the sill. Hang the right one, then find its place in the stack.",
  reply: "There it is! Keep the other one. I have drawers full.",
  pieces: [
    piece(1, :leaf, radius: 98, turn: 6, grain: 0),
    piece(4, :star, radius: 27, y: 1, grain: 3, on_sill: true),
    piece(2, :disc, radius: 32, turn: 3, grain: 6),
  ],
  spares: [piece(3, :heart, radius: 22, grain: 3, on_sill: true)],
  spots: [Spot(-24, -32), Spot(-18, -12), Spot(62, 0), Spot(20, 8), Spot(-10, 14)],
}

const balloon = Morning {
  title: "Look up!",
  note: "There's a balloon over the harbor, and somebody in the basket is waving.",
  tip: "The two wings are twins, cut along different grains. Only one gives the right light when it's upright.",
  reply: "I waved back for both of us.",
  pieces: [
    piece(3, :disc, radius: 97, turn: 21, grain: 0, askew: 2),
    piece(5, :wing, radius: 122, y: 46, grain: 3, askew: 2, on_sill: true),
    piece(1, :leaf, radius: 60, y: -15, grain: 6, askew: -3),
    piece(4, :square, radius: 20, y: 58, grain: 6),
  ],
  spares: [piece(2, :wing, radius: 122, y: 46, grain: 5, askew: -3, on_sill: true)],
  spots: [
    Spot(32, -80), Spot(-22, -66), Spot(0, -62), Spot(42, -46), Spot(8, 12), Spot(4, 52),
    Spot(-19, 63),
  ],
}

const windmill = Morning {
  title: "Out of flour",
  note: "I blame all that bread. Will you walk up to the mill with me?",
  tip: "A film that's already hanging may be a spare. Put it on the sill to free its hook.",
  reply: "You carry the sack, and I'll do the talking.",
  pieces: [
    piece(4, :disc, radius: 96, turn: 20, grain: 0, askew: -3),
    piece(2, :beam, radius: 66, y: -20, turn: 3, grain: 3, askew: 2, on_sill: true),
    piece(6, :beam, radius: 66, y: -20, turn: 9, grain: 4, askew: -4, on_sill: true),
    piece(1, :tower, radius: 104, y: -18, grain: 6, askew: 3),
  ],
  spares: [
    piece(3, :beam, radius: 66, y: -20, turn: 9, grain: 2, askew: 1),
    piece(5, :door, radius: 96, y: 76, grain: 6, askew: -2, on_sill: true),
  ],
  spots: [Spot(-16, -80), Spot(-34, -66), Spot(32, -60), Spot(-6, -28), Spot(-6, -14), Spot(0, 30)],
}

const candle = Morning {
  title: "Lights out",
  note: "The whole street's lost its power. I have one candle, and no matches.",
  tip: "Make the night first. Whatever glows in it has to hang between the two discs.",
  reply: "That's better. Bring your book, and we'll share it.",
  pieces: [
    piece(5, :disc, radius: 97, turn: 21, grain: 0, askew: 3),
    piece(7, :sun, radius: 46, y: -38, turn: 4, grain: 1, askew: -3, on_sill: true),
    piece(2, :petal, radius: 58, y: -8, grain: 3, askew: 4, on_sill: true),
    piece(4, :door, radius: 80, y: 76, grain: 3, askew: -2),
    piece(1, :disc, radius: 90, turn: 4, grain: 6, askew: -2),
  ],
  spares: [
    piece(6, :petal, radius: 58, y: -8, grain: 5, askew: -3),
    piece(3, :star, radius: 46, y: -38, grain: 1, askew: 2, on_sill: true),
  ],
  spots: [
    Spot(-32, -76), Spot(24, -54), Spot(-2, -52), Spot(-26, -30), Spot(4, -18), Spot(0, 0),
    Spot(4, 30),
  ],
}

const snail = Morning {
  title: "The lettuce thief",
  note: "I've caught whoever has been at my window box. It wasn't much of a chase.",
  tip: "There are two pairs of twins. Set the outlines, and let the side view say which grain is wrong.",
  reply: "I've named him Brewster. He can keep the lettuce.",
  pieces: [
    piece(6, :disc, radius: 97, turn: 20, grain: 0, askew: 4),
    piece(4, :disc, radius: 46, x: -14, y: -2, turn: 19, grain: 3, askew: -2, on_sill: true),
    piece(7, :hull, radius: 82, y: 40, grain: 4, askew: 2, on_sill: true),
    piece(2, :fish, radius: 40, x: 54, y: 8, turn: 13, grain: 4, askew: 5),
    piece(3, :moon, radius: 32, x: -14, y: -4, turn: 8, grain: 6, askew: -7, on_sill: true),
  ],
  spares: [
    piece(1, :moon, radius: 32, x: -14, y: -4, turn: 8, grain: 5, askew: 4),
    piece(5, :hull, radius: 82, y: 40, grain: 3, askew: -1),
  ],
  spots: [
    Spot(-14, -32), Spot(66, -18), Spot(80, -8), Spot(-44, -4), Spot(0, 20), Spot(40, 20),
    Spot(44, 34), Spot(-10, 36), Spot(-38, 54),
  ],
}

const clover = Morning {
  title: "Lucky me",
  note: "I found this by your step. I don't need it, since I got you for a neighbor.",
  tip: "Five hearts, and only four leaves. Where two leaves overlap, the light tells which comes first.",
  reply: "Press it in a book. And that really is the last drawer.",
  pieces: [
    piece(5, :disc, radius: 97, turn: 20, grain: 0, askew: -4),
    piece(7, :heart, radius: 43, x: 21, y: -33, turn: 3, grain: 3, askew: 7, on_sill: true),
    piece(2, :heart, radius: 43, x: 21, y: 9, turn: 9, grain: 4, askew: -5, on_sill: true),
    piece(6, :heart, radius: 43, x: -21, y: 9, turn: 15, grain: 3, askew: 4, on_sill: true),
    piece(1, :heart, radius: 43, x: -21, y: -33, turn: 21, grain: 4, askew: -8, on_sill: true),
    piece(3, :wisp, radius: 56, y: 38, turn: 12, grain: 6, askew: 6),
  ],
  spares: [piece(4, :heart, radius: 43, x: -21, y: 9, turn: 15, grain: 5, askew: -3)],
  spots: [
    Spot(-40, -80), Spot(14, -70), Spot(-42, -30), Spot(-46, -12), Spot(-2, -12), Spot(40, -12),
    Spot(-36, 4), Spot(20, 44), Spot(4, 72),
  ],
}
