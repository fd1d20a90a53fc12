import random
import ./mornings
import ./samples { puzzle_with_spare }

const heart = mornings.numbered(1)

fn turned(steps: Int) -> Stack { heart.start.turned(2, steps) }

test "the link that drops out is the one whose last move is oldest" {
  var mailbox = Mailbox {}
  for link in 1..=50 { mailbox.record("{link}", turned(1)) }
  mailbox.record("1", turned(2))
  expect mailbox.window("2", heart) == turned(1)
  mailbox.record("51", turned(3))
  expect [1, 2, 3, 51].map(link => mailbox.window("{link}", heart))
    == [turned(2), heart.start, turned(1), turned(3)]
}

// Looks back through every move that was made, until it has passed fifty other links.
fn by_looking_back(moves: [(Int, Int)], link: Int) -> Stack {
  var passed = Set<Int>()
  for (moved, steps) in reverse moves {
    if passed.size == 50 { break }
    if moved == link { return turned(steps) }
    passed.add(moved)
  }

  heart.start
}

test "a mailbox that's been saved agrees with a list of all the moves" (seed: u8) {
  var rng = random.new(seed)
  moves = List.filled_by(rng.below(300), _ => (rng.below(60), rng.below(24)))
  var mailbox = Mailbox {}
  for (link, steps) in moves { mailbox.record("{link}", turned(steps)) }
  expect from_text(json.encode(mailbox)) == mailbox
  for link in 0..60 {
    expect mailbox.window("{link}", heart) == by_looking_back(moves, link)
  }
}

test "a save that's damaged or has other films is passed over, and the links beside it aren't" {
  (sound, spoiled) = each(
    (`"turn":21`, `"turn":21.5`),
    (`"turn":21`, `"turn":24`),
    (`"id":2`, `"id":1`),
    (`"stack"`, `"heap"`),
    (`"heart"`, `"dragon"`),
    (`"heart"`, `"star"`),
    (`"radius":64`, `"radius":65`),
  )
  saves = ["a", "b", "c"].map(code => json.encode(Played { code, stack: turned(1) }))
  text = `{"links":[` + "{saves[0]},{saves[1].replace(sound, spoiled)},{saves[2]}" + `]}`
  mailbox = from_text(text) else panic("the whole save was lost")
  expect ["a", "b", "c"].map(code => mailbox.window(code, heart))
    == [turned(1), heart.start, turned(1)]
}

test "a save is restored with its sill, unless it hangs more films than there are hooks" {
  asked = puzzle_with_spare()
  var mailbox = Mailbox {}, window = copy asked.start
  for id in [4, 2, 1, 3] {
    window.hang(id)
    mailbox.record("a", window)
    restored = from_text(json.encode(mailbox))?.window("a", asked)
    expect restored == if window.films.size <= 3 { window } else { asked.start }
  }
}
