// What's remembered of the signs that friends have sent.
import json { Json }
import ./puzzle { Puzzle }
import ./stack { Stack }

const max_links = 50

// A link's code, and its films as they were left.
pub data Played is Json { code: Text, stack: Stack }

// The link with the latest move comes first.
pub data Mailbox is Json { links: List<Played> = [] }

pub fn Mailbox.record(edit self, code: Str, take stack: Stack) {
  // The link goes to the front, and the others keep their order, as far as the fiftieth.
  spec others = (old @links).filter(it => it.code != code)
  claim @links.size == min(others.size + 1, 50)
  claim @links[0].code == code and @links[1..] == others[..@links.size - 1]

  // It opens as it was left.
  claim every asked: Puzzle {
    if stack.fits(asked.sign.answer) { @window(code, asked) == stack }
  }

  // So does every other link, unless it has dropped out.
  claim every other in @links[1..] { @left(other.code) == (old self).left(other.code) }

  @links.retain(it => it.code != code)
  @links.truncate(max_links - 1)
  @links.insert(0, Played { code, stack })
}

// A window that was saved with other films, or with too many hanging, is passed over.
pub fn Mailbox.window(self, code: Str, asked: Puzzle) -> Stack {
  // These hold whatever was saved.
  claim result.fits(asked.sign.answer)
  claim result == asked.start or (any it in @links { it.code == code and it.stack == result })

  if @left(code) is some(saved) and saved.fits(asked.sign.answer) { saved } else { asked.start }
}

fn Mailbox.left(self, code: Str) -> Stack? { @links.first_where(it => it.code == code)?.stack }

data Unread is Json { links: List<json.RawJson> = [] }

// Each link is read by itself, so that a damaged one doesn't take the others with it.
pub fn from_text(text: Str) -> Mailbox? {
  unread = try json.try_decode<Unread>(text)
  Mailbox { links: unread.links.filter_map(it => json.try_decode<Played>(it.text())) }
}
