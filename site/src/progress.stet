// What's remembered between visits.
import json { Json }
import ./mornings { MorningNumber }
import ./stack { Stack }

// `windows` has each morning's films as they were left. A morning stays in `lit` even if its films
// are disturbed afterward.
pub data Progress { windows: Map<Int, Stack> = Map(), lit: Set<Int> = Set() }
pub Progress is Json { is_saved = true }

pub fn Progress.record(edit self, morning: MorningNumber, take stack: Stack) {
  claim @lit.has(morning)
    == (old @lit.has(morning) or mornings.numbered(morning).sign.is_lit_by(stack))
  claim every other: Int { other == morning or @lit.has(other) == (old @lit).has(other) }

  // The morning opens as it was left, and so does every other.
  claim if stack.fits(mornings.numbered(morning).sign.answer) { @window(morning) == stack }

  claim every other: MorningNumber {
    other == morning or @window(other) == (old self).window(other)
  }

  // Nor is anything lost that another version of the page saved.
  claim every other: Int {
    other == morning or @windows.get(other) == (old @windows).get(other)
  }

  if mornings.numbered(morning).sign.is_lit_by(stack) { @lit.add(morning) }
  @windows[morning] = stack
}

// Another version of the page may have saved a window with other films, or with too many hanging.
pub fn Progress.window(self, morning: MorningNumber) -> Stack {
  // This holds whatever was saved.
  claim result.fits(mornings.numbered(morning).sign.answer)
  claim never panics
  claim terminates

  puzzle = mornings.numbered(morning)
  if @windows.get(morning) is some(saved) and saved.fits(puzzle.sign.answer) {
    saved
  } else {
    puzzle.start
  }
}

// Another version of the page may have lit mornings that this one doesn't have.
pub fn Progress.count_lit(self) -> Size { @lit.count(morning => 1 <= morning <= mornings.count) }

pub fn Progress.first_unlit(self) -> MorningNumber? {
  claim if result is some(due) { not @lit.has(due) }
  claim every earlier in 1..(result else mornings.count + 1) { @lit.has(earlier) }

  for morning in 1..=mornings.count {
    if not @lit.has(morning) { return morning }
  }

  none
}

data Unread is Json { windows: Map<Int, json.RawJson> = Map(), lit: Set<Int> = Set() }

pub fn from_text(text: Str) -> Progress? { json.try_decode<Progress>(text) else salvaged(text) }

// Each window is read by itself, so that one with a film in two places costs no other morning.
fn salvaged(text: Str) -> Progress? {
  unread = try json.try_decode<Unread>(text)
  var windows = Map<Int, Stack>()
  for morning, raw in unread.windows {
    if json.try_decode<Stack>(raw.text()) is some(saved) { windows[morning] = saved }
  }

  Progress { windows, lit: unread.lit }
}
