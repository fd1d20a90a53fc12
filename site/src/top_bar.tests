import test_tabs { BrowserTab, css }
import ./browsing { open_on_touch_screen }

with test_tabs

const words_and_icons = ".top :is(.wordmark, span, svg)"

// Taps the middle of a control's word, or of its icon if that stands alone.
fn tap_as_shown(tab: BrowserTab, name: Str) {
  control = `.top [aria-label="` + name + `"]`
  word = css("{control} > span")
  tab.tap(if tab.is_visible(word) { word } else { css("{control} svg") })
}

test "on a phone held sideways, the top bar can be read, and a tap does what it says" {
  set_time_limit(3m)
  (width, height) = each((844, 390), (932, 430))
  tab = open_on_touch_screen("/?morning={each(1, 18)}", width, height)
  boxes = tab.bounding_boxes(css(words_and_icons))
  for i, box in boxes { expect not boxes[..i].any(it => it.overlaps(box)) }

  for (name, address) in [("Mornings", "/?view=street"), ("Cut your own", "/?view=workshop")] {
    tap_as_shown(tab, name)
    expect tab.address() == address
    tab.back()
  }

  tap_as_shown(tab, "How it works")
  expect tab.is_visible(css(".help"))
  tab.tap("Got it")
  expect tab.is_visible("Turn the sound off")
}

test "the top bar has its labels where there's room" {
  tab = open_on_touch_screen("/?morning=1", 1024, 600)
  expect tab.texts(css(".top span")) == ["Mornings", "Cut your own", "How it works"]
}
