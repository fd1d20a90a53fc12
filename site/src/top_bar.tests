import test_tabs { BoundingBox, BrowserTab, css, open_blank_tab }
import ./browsing { open_on_touch_screen }

with test_tabs

const words_and_icons = ".top :is(.wordmark, span, svg)"

// Taps the middle of a control's word, or of its icon if that stands alone.
fn tap_as_shown(tab: BrowserTab, name: Str) {
  control = `.top [aria-label="` + name + `"]`
  word = css("{control} > span")
  tab.tap(if tab.is_visible(word) { word } else { css("{control} svg") })
}

test "on a phone held sideways, the top bar can be read, and a tap does what it says" {
  set_time_limit(3m)
  (width, height) = each((844, 390), (932, 430))
  tab = open_on_touch_screen("/?morning={each(1, 18)}", width, height)
  boxes = tab.bounding_boxes(css(words_and_icons))
  for i, box in boxes { expect not boxes[..i].any(it => it.overlaps(box)) }

  for (name, address) in [("Mornings", "/?view=street"), ("Cut your own", "/?view=workshop")] {
    tap_as_shown(tab, name)
    expect tab.address() == address
    tab.back()
  }

  tap_as_shown(tab, "How it works")
  expect tab.is_visible(css(".help"))
  tab.tap("Got it")
  expect tab.is_visible("Turn the sound off")
}

test "the top bar has its labels where there's room" {
  tab = open_on_touch_screen("/?morning=1", 1024, 600)
  expect tab.texts(css(".top span")) == ["Mornings", "Cut your own", "How it works"]
}

fn is_inside(inner: BoundingBox, outer: BoundingBox) -> Bool {
  outer.x - 0.5 <= inner.x
    and inner.x + inner.width <= outer.x + outer.width + 0.5
    and outer.y - 0.5 <= inner.y
    and inner.y + inner.height <= outer.y + outer.height + 0.5
}

// These are on both sides of each size at which the layout changes, and at common ones between.
const widths = [320, 360, 480, 520, 521, 568, 640, 700, 701, 768, 769, 844, 932, 1040, 1041, 1280]
const heights = [300, 390, 520, 521, 800]

test "at every size, each word and icon of the top bar is inside its own button, and no other" {
  set_time_limit(5m)
  tab = open_blank_tab()
  if each(true, false) { tab.add_touch_screen() }
  tab.visit(each("/?morning=1", "/?view=workshop", "/?view=street"))
  for width in widths {
    for height in heights {
      tab.resize(width, height)
      screen = BoundingBox { x: 0, y: 0, width: F64(width), height: F64(height) }
      controls = tab.bounding_boxes(css(".top > *"))
      for i, box in controls {
        expect is_inside(box, screen) and not controls[..i].any(it => it.overlaps(box))
      }

      // The title is the first control, and has only its own words.
      expect not tab.overflows_horizontally(css(".wordmark"))
      for i in 1..controls.size {
        parts = tab.bounding_boxes(css(".top > :nth-child({i + 1}) > *"))
        expect parts.all(it => is_inside(it, controls[i]))
      }
    }
  }
}
