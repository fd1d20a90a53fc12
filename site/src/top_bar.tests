// The top bar can be read and tapped at every size.
import test_tabs { BrowserTab, css }
import ./screens { are_apart, is_inside, open_screen }

with test_tabs

const words_and_icons = ".top :is(.wordmark, span, svg)"

// Taps the middle of a control's word, or of its icon if that stands alone.
fn tap_as_shown(tab: BrowserTab, name: Str) {
  control = `.top [aria-label="` + name + `"]`
  word = css("{control} > span")
  tab.tap(if tab.is_visible(word) { word } else { css("{control} svg") })
}

test "on a phone held sideways, the top bar can be read, and a tap does what it says" {
  set_time_limit(3m)
  (width, height) = each((844, 390), (932, 430))
  tab = open_screen("/?morning={each(1, 18)}", width, height, is_touch: true).tab
  expect are_apart(tab.bounding_boxes(css(words_and_icons)))

  for (name, address) in [("Mornings", "/?view=street"), ("Cut your own", "/?view=workshop")] {
    tap_as_shown(tab, name)
    expect tab.address() == address
    tab.back()
  }

  tap_as_shown(tab, "How it works")
  expect tab.is_visible(css(".help"))
  tab.tap("Got it")
  expect tab.is_visible("Turn the sound off")
}

test "the top bar has its labels where there's room" {
  tab = open_screen("/?morning=1", 1024, 600, is_touch: true).tab
  expect tab.texts(css(".top span")) == ["Mornings", "Cut your own", "How it works"]
}

// The bar's words and shares of its width come to fractions of a pixel.
const rounding = 0.5

// These are on both sides of each size at which the layout changes, and at common ones between.
const widths = [320, 360, 480, 520, 521, 568, 640, 700, 701, 768, 769, 844, 932, 1040, 1041, 1280]
const heights = [300, 390, 520, 521, 800]

test "at every size, each word and icon of the top bar is inside its own button, and no other" {
  set_time_limit(5m)
  is_touch = each(true, false)
  address = each("/?morning=1", "/?view=workshop", "/?view=street")
  var screen = open_screen(address, 1280, 800, is_touch: is_touch, is_animated: true)
  tab = screen.tab
  for width in widths {
    for height in heights {
      screen.resize(width, height)
      controls = tab.bounding_boxes(css(".top > *"))
      expect screen.shows(controls, slack: rounding)

      // The title is the first control, and has only its own words.
      expect not tab.overflows_horizontally(css(".wordmark"))
      for i in 1..controls.size {
        parts = tab.bounding_boxes(css(".top > :nth-child({i + 1}) > *"))
        expect parts.all(it => is_inside(it, controls[i], slack: rounding))
      }
    }
  }
}
