// Helpers for a tab of some size, and for what's in sight there.
import test_tabs { BoundingBox, BrowserTab, css, open_blank_tab, wait }

pub data Screen { tab: BrowserTab, width: Int, height: Int }

// Motion is reduced unless it `is_animated`, since that makes a test much quicker.
pub fn open_screen(
  address: Str,
  width: Int,
  height: Int,
  is_touch: Bool = false,
  is_animated: Bool = false,
) -> Screen {
  tab = open_blank_tab()
  if is_touch { tab.add_touch_screen() }
  if not is_animated { tab.set_reduced_motion(true) }
  tab.resize(width, height)
  tab.visit(address)
  Screen { tab, width, height }
}

pub fn Screen.resize(edit self, width: Int, height: Int) {
  @tab.resize(width, height)
  @width = width
  @height = height
}

// This is written apart from the page's own `is_phone`, so that it checks that.
fn Screen.is_phone(self) -> Bool { @width <= 700 or (@width <= 1040 and @height <= 520) }

pub fn Screen.glass(self) -> BoundingBox { @tab.bounding_box(css(".frame .glass")) }

pub fn Screen.scroll(self) -> F64 { -@tab.bounding_box(css("html")).y }

pub fn Screen.scroll_to(self, place: F64) { @tab.scroll_by(css("html"), 0, place - @scroll()) }

// Touches a place on the screen with a finger, whatever is there.
pub fn Screen.tap_at(self, x: F64, y: F64) {
  @tab.finger_down(css("html"), x, y + @scroll())
  @tab.finger_up()
}

// `inner` may stick out by `slack` pixels.
pub fn is_inside(inner: BoundingBox, outer: BoundingBox, slack: F64 = 0) -> Bool {
  outer.x - slack <= inner.x
    and inner.x + inner.width <= outer.x + outer.width + slack
    and outer.y - slack <= inner.y
    and inner.y + inner.height <= outer.y + outer.height + slack
}

pub fn are_apart(boxes: [BoundingBox]) -> Bool {
  every i, box in boxes { not boxes[..i].any(it => it.overlaps(box)) }
}

// Whether these are all wholly on the screen, and none covers another. The three questions below
// differ only as their comments say.
pub fn Screen.shows(self, boxes: [BoundingBox], slack: F64 = 0) -> Bool {
  whole = BoundingBox { x: 0, y: 0, width: F64(@width), height: F64(@height) }
  boxes.all(it => is_inside(it, whole, slack)) and are_apart(boxes)
}

const settling_time = 50ms

// On a phone, controls scroll under the band that holds the glass, so they have to be clear of all
// of that, and not only of the glass.
pub fn Screen.shows_controls(self, targets: [Text]) -> Bool {
  wait(settling_time)
  @shows(([css(".in-sight")] + targets).map(it => @tab.bounding_box(it)))
    and @shows([@glass()])
    and not @tab.overflows_horizontally(css("html"))
}

const card_heading_and_button = ".cheer :is(h2, .button)"

// After a win on a phone, only the card's heading and button need to show, but no part of it may
// lie over the glass. A side view needn't be in sight, so long as it doesn't hide those two.
pub fn Screen.shows_card(self) -> Bool {
  wait(settling_time)
  (glass, words) = (@glass(), @tab.bounding_boxes(css(card_heading_and_button)))
  covers = @tab.bounding_boxes(css(".in-sight, .side-view:has(.stages)"))
  @shows(words + [glass])
    and are_apart([glass, @tab.bounding_box(css(".cheer"))])
    and covers.all(cover => are_apart(words + [cover]))
}

// An open side view shows with the glass. Only a phone has to show a lit sign's card with them.
pub fn Screen.shows_side_view(self) -> Bool {
  wait(settling_time)
  card = if @is_phone() { ", {card_heading_and_button}" } else { "" }
  @shows(@tab.bounding_boxes(css(".frame .glass, .side-view{card}")))
    and @tab.is_visible(css(".stages"))
}
