// The bands of brightness that a sign asks for, and the figures that the player compares with them.
import ./light { Brightness }

const one_percent = light.daylight / 100

pub type Percent = Int where 0 <= it <= 100

// Both ends are in the band.
pub data Band { low: Percent, high: Percent }

pub fn Band.has(self, brightness: Brightness) -> Bool {
  claim result == (@low * light.daylight <= brightness * 100 <= @high * light.daylight)

  @low * one_percent <= brightness <= @high * one_percent
}

pub fn Band.is_above(self, brightness: Brightness) -> Bool { brightness < @low * one_percent }

// A band that takes in this range, and a percent or two on each side.
pub fn Band.around(darkest: Brightness, brightest: Brightness) -> Band {
  claim every brightness in darkest..=brightest { result.has(brightness) }
  claim every brightness: Brightness {
    if darkest - 10_000 <= brightness <= brightest + 10_000 { result.has(brightness) }
  }

  claim every brightness: Brightness {
    if result.has(brightness) { darkest - 20_000 < brightness < brightest + 20_000 }
  }

  Band {
    low: max(darkest / one_percent - 1, 0),
    high: min(brightest.ceil_div(one_percent) + 1, 100),
  }
}

pub fn Band.text(self) -> Text { "{@low}–{@high}%" }

// A brightness in tenths of a percent. It's never rounded onto a whole percent, or a patch that's
// just outside its band would seem to be inside.
pub fn tenths_shown(brightness: Brightness) -> Int {
  claim (result * 1000 - brightness).abs() < 1000
  claim every band: Band {
    band.has(brightness) == (band.low * 10 <= result <= band.high * 10)
  }

  whole = brightness / one_percent * 10
  if brightness % one_percent == 0 { return whole }
  nearest = (brightness * 10 + one_percent / 2) / one_percent
  nearest.clamp(whole + 1, whole + 9)
}

pub fn percent_text(brightness: Brightness) -> Text {
  tenths = tenths_shown(brightness)
  if tenths % 10 == 0 { "{tenths / 10}%" } else { "{tenths / 10}.{tenths % 10}%" }
}
