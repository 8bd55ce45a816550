// What an operator wants a machine to be set up for, and whether a station's reading fits that.
import ./barrier { Station }
import ./changeover { Label }

pub type Degrees = Int where 0 <= it <= 999
pub data Heat { low: Degrees, high: Degrees } where low <= high

pub data Setup { machine: Label, mold: Label, resin: Label, heat: Heat }

// The revision counts a changeover's plans, so one that's changed and changed back is still new.
pub data Plan { setup: Setup, revision: Int = 1 }

// What the tool, material and temperature stations each reported, in that order.
pub type Readings = [Label?; 3]

pub fn Heat.range(self) -> Text { "{@low}-{@high}" }

pub fn Heat.from_range(range: Str) -> Heat? {
  (first, second) = range.cut('-')
  low = try Degrees.of(try first.parse_digits(10))
  high = try Degrees.of(try (try second).parse_digits(10))
  if low <= high { Heat { low, high } } else { none }
}

pub fn Setup.fits(self, station: Station, reading: Label?) -> Bool {
  claim result == @is_met_by(station, reading)

  value = reading else return false
  match station {
    :tool => value == @mold
    :material => value == @resin
    :temperature => value.parse_digits(10) is some(degrees) and @heat.low <= degrees <= @heat.high
  }
}

// The claims' term for `fits`. They share no code, so that one slip can't change both.
pub spec fn Setup.is_met_by(self, station: Station, reading: Label?) -> Bool {
  if station is :tool { return reading == some(@mold) }
  if station is :material { return reading == some(@resin) }
  degrees = reading?.parse_digits(10) else return false
  not (degrees < @heat.low or degrees > @heat.high)
}
