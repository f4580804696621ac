// What the computer can send.

pub module

must not panic

import ./links { LaneCount, Link, Rate }
import ./modes { Mode }

pub type Kilohertz = Int where it >= 1

// Exactly at a limit is allowed, and one that's none rules nothing out.
pub data Limits {
  max_rate: Rate? = none,
  max_lanes: LaneCount? = none,
  max_pixel_clock_khz: Kilohertz? = none,
}

pub fn Limits.allows_link(self, link: Link) -> Bool {
  // Rates are compared by their place in the table here, and by their megabits below.
  claim result
    == (Int(link.rate) <= Int(@max_rate else Rate.ultra) and link.lanes <= (@max_lanes else 4))

  if @max_rate is some(rate) and link.rate.megabits > rate.megabits { return false }
  if @max_lanes is some(lanes) { link.lanes <= lanes } else { true }
}

pub fn Limits.allows_mode(self, mode: Mode) -> Bool {
  claim result == not (@max_pixel_clock_khz is some(khz) and mode.timing().pixel_clock_khz > khz)

  if @max_pixel_clock_khz is some(khz) { mode.timing().pixel_clock_khz <= khz } else { true }
}
