// A slow model of the driver, which can see the whole hall. It's written from the spec and the
// README, and calls none of the driver's code. generated.tests compares the two.

import ./capabilities { Abilities }
import ./limits { Limits }
import ./links { Rate }
import ./modes { Mode }
import ./report { Reason }
import ./simulator { Cable }
import ./wishes { Wish, Wishes }

const lane_rates = [1_620_000_000, 2_700_000_000, 5_400_000_000, 8_100_000_000]

fn pixel_clock_hz(mode: Mode) -> Int {
  var blank = 15
  while blank * 100_000_000 <= 460 * (mode.height + blank) * mode.refresh { blank += 1 }
  (mode.width + 80) * (mode.height + blank) * mode.refresh / 100_000 * 1000
}

// The rates and widths at which both ends could send a mode, from the slowest rate to the fastest.
// Of two at one rate, the narrower is first.
pub fn carriers(abilities: Abilities, limits: Limits, mode: Mode) -> List<(Int, Int)> {
  var links = List<(Int, Int)>()
  for rate in 0..=min(Int(abilities.rate), Int(limits.max_rate else Rate.ultra)) {
    for lanes in [1, 2, 4] {
      fits = pixel_clock_hz(mode) * 3 * mode.depth * 10 <= lanes * lane_rates[rate] * 8
      if fits and lanes <= min(abilities.lanes, limits.max_lanes else 4) {
        links.push((rate, lanes))
      }
    }
  }

  links
}

fn can_lock(cable: Cable, rate: Int, lanes: Int) -> Bool {
  cable.windows[rate][..lanes].all(window => max(window.weakest, 0) <= min(window.strongest, 15))
}

// The reason that the projector or the computer gives against a mode, on any cable.
pub fn obstacle(abilities: Abilities, limits: Limits, mode: Mode) -> Reason? {
  clock = pixel_clock_hz(mode) / 1000
  if clock > Int(abilities.max_pixel_clock_khz) { return :pixel_clock }
  if carriers(abilities, Limits {}, mode).is_empty() { return :bandwidth }
  if limits.max_pixel_clock_khz is some(khz) and clock > khz { return :computer_pixel_clock(khz) }
  if not carriers(abilities, limits, mode).is_empty() { return none }
  :computer_links(limits.max_rate, limits.max_lanes)
}

// How a mode does on each wish that's set. The score is 0 if it meets it, and lower is better.
pub fn scores(wishes: Wishes, mode: Mode) -> List<(Wish, Int)> {
  var found = List<(Wish, Int)>()
  if wishes.least_refresh_hz is some(hertz) {
    rounded = mode.refresh.mul_div(1, 100, :half_up) else panic("it's small")
    found.push((:least_refresh_hz(hertz), if rounded >= hertz { 0 } else { 1000 - rounded }))
  }

  if wishes.shape is some(shape) {
    error = i128(mode.width) * shape.height - i128(mode.height) * shape.width
    is_met = error.abs() * 100 <= i128(mode.height) * shape.width
    found.push((:shape(shape), if is_met { 0 } else { 1 }))
  }

  if wishes.largest_size is some(size) {
    is_over = mode.width > size.width or mode.height > size.height
    found.push((:largest_size(size), if is_over { mode.width * mode.height } else { 0 }))
  }

  found
}

pub fn ranked(abilities: Abilities, wishes: Wishes = Wishes {}) -> List<Mode> {
  var modes = abilities.modes.filter_map(entry => entry)
  modes.sort_by(mode => (-mode.width * mode.height, -mode.refresh, -mode.depth, -mode.width))
  modes.dedup()
  modes.sort_by(mode => scores(wishes, mode).map(((_, score)) => score))
  modes
}

pub fn best_picture(
  abilities: Abilities,
  cable: Cable,
  limits: Limits = Limits {},
  wishes: Wishes = Wishes {},
) -> Mode? {
  for mode in ranked(abilities, wishes) {
    trains = carriers(abilities, limits, mode).any(((rate, lanes)) => can_lock(cable, rate, lanes))
    if trains and obstacle(abilities, limits, mode) is none { return mode }
  }

  none
}

pub fn modes_ahead(modes: [Mode], best: Mode?) -> List<Mode> {
  copy modes[..modes.find_where(mode => mode == best) else modes.size]
}
