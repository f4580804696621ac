// Counts the handshakes that miss the best mode when one answer in ten drops out.

import ./connector { Connector }
import ./fallback { train_best_link }
import ./handshake { Driver }
import ./limits { Limits }
import ./memory { Hints }
import ./modes { Mode }
import ./samples { hall_with, lecture, slow_ultra_hd, ultra_hd }
import ./simulator { Cable }
import ./wishes { Wishes }
import ./links

fn noisy(meters: u8) -> Cable { Cable { ..Cable(meters), dropouts: 0.1 } }

// Each handshake starts from a copy of this driver.
fn misses_in_5000(driver: Driver, meters: u8, best: Mode) -> Int {
  var misses = 0
  for seed in u64(0)..5000 {
    var same = copy driver
    mode = with Connector = hall_with(lecture, noisy(meters), seed) {
      some(same.connect().mode) catch _ { none }
    }

    if mode != best { misses += 1 }
  }

  misses
}

test "a fresh driver misses the best mode in at most 1% of handshakes" {
  set_time_limit(120s)
  (meters, best) = each((u8(20), ultra_hd), (u8(30), slow_ultra_hd))
  expect misses_in_5000(Driver(), meters, best) <= 50
}

test "so does one that remembers the same cable, or 70 m" {
  set_time_limit(120s)
  (meters, best) = each((u8(20), ultra_hd), (u8(30), slow_ultra_hd))
  var driver = Driver()
  with Connector = hall_with(lecture, Cable(each(meters, 70))) { _ = driver.connect() }
  expect misses_in_5000(driver, meters, best) <= 50
}

test "the 1% holds on every length of cable, whatever is remembered" (hints: Hints, seed: u64) {
  set_time_limit(120s)
  for meters in [u8(3), 10, 20, 30, 50] {
    best = if meters < 30 { ultra_hd } else { slow_ultra_hd }
    var misses = 0
    with Connector = hall_with(lecture, noisy(meters), seed) {
      for _ in 0..300 {
        if train_best_link(lecture, hints).picture?.mode != best { misses += 1 }
      }
    }

    expect misses <= 3
  }
}

// Limits leave fewer links that carry the best mode, and so fewer chances to get it.
test "the 1% holds under any limits on the links, with or without a wish" {
  set_time_limit(120s)
  limits = Limits { max_rate: each(links.Rate.all), max_lanes: each(1, 2, 4) }
  wishes = each(Wishes {}, Wishes { least_refresh_hz: 60 })
  for meters in [u8(3), 10, 20, 30, 50] {
    best = with Connector = hall_with(lecture, Cable(meters)) {
      train_best_link(lecture, Hints {}, limits, wishes).picture?.mode
    }

    var misses = 0
    with Connector = hall_with(lecture, noisy(meters)) {
      for _ in 0..300 {
        if train_best_link(lecture, Hints {}, limits, wishes).picture?.mode != best { misses += 1 }
      }
    }

    expect misses <= 3
  }
}
