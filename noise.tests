// Whether a handshake still gets the best mode when answers are damaged, lost or wrong.

import ./capabilities { Abilities }
import ./connector { Connector, Signal }
import ./fallback { train_best_link }
import ./handshake { Driver }
import ./hardware { Glitch }
import ./limits { Limits }
import ./links
import ./memory { Hints }
import ./modes { Mode }
import ./samples {
  cable_of, deep_ultra_hd, full_hd, hall_with, lecture, modern, only, slow_ultra_hd, ultra_hd,
}
import ./simulator { Cable, Projector }
import ./wishes { Wishes }

with Connector = hall_with(modern, Cable(30))

test "flipped bits and lost answers don't cost a long cable its picture" {
  Connector.cable = Cable { ..Cable(30), bit_errors: 0.02, lost_answers: 0.2 }
  var driver = Driver()
  report = driver.connect().report
  expect report.is_repaired and report.reads == Connector.read_block.calls.size
  expect Connector.screen() == :picture(slow_ultra_hd)
}

test "one wrong answer doesn't cost a link whose remembered strength is at either end" {
  (strength, wrong) = each((0, Signal.too_strong), (15, Signal.too_weak))
  Connector.cable = cable_of([only(strength); 4])
  var driver = Driver()
  _ = driver.connect()
  Connector.probe.answer_next([Signal.locked, wrong, :locked, :locked])
  expect driver.connect().link == :ultra_x4
}

test "a lane that has locked isn't blamed for two dropouts, and doesn't cost the picture" {
  // Lane 0 locks in the first probe, and then has to wait for the others.
  Connector.cable = cable_of([only(7), only(15), only(15), only(15)])
  Connector.plug_in(Projector(Abilities { ..modern, rate: :high }))

  var driver = Driver()
  dropouts = Glitch { signal: :too_weak, lanes: [0], in_probes: [1, 6] }
  connection = with Connector = take dropouts { driver.connect() }
  expect connection.report.rejections() == []
  expect Connector.screen() == :picture(deep_ultra_hd)
}

test "six dropouts don't cost the picture when a longer cable is remembered"
    with Connector = hall_with(lecture, Cable(70)) {
  var driver = Driver()
  expect driver.connect().mode == full_hd

  Connector.cable = Cable(10)
  dropouts = Glitch { signal: :too_weak, lanes: [0], in_probes: [0, 1, 2, 3, 4, 5] }
  connection = with Connector = take dropouts { driver.connect() }
  expect connection.mode == ultra_hd and connection.report.rejections() == []
}

// One answer in ten drops out.
fn noisy(meters: u8) -> Cable { Cable { ..Cable(meters), dropouts: 0.1 } }

// Each handshake starts from a copy of this driver.
fn misses_in_5000(driver: Driver, meters: u8, best: Mode) -> Int {
  var misses = 0
  for seed in u64(0)..5000 {
    var same = copy driver
    mode = with Connector = hall_with(lecture, noisy(meters), seed) {
      some(same.connect().mode) catch _ { none }
    }

    if mode != best { misses += 1 }
  }

  misses
}

test "a fresh driver misses the best mode in at most 1% of handshakes" {
  set_time_limit(120s)
  (meters, best) = each((u8(20), ultra_hd), (u8(30), slow_ultra_hd))
  expect misses_in_5000(Driver(), meters, best) <= 50
}

test "so does one that remembers the same cable, or 70 m" {
  set_time_limit(120s)
  (meters, best) = each((u8(20), ultra_hd), (u8(30), slow_ultra_hd))
  var driver = Driver()
  with Connector = hall_with(lecture, Cable(each(meters, 70))) { _ = driver.connect() }
  expect misses_in_5000(driver, meters, best) <= 50
}

test "the 1% holds on every length of cable, whatever is remembered" (hints: Hints, seed: u64) {
  set_time_limit(120s)
  for meters in [u8(3), 10, 20, 30, 50] {
    best = if meters < 30 { ultra_hd } else { slow_ultra_hd }
    var misses = 0
    with Connector = hall_with(lecture, noisy(meters), seed) {
      for _ in 0..300 {
        if train_best_link(lecture, hints, Limits {}, Wishes {}).picture?.mode != best {
          misses += 1
        }
      }
    }

    expect misses <= 3
  }
}

// Limits leave fewer links that carry the best mode, and so fewer chances to get it.
test "the 1% holds under any limits on the links, with or without a wish" {
  set_time_limit(120s)
  limits = Limits { max_rate: each(links.Rate.all), max_lanes: each(1, 2, 4) }
  wishes = each(Wishes {}, Wishes { least_refresh_hz: 60 })
  for meters in [u8(3), 10, 20, 30, 50] {
    best = with Connector = hall_with(lecture, Cable(meters)) {
      train_best_link(lecture, Hints {}, limits, wishes).picture?.mode
    }

    var misses = 0
    with Connector = hall_with(lecture, noisy(meters)) {
      for _ in 0..300 {
        if train_best_link(lecture, Hints {}, limits, wishes).picture?.mode != best { misses += 1 }
      }
    }

    expect misses <= 3
  }
}
