// How wishes rank the modes, and the handshakes that are made with them.

import ./capabilities { Abilities, mode_entries }
import ./connector { Connector }
import ./handshake { Driver }
import ./hardware { Calls, calls_since, calls_so_far }
import ./links { Link }
import ./report { Rejection }
import ./samples {
  boxy, film_ultra_hd, full_hd, full_hd_size, hall_with, hd, lecture, slow_ultra_hd, ultra_hd,
  versatile, vga, video_full_hd, wide, wuxga, xga,
}
import ./simulator { Cable, Projector }

with Connector = hall_with(versatile, Cable(10))

fn meets(mode: Mode, wishes: Wishes) -> Bool { wishes.missed_by(mode).is_empty() }

fn is_ranked(wishes: Wishes, best_first: [Mode]) -> Bool {
  for i, a in best_first {
    for j, b in best_first {
      if wishes.prefers(a, b) != (i < j) { return false }
    }
  }

  true
}

test "a refresh is rounded to the nearest hertz, with halves going up" {
  wishes = Wishes { least_refresh_hz: 60 }
  expect meets(Mode { ..full_hd, refresh: 5950 }, wishes)
  expect not meets(Mode { ..full_hd, refresh: 5949 }, wishes)
}

test "a shape may be exactly 1% off, either way" {
  wishes = Wishes { shape: wide }
  expect meets(Mode { width: each(1584, 1616), height: 900, refresh: 6000 }, wishes)
  expect not meets(Mode { width: each(1583, 1617), height: 900, refresh: 6000 }, wishes)
}

test "a size is missed by one pixel in either direction" {
  wishes = Wishes { largest_size: full_hd_size }
  expect meets(full_hd, wishes)
  expect not meets(each(Mode { ..vga, width: 1921 }, Mode { ..vga, height: 1081 }), wishes)
}

test "modes that meet a refresh tie, and of those that miss it, the higher rounded one wins" {
  fast = Mode { ..vga, refresh: 12_000 }
  slow = Mode { ..hd, refresh: 3049 }
  expect is_ranked(Wishes { least_refresh_hz: 60 }, [
    wuxga,
    video_full_hd,
    fast,
    slow_ultra_hd,
    slow,
    film_ultra_hd,
  ])
}

test "modes that miss a shape tie, however near they come" {
  expect is_ranked(Wishes { shape: wide }, [hd, Mode { ..wuxga, height: 1920 }, wuxga, xga])
}

test "a mode that meets a size beats a smaller one that misses, and then fewer pixels win" {
  narrow = Mode { ..vga, height: 1200 }
  expect is_ranked(Wishes { largest_size: full_hd_size }, [
    full_hd,
    hd,
    narrow,
    wuxga,
    ultra_hd,
    slow_ultra_hd,
  ])
}

test "the refresh counts first, then the shape, and then the size" {
  wishes = Wishes { least_refresh_hz: 60, shape: wide, largest_size: full_hd_size }
  expect is_ranked(wishes, [hd, ultra_hd, xga, wuxga, Mode { ..hd, refresh: 5000 }])
  expect wishes.missed_by(Mode { ..wuxga, refresh: 5000 })
    == [:least_refresh_hz(60), :shape(wide), :largest_size(full_hd_size)]
}

test "the largest numbers are compared exactly" {
  most = Int.max_value()
  square = Mode { width: 0xffff, height: 0xffff, refresh: 0xffff }
  expect meets(square, Wishes { shape: Shape { width: most, height: most } })
  expect not meets(square, Wishes { shape: Shape { width: most, height: 1 } })
  expect Wishes { least_refresh_hz: most }.prefers(Mode { ..vga, refresh: 6100 }, full_hd)
}

test "impossible wishes can't be set" { expect Positive.of(each(-1, 0)) is none }

expect "{Wish.least_refresh_hz(60)}" == "a refresh of at least 60 Hz"
expect "{Wish.shape(Shape { width: 16, height: 10 })}" == "a shape of 16:10"
expect "{Wish.largest_size(full_hd_size)}" == "a size of at most 1920x1080"

test "wishes choose among the modes that a long cable carries"
    with Connector = hall_with(versatile, Cable(70)) {
  var driver = Driver()
  expect driver.connect().mode == film_ultra_hd
  driver.wishes.least_refresh_hz = 60
  expect driver.connect().mode == wuxga
  driver.wishes.shape = wide
  connection = driver.connect()
  expect connection.mode == video_full_hd and connection.missed_wishes() == []
  expect Connector.screen() == :picture(video_full_hd)
}

test "wishes that no mode meets still give a picture, and are listed in order" {
  shape = Shape { width: 21, height: 9 }
  size = Resolution { width: 800, height: 600 }
  var driver = Driver()
  driver.wishes = Wishes { least_refresh_hz: 120, shape, largest_size: size }
  connection = driver.connect()
  expect connection.mode == xga
  expect connection.missed_wishes() == [:least_refresh_hz(120), :shape(shape), :largest_size(size)]
}

test "the links that give the wished-for mode are trained before the remembered one"
    with Connector = hall_with(versatile, Cable(70)) {
  var driver = Driver()
  expect driver.connect().link == :low_x4

  // That link would give 4K at 24 Hz again, or with this wish, 1920x1200.
  Connector.cable = Cable(10)
  driver.wishes.least_refresh_hz = 60
  connection = driver.connect()
  expect connection.mode == ultra_hd and connection.report.trials[Int(Link.low_x4)] is none
}

test "a wish waits for the next poll, and one that's taken back disturbs nothing" {
  var driver = Driver()
  first = driver.connect()
  driver.wishes.shape = boxy
  expect Connector.screen() == :picture(ultra_hd)
  expect first.report.rejections() == [] and first.missed_wishes() == []
  expect driver.poll()?.mode == xga

  start = calls_so_far()
  driver.wishes.shape = wide
  driver.wishes.shape = boxy
  expect driver.poll() is none
  expect calls_since(start) == Calls {}
}

test "a wish stays for the next projector" {
  var driver = Driver()
  driver.wishes.shape = boxy
  _ = driver.connect()

  svga = Mode { width: 800, height: 600, refresh: 6000 }
  Connector.plug_in(Projector(Abilities { ..versatile, id: 3, modes: mode_entries([hd, svga]) }))
  connection = driver.poll() else panic("the picture was left alone")
  expect connection.mode == svga and driver.wishes == Wishes { shape: boxy }
  expect connection.report.rejections() == [Rejection { mode: hd, reason: :wish(:shape(boxy)) }]
}

test "the same shape in other numbers counts as a new wish"
    with Connector = hall_with(lecture, Cable(10)) {
  var driver = Driver()
  driver.wishes.shape = wide
  expect driver.connect().mode == ultra_hd

  start = calls_so_far()
  driver.wishes.shape = Shape { width: 32, height: 18 }
  expect driver.poll()?.mode == ultra_hd
  expect calls_since(start) == Calls { reads: 1, probes: 1, blanks: 1 }
  expect driver.poll() is none
}

test "a wish that the picture already meets still makes a poll reconnect, which may fail"
    with Connector = hall_with(lecture, Cable(10)) {
  var driver = Driver()
  _ = driver.connect()
  Connector.cable.lost_answers = 1.0
  expect driver.poll() is none and Connector.screen() == :picture(ultra_hd)

  start = calls_so_far()
  driver.wishes.least_refresh_hz = 60
  expect driver.poll() fails :silent
  expect calls_since(start) == Calls { reads: 15, blanks: 1 } and Connector.screen() == :dark

  Connector.cable.lost_answers = 0.0
  expect driver.poll()?.mode == ultra_hd and calls_since(start).probes == 1
}
