import ./capabilities { Abilities, mode_entries }
import ./connector { Signal }
import ./hardware { Calls, Glitch, calls_since, calls_so_far }
import ./report { Rejection }
import ./samples {
  aging, boxy, cable_of, deep_ultra_hd, film_ultra_hd, full_hd, hall_with, hd, lecture, modern,
  only, slow_ultra_hd, ultra_hd, versatile, vga, video_full_hd, wide, wuxga, xga,
}
import ./simulator { Cable, Hall, Projector }
import ./wishes { Resolution, Shape }

with Connector = hall_with(modern, Cable(30))

test "a long cable gets the best picture that it can carry" {
  var driver = Driver()
  connection = driver.connect()
  expect connection.mode == slow_ultra_hd and connection.link == :medium_x4
  expect Connector.screen() == :picture(slow_ultra_hd)
  expect connection.report.probes() == Connector.probe.calls.size
}

test "a noisy cable gets it too" {
  Connector.cable = Cable { ..Cable(30), bit_errors: 0.02, lost_answers: 0.2 }
  var driver = Driver()
  report = driver.connect().report
  expect report.is_repaired and report.reads == Connector.read_block.calls.size
  expect Connector.screen() == :picture(slow_ultra_hd)
}

test "polling leaves a good picture alone, and mends one that's lost" {
  var driver = Driver()
  expect driver.poll()?.mode == slow_ultra_hd
  expect driver.poll() is none and Connector.blank.calls.size == 1

  Connector.cable = Cable(30, [0, 0, 0, 30])
  expect Connector.screen() == :garbled
  expect driver.poll()?.link == :medium_x2
  expect Connector.screen() == :picture(full_hd)
}

test "a new driver doesn't trust the picture that it finds running"
    with Connector = hall_with(lecture, Cable(10)) {
  var earlier = Driver(), driver = Driver()
  _ = earlier.connect()
  expect driver.poll()?.mode == ultra_hd
  expect driver.poll() is none
}

test "a known projector on a good cable takes one probe" {
  Connector.cable = Cable(3, [0, 1, 2, 3])
  var driver = Driver()
  expect driver.connect().report.probes() == 4
  expect driver.connect().report.probes() == 1
}

test "polling uses the remembered settings, and keeps them" {
  Connector.cable = Cable(3, [0, 1, 2, 3])
  var driver = Driver()
  _ = driver.poll()
  expect driver.poll() is none
  Connector.plug_in(none)
  expect driver.poll() fails :unplugged
  Connector.plug_in(Projector(modern))
  expect driver.poll()?.report.probes() == 1
}

test "a long cable's failures are checked again, but quickly" {
  var driver = Driver()
  first = driver.connect()

  // Another hall's projector doesn't make it forget this one.
  Connector.plug_in(Projector(aging))
  _ = driver.connect()
  Connector.plug_in(Projector(modern))
  again = driver.connect()
  expect again.mode == first.mode

  // Three links fail before one locks.
  expect first.report.probes() == 3 * 12 + 2 and again.report.probes() == 3 * 8 + 1
}

test "a quiet cable connects promptly, and sooner the second time" {
  var driver = Driver(), hall = hall_with(lecture, Cable(10))
  with Connector = edit hall {
    _ = driver.connect()
    expect driver.connect().report.probes() == 1
  }

  driver = Driver()
  var probes = List<Int>()
  for _ in 0..2 {
    hall = hall_with(lecture, Cable(30))
    connection = with Connector = edit hall { driver.connect() }
    expect connection.mode == slow_ultra_hd and hall.elapsed < 500ms
    probes.push(connection.report.probes())
  }

  expect probes[1] < probes[0]
}

test "the remembered link goes first when no other gives a better picture" {
  Connector.plug_in(Projector(Abilities { ..modern, modes: mode_entries([full_hd]) }))
  var driver = Driver()
  expect driver.connect().link == :medium_x4
  expect driver.connect().report.probes() == 1
}

test "remembering a bad cable doesn't hold back a good one, or the reverse" {
  var driver = Driver()
  expect driver.connect().mode == slow_ultra_hd
  Connector.cable = Cable(2)
  expect driver.connect().mode == deep_ultra_hd
  Connector.cable = Cable(70, [0, 30, 0, 0])
  expect driver.connect().mode == vga
}

test "one wrong answer doesn't cost a link whose remembered strength is at either end" {
  (strength, wrong) = each((0, Signal.too_strong), (15, Signal.too_weak))
  Connector.cable = cable_of([only(strength); 4])
  var driver = Driver()
  _ = driver.connect()
  Connector.probe.answer_next([Signal.locked, wrong, :locked, :locked])
  expect driver.connect().link == :ultra_x4
}

test "a lane that has locked isn't blamed for two dropouts, and doesn't cost the picture" {
  // Lane 0 locks in the first probe, and then has to wait for the others.
  Connector.cable = cable_of([only(7), only(15), only(15), only(15)])
  Connector.plug_in(Projector(Abilities { ..modern, rate: :high }))

  var driver = Driver()
  dropouts = Glitch { signal: :too_weak, lanes: [0], in_probes: [1, 6] }
  connection = with Connector = take dropouts { driver.connect() }
  expect connection.report.rejections() == []
  expect Connector.screen() == :picture(deep_ultra_hd)
}

test "six dropouts don't cost the picture when a longer cable is remembered"
    with Connector = hall_with(lecture, Cable(70)) {
  var driver = Driver()
  expect driver.connect().mode == full_hd

  Connector.cable = Cable(10)
  dropouts = Glitch { signal: :too_weak, lanes: [0], in_probes: [0, 1, 2, 3, 4, 5] }
  connection = with Connector = take dropouts { driver.connect() }
  expect connection.mode == ultra_hd and connection.report.rejections() == []
}

test "polling mends a picture that was started on a false lock" {
  // The hall never sees a probe whose answer is set, so this gives it that probe's settings.
  _ = Connector.probe(:ultra_x4, [7; 4])
  Connector.probe.answer_next([Signal.locked; 4])
  var driver = Driver()
  expect driver.connect().link == :ultra_x4 and Connector.screen() == :garbled
  expect driver.poll()?.link == :medium_x4
  expect Connector.screen() == :picture(slow_ultra_hd)
}

test "the computer's pixel clock may be met exactly"
    with Connector = hall_with(versatile, Cable(10)) {
  var driver = Driver()
  driver.limits.max_pixel_clock_khz = 257_661
  expect driver.connect().mode == slow_ultra_hd
  driver.limits.max_pixel_clock_khz = 257_660
  expect driver.connect().mode == film_ultra_hd
  expect Connector.screen() == :picture(film_ultra_hd)
}

test "limits forget no remembered settings" with Connector = hall_with(versatile, Cable(10)) {
  var driver = Driver()
  expect driver.connect().report.probes() > 1
  driver.limits.max_lanes = 2
  expect driver.connect().link == :ultra_x2
  driver.limits = Limits {}
  expect driver.connect().report.probes() == 1
}

test "limits that leave no mode give a report, no probe and a dark screen"
    with Connector = hall_with(versatile, Cable(10)) {
  var driver = Driver()
  _ = driver.connect()
  start = calls_so_far()

  driver.limits.max_pixel_clock_khz = 50_000
  report = driver.connect().report catch :no_link(report) { report }
  expect report.chosen is none and Connector.screen() == :dark
  expect calls_since(start).probes == 0
  expect report.rejections().size == 6
  expect report.rejections().all(rejection => rejection.reason == :computer_pixel_clock(50_000))
}

test "wishes choose among the modes that a long cable carries"
    with Connector = hall_with(versatile, Cable(70)) {
  var driver = Driver()
  expect driver.connect().mode == film_ultra_hd
  driver.wishes.least_refresh_hz = 60
  expect driver.connect().mode == wuxga
  driver.wishes.shape = wide
  connection = driver.connect()
  expect connection.mode == video_full_hd and connection.missed_wishes() == []
  expect Connector.screen() == :picture(video_full_hd)
}

test "wishes that no mode meets still give a picture, and are listed in order"
    with Connector = hall_with(versatile, Cable(10)) {
  shape = Shape { width: 21, height: 9 }
  size = Resolution { width: 800, height: 600 }
  var driver = Driver()
  driver.wishes = Wishes { least_refresh_hz: 120, shape, largest_size: size }
  connection = driver.connect()
  expect connection.mode == xga
  expect connection.missed_wishes() == [:least_refresh_hz(120), :shape(shape), :largest_size(size)]
}

test "the links that give the wished-for mode are trained before the remembered one"
    with Connector = hall_with(versatile, Cable(70)) {
  var driver = Driver()
  expect driver.connect().link == :low_x4

  // That link would give 4K at 24 Hz again, or with this wish, 1920x1200.
  Connector.cable = Cable(10)
  driver.wishes.least_refresh_hz = 60
  connection = driver.connect()
  expect connection.mode == ultra_hd and connection.report.trials[Int(Link.low_x4)] is none
}

test "a poll follows the limits as they're set and cleared"
    with Connector = hall_with(versatile, Cable(10)) {
  var driver = Driver()
  first = driver.connect()
  expect first.mode == ultra_hd and first.link == :ultra_x4
  start = calls_so_far()

  driver.limits = Limits { max_rate: :high, max_lanes: 2 }
  limited = driver.poll() else panic("the picture was left alone")
  expect limited.mode == slow_ultra_hd and limited.link == :high_x2
  expect Connector.probe.calls[start.probes..].all(call => call.args.link == :high_x2)
  expect limited.report.rejections()
    == [Rejection { mode: ultra_hd, reason: :computer_links(:high, 2) }]

  driver.limits = Limits {}
  expect driver.poll()?.mode == ultra_hd
  expect limited.report.why_not(ultra_hd) == :computer_links(:high, 2)
}

test "a wish waits for the next poll, and one that's taken back disturbs nothing"
    with Connector = hall_with(versatile, Cable(10)) {
  var driver = Driver()
  first = driver.connect()
  driver.wishes.shape = boxy
  expect Connector.screen() == :picture(ultra_hd)
  expect first.report.rejections() == [] and first.missed_wishes() == []
  expect driver.poll()?.mode == xga

  start = calls_so_far()
  driver.wishes.shape = wide
  driver.wishes.shape = boxy
  expect driver.poll() is none
  expect calls_since(start) == Calls {}
}

test "a wish stays for the next projector" with Connector = hall_with(versatile, Cable(10)) {
  var driver = Driver()
  driver.wishes.shape = boxy
  _ = driver.connect()

  svga = Mode { width: 800, height: 600, refresh: 6000 }
  Connector.plug_in(Projector(Abilities { ..versatile, id: 3, modes: mode_entries([hd, svga]) }))
  connection = driver.poll() else panic("the picture was left alone")
  expect connection.mode == svga and driver.wishes == Wishes { shape: boxy }
  expect connection.report.rejections() == [Rejection { mode: hd, reason: :wish(:shape(boxy)) }]
}
