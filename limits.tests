// What the computer's limits allow, and the handshakes that are made under them.

import ./connector { Connector }
import ./handshake { Driver }
import ./hardware { calls_since, calls_so_far }
import ./report { Rejection }
import ./samples { film_ultra_hd, hall_with, slow_ultra_hd, ultra_hd, versatile }
import ./simulator { Cable }

with Connector = hall_with(versatile, Cable(10))

test "with none set, everything is allowed" (link: Link, mode: Mode) {
  expect Limits {}.allows_link(link) and Limits {}.allows_mode(mode)
}

test "a link may be exactly at the limits, but beyond neither" {
  limits = Limits { max_rate: :medium, max_lanes: 2 }
  expect Link.all.filter(link => limits.allows_link(link))
    == [:medium_x2, :low_x2, :medium_x1, :low_x1]
}

test "a mode may be exactly at the pixel clock, but not a kilohertz over" {
  expect Limits { max_pixel_clock_khz: 257_661 }.allows_mode(slow_ultra_hd)
  expect not Limits { max_pixel_clock_khz: 257_660 }.allows_mode(slow_ultra_hd)
}

test "impossible limits can't be set" {
  expect LaneCount.of(each(-1, 0, 3, 8)) is none
  expect Kilohertz.of(each(-1, 0)) is none
}

test "the computer's pixel clock may be met exactly" {
  var driver = Driver()
  driver.limits.max_pixel_clock_khz = 257_661
  expect driver.connect().mode == slow_ultra_hd
  driver.limits.max_pixel_clock_khz = 257_660
  expect driver.connect().mode == film_ultra_hd
  expect Connector.screen() == :picture(film_ultra_hd)
}

test "limits forget no remembered settings" {
  var driver = Driver()
  expect driver.connect().report.probes() > 1
  driver.limits.max_lanes = 2
  expect driver.connect().link == :ultra_x2
  driver.limits = Limits {}
  expect driver.connect().report.probes() == 1
}

test "limits that leave no mode give a report, no probe and a dark screen" {
  var driver = Driver()
  _ = driver.connect()
  start = calls_so_far()

  driver.limits.max_pixel_clock_khz = 50_000
  report = driver.connect().report catch :no_link(report) { report }
  expect report.chosen is none and Connector.screen() == :dark
  expect calls_since(start).probes == 0
  expect report.rejections().size == 6
  expect report.rejections().all(rejection => rejection.reason == :computer_pixel_clock(50_000))
}

test "a poll follows the limits as they're set and cleared" {
  var driver = Driver()
  first = driver.connect()
  expect first.mode == ultra_hd and first.link == :ultra_x4
  start = calls_so_far()

  driver.limits = Limits { max_rate: :high, max_lanes: 2 }
  limited = driver.poll() else panic("the picture was left alone")
  expect limited.mode == slow_ultra_hd and limited.link == :high_x2
  expect Connector.probe.calls[start.probes..].all(call => call.args.link == :high_x2)
  expect limited.report.rejections()
    == [Rejection { mode: ultra_hd, reason: :computer_links(:high, 2) }]

  driver.limits = Limits {}
  expect driver.poll()?.mode == ultra_hd
  expect limited.report.why_not(ultra_hd) == :computer_links(:high, 2)
}
