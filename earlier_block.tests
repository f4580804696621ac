// Handshakes whose block is damaged beyond repair, and which may go on with the earlier one.

import ./capabilities { Abilities, encode }
import ./connector { Connector }
import ./handshake { Connection, Driver }
import ./hardware { Calls, calls_since, calls_so_far }
import ./limits { Limits }
import ./samples {
  aging, boxy, hall_with, scrambling, slow_ultra_hd, twin, ultra_hd, versatile, wxga, xga,
}
import ./simulator { Cable, Projector }

with Connector = hall_with(versatile, Cable(10))

// Returns a driver that has a picture running, on the quiet cable.
fn lecturing() -> Driver {
  var driver = Driver()
  connection = driver.connect()
  expect connection.mode == ultra_hd and not connection.report.rests_on_earlier_block
  driver
}

fn reconnect(edit driver: Driver) -> Connection {
  driver.poll() else panic("the picture was left alone")
}

test "a scrambled block doesn't cost the picture" {
  var driver = lecturing()
  start = calls_so_far()
  elapsed = Connector.elapsed

  Connector.cable = scrambling(10)
  connection = driver.connect()
  expect calls_since(start) == Calls { reads: 15, probes: 1, blanks: 1 }
  expect Connector.elapsed - elapsed == 65ms
  expect connection.mode == ultra_hd and connection.link == :ultra_x4
  expect Connector.screen() == :picture(ultra_hd)

  report = connection.report
  expect report.rests_on_earlier_block and report.reads == 15 and not report.is_repaired
  expect report.abilities == versatile and report.rejections() == []
  expect driver.poll() is none
}

test "a cable that has got worse falls back through the earlier block's modes" {
  var driver = lecturing()
  Connector.cable = scrambling(30)
  connection = reconnect(edit driver)
  expect connection.mode == slow_ultra_hd and connection.link == :medium_x4
  expect connection.report.rests_on_earlier_block
  expect connection.report.rejections() is [rejection]
    and rejection.mode == ultra_hd
    and rejection.reason is :training(_, _)
}

test "the earlier block is used under the wishes and limits that are set now" {
  var driver = lecturing()
  Connector.cable = scrambling(10)
  driver.wishes.shape = boxy
  wished = reconnect(edit driver)
  expect wished.mode == xga and wished.report.rests_on_earlier_block

  driver.wishes.shape = none
  driver.limits = Limits { max_rate: :high, max_lanes: 2 }
  limited = reconnect(edit driver)
  expect limited.mode == slow_ultra_hd and limited.link == :high_x2
  expect limited.report.rests_on_earlier_block
}

test "finding no link gives the usual report, and the earlier block is kept" {
  var driver = lecturing()
  Connector.cable = scrambling(90)
  report = reconnect(edit driver).report catch :no_link(report) { report }
  expect report.chosen is none and Connector.screen() == :dark
  expect report.rests_on_earlier_block and report.reads == 15 and not report.is_repaired
  expect report.rejections().size == 6
  expect report.rejections().all(rejection => rejection.reason is :training(_, _))

  Connector.cable = scrambling(10)
  mended = reconnect(edit driver)
  expect mended.mode == ultra_hd and mended.report.rests_on_earlier_block

  Connector.cable = Cable(10)
  quiet = driver.connect().report
  expect quiet.reads == 1 and not quiet.rests_on_earlier_block
}

test "a projector that answers no read gets no picture, and one damaged answer is enough" {
  var driver = lecturing()
  start = calls_so_far()
  Connector.cable.lost_answers = 1.0
  expect driver.connect() fails :silent
  expect calls_since(start) == Calls { reads: 15, blanks: 1 }

  Connector.cable = scrambling(10)
  for _ in 0..14 { Connector.read_block.answer_next(none) }
  expect driver.connect().report.rests_on_earlier_block
}

test "a new driver has no earlier block" {
  Connector.cable = scrambling(10)
  var driver = Driver()
  expect driver.connect() fails :bad_block(:checksum)
  expect calls_so_far() == Calls { reads: 15, blanks: 1 }
}

test "nor has one whose block was read, but gave no picture" {
  Connector.cable = Cable(90)
  var driver = Driver()
  expect driver.connect() fails :no_link(_)
  Connector.cable = scrambling(10)
  expect driver.connect() fails :bad_block(:checksum)
}

test "a block that's repaired on the last read counts, and becomes the earlier one" {
  var driver = lecturing()
  for _ in 0..12 { Connector.read_block.answer_next(none) }
  for at in 0..3 {
    var block = encode(twin)
    block[at] ^= 0xff
    Connector.read_block.answer_next(block)
  }

  report = driver.connect().report
  expect report.abilities == twin and report.reads == 15 and report.is_repaired
  expect not report.rests_on_earlier_block

  Connector.cable = scrambling(10)
  expect driver.connect().report.abilities == twin
}

test "an intact block counts even if it gives no picture, but doesn't displace the earlier one" {
  var driver = lecturing(), impossible = encode(versatile)
  impossible[17] = 3
  capabilities.seal(edit impossible)
  Connector.read_block.answer_next(impossible)
  expect driver.connect() fails :bad_block(:lanes)

  Connector.read_block.answer_next(encode(Abilities { ..twin, max_pixel_clock_khz: 1 }))
  expect driver.connect() fails :no_link(_)

  Connector.cable = scrambling(10)
  expect driver.connect().report.abilities == versatile
}

test "once the plug has been pulled, the earlier block is never used" {
  var driver = lecturing()
  start = calls_so_far()
  Connector.cable = scrambling(10)
  Connector.plug_in(Projector(each(aging, twin, versatile)))
  for _ in 0..2 { expect driver.poll() fails :bad_block(:checksum) }
  expect calls_since(start).probes == 0 and Connector.screen() == :dark
}

test "nor does a swap at any moment of a scrambled handshake pass it on" {
  var driver = lecturing()
  Connector.cable = scrambling(10)

  // There's a blank, 15 reads, a probe, the start of the picture and four looks at the plug.
  calls = each(0..22)
  Connector.plug_in_after(calls, Projector(twin))
  if calls < 2 {
    expect driver.connect() fails :bad_block(:checksum)
  } else {
    expect driver.connect() fails :replugged
  }

  expect driver.poll() fails :bad_block(:checksum)
  expect Connector.screen() == :dark
}

test "a replacement that has had a picture falls back on its own block" {
  var driver = lecturing()
  Connector.plug_in(Projector(twin))
  _ = driver.connect()
  Connector.cable = scrambling(10)
  expect driver.connect().report.rests_on_earlier_block
  expect Connector.screen() == :picture(wxga)
}

test "with 15 bits in 100 flipped, 2,000 reconnections all give the picture" {
  set_time_limit(120s)
  var driver = lecturing(), fallbacks = 0
  Connector.cable.bit_errors = 0.15
  for _ in 0..2000 {
    if driver.connect().report.rests_on_earlier_block { fallbacks += 1 }
    expect Connector.screen() == :picture(ultra_hd)
  }

  // About three in ten are beyond repair.
  expect 500 < fallbacks < 700
}
