// A driver that's taken from one hall to another.

import ./capabilities { Abilities, mode_entries }
import ./connector { Connector }
import ./handshake { Driver }
import ./hardware { Calls, calls_since, calls_so_far }
import ./samples { aging, hall_with, lecture, ultra_hd, xga }
import ./simulator { Cable }

// Returns a driver that has left a picture running in the first hall.
fn from_first_hall() -> Driver {
  var driver = Driver()
  with Connector = hall_with(lecture, Cable(10)) { expect driver.connect().mode == ultra_hd }
  driver
}

test "a second hall whose block can't be read doesn't get the first projector's mode" {
  small = Abilities { ..aging, id: each(aging.id, lecture.id), modes: mode_entries([xga]) }
  var driver = from_first_hall(), hall = hall_with(small, Cable(10), id: 2)
  start = calls_so_far()

  hall.cable.bit_errors = 0.5
  with Connector = edit hall { expect driver.poll() fails :bad_block(:checksum) }
  expect calls_since(start) == Calls { reads: 15, blanks: 1 }
  expect hall.screen() == :dark

  hall.cable.bit_errors = 0.0
  with Connector = edit hall { expect driver.poll()?.mode == xga }
  expect hall.screen() == :picture(xga)
}

test "remembered settings go to a second hall, which then has its own earlier block" {
  var driver = from_first_hall(), hall = hall_with(lecture, Cable(10), id: 2)
  with Connector = edit hall {
    moved = driver.poll() else panic("the picture was left alone")
    expect moved.mode == ultra_hd and moved.report.reads == 1 and moved.report.probes() == 1
  }

  hall.cable.bit_errors = 0.5
  with Connector = edit hall { expect driver.connect().report.rests_on_earlier_block }
  expect hall.screen() == :picture(ultra_hd)
}

test "the earlier block outlasts a failure in another hall, but not a picture there" {
  var driver = Driver(), first = hall_with(lecture, Cable(10))
  var second = hall_with(Abilities { ..lecture, id: 2 }, Cable(90), id: 2)
  with Connector = edit first { _ = driver.connect() }
  with Connector = edit second { expect driver.poll() fails :no_link(_) }

  first.cable.bit_errors = 0.5
  var start = calls_so_far()
  back = with Connector = edit first { driver.poll() }
  expect back?.mode == ultra_hd and back?.report.rests_on_earlier_block == true
  expect calls_since(start) == Calls { reads: 15, probes: 1, blanks: 1 }

  second.cable = Cable(10)
  with Connector = edit second { expect driver.poll()?.mode == ultra_hd }

  start = calls_so_far()
  with Connector = edit first { expect driver.poll() fails :bad_block(:checksum) }
  expect calls_since(start).probes == 0 and first.screen() == :dark
}
