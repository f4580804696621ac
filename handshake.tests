// Connecting and polling. The other subjects each have a file of their own.

import ./connector { Signal }
import ./hardware { Calls, calls_since, calls_so_far }
import ./samples { full_hd, hall_with, lecture, modern, slow_ultra_hd, ultra_hd }
import ./simulator { Cable }

with Connector = hall_with(modern, Cable(30))

test "a long cable gets the best picture that it can carry" {
  var driver = Driver()
  connection = driver.connect()
  expect connection.mode == slow_ultra_hd and connection.link == :medium_x4
  expect Connector.screen() == :picture(slow_ultra_hd)
  expect connection.report.probes() == Connector.probe.calls.size
}

test "polling leaves a good picture alone, and mends one that's lost" {
  var driver = Driver()
  expect driver.poll()?.mode == slow_ultra_hd
  expect driver.poll() is none and Connector.blank.calls.size == 1

  Connector.cable = Cable(30, [0, 0, 0, 30])
  expect Connector.screen() == :garbled
  expect driver.poll()?.link == :medium_x2
  expect Connector.screen() == :picture(full_hd)
}

test "a new driver doesn't trust the picture that it finds running"
    with Connector = hall_with(lecture, Cable(10)) {
  var earlier = Driver(), driver = Driver()
  _ = earlier.connect()
  expect driver.poll()?.mode == ultra_hd
  expect driver.poll() is none
}

test "polling mends a picture that was started on a false lock" {
  // The hall never sees a probe whose answer is set, so this gives it that probe's settings.
  _ = Connector.probe(:ultra_x4, [7; 4])
  Connector.probe.answer_next([Signal.locked; 4])
  var driver = Driver()
  expect driver.connect().link == :ultra_x4 and Connector.screen() == :garbled
  expect driver.poll()?.link == :medium_x4
  expect Connector.screen() == :picture(slow_ultra_hd)
}

test "polling doesn't look for a better picture once a lane is mended, but connecting does"
    with Connector = hall_with(lecture, Cable(30, [0, 0, 30, 0])) {
  var driver = Driver()
  worn = driver.connect()
  expect worn.mode == full_hd and worn.link == :medium_x2

  start = calls_so_far()
  Connector.cable = Cable(30)
  expect driver.poll() is none and calls_since(start) == Calls {}

  mended = driver.connect()
  expect mended.mode == slow_ultra_hd and mended.link == :medium_x4
}
