// Whether what a report says of a lane is true, when some of the projector's answers aren't.

import ./connector { Connector }
import ./handshake { Driver }
import ./links { Link }
import ./report { Report }
import ./samples { hall_with, lecture, slow_ultra_hd, ultra_hd }
import ./simulator { Cable, Window }
import ./training { Fault }

// A lane that's too weak below this strength, and too strong from there on.
fn turning_at(strength: Int) -> Window { Window { weakest: strength, strongest: strength - 1 } }

fn with_lane_1(window: Window, dropouts: F64 = 0.0) -> Cable {
  var cable = Cable { ..Cable(10), dropouts }
  for edit windows in cable.windows { windows[1] = window }
  cable
}

fn faults_in(report: Report) -> List<Fault> { report.trials.filter_map(trial => trial?.fault) }

const bad_lanes = [(0, Fault.too_strong(1)), (15, Fault.no_window(1)), (14, Fault.no_window(1))]

test "on a quiet cable, a rejection gives the lane's fault" {
  (strength, fault) = each(bad_lanes)
  var driver = Driver()
  connection = with Connector = hall_with(lecture, with_lane_1(turning_at(strength))) {
    driver.connect()
  }

  expect connection.mode == slow_ultra_hd and connection.link == :ultra_x1
  expect connection.report.why_not(ultra_hd) == :training(:high_x4, fault)
}

test "a dropout at the least strength doesn't hide that a lane is too strong there" {
  var driver = Driver()
  report = with Connector = hall_with(lecture, with_lane_1(turning_at(0), 0.1), 15) {
    driver.connect().report
  }

  expect report.trials[Int(Link.ultra_x2)]?.fault == :too_strong(1)
  expect faults_in(report).all(fault => fault == :too_strong(1))
}

test "with one dropout in ten, at most 5 reports in 5,000 give any other fault" {
  set_time_limit(120s)
  (strength, fault) = each(bad_lanes)
  is_remembered = each(false, true)
  var driver = Driver(), wrong = 0
  if is_remembered {
    with Connector = hall_with(lecture, with_lane_1(turning_at(strength))) { _ = driver.connect() }
  }

  for seed in u64(0)..5000 {
    var same = copy driver
    report = with Connector = hall_with(lecture, with_lane_1(turning_at(strength), 0.1), seed) {
      same.connect().report
    }

    if faults_in(report).any(named => named != fault) { wrong += 1 }
  }

  expect wrong <= 5
}
