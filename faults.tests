// Whether what a report says of a lane is true, when some of the projector's answers aren't.

import ./connector { Connector, Strength }
import ./fallback { train_best_link }
import ./handshake { Driver }
import ./limits { Limits }
import ./links { Link }
import ./memory { Hints }
import ./report { Report }
import ./samples { cable_of, hall_with, lecture, modern, only, slow_ultra_hd, turning_at, ultra_hd }
import ./simulator { Cable, Window }
import ./training { Fault }
import ./wishes { Wishes }

fn with_lane_1(window: Window, dropouts: F64 = 0.0) -> Cable {
  var cable = Cable { ..Cable(10), dropouts }
  for edit windows in cable.windows { windows[1] = window }
  cable
}

fn faults_in(report: Report) -> List<Fault> { report.trials.filter_map(trial => trial?.fault) }

const bad_lanes = [(0, Fault.too_strong(1)), (15, Fault.no_window(1)), (14, Fault.no_window(1))]

test "on a quiet cable, a rejection gives the lane's fault" {
  (strength, fault) = each(bad_lanes)
  var driver = Driver()
  connection = with Connector = hall_with(lecture, with_lane_1(turning_at(strength))) {
    driver.connect()
  }

  expect connection.mode == slow_ultra_hd and connection.link == :ultra_x1
  expect connection.report.why_not(ultra_hd) == :training(:high_x4, fault)
}

test "a dropout at the least strength doesn't hide that a lane is too strong there" {
  var driver = Driver()
  report = with Connector = hall_with(lecture, with_lane_1(turning_at(0), 0.1), 15) {
    driver.connect().report
  }

  expect report.trials[Int(Link.ultra_x2)]?.fault == :too_strong(1)
  expect faults_in(report).all(fault => fault == :too_strong(1))
}

test "with one dropout in ten, at most 5 reports in 5,000 give any other fault" {
  set_time_limit(120s)
  (strength, fault) = each(bad_lanes)
  is_remembered = each(false, true)
  var driver = Driver(), wrong = 0
  if is_remembered {
    with Connector = hall_with(lecture, with_lane_1(turning_at(strength))) { _ = driver.connect() }
  }

  for seed in u64(0)..5000 {
    var same = copy driver
    report = with Connector = hall_with(lecture, with_lane_1(turning_at(strength), 0.1), seed) {
      same.connect().report
    }

    if faults_in(report).any(named => named != fault) { wrong += 1 }
  }

  expect wrong <= 5
}

fn is_false(fault: Fault, windows: [Window; 4]) -> Bool {
  match fault {
    :too_weak(lane) => windows[lane] != turning_at(16)
    :too_strong(lane) => windows[lane] != turning_at(0)
    :no_window(lane) => {
      weakest = windows[lane].weakest
      not 1 <= weakest <= 15 or windows[lane] != turning_at(weakest)
    }
    :unsettled | :silent => false
  }
}

// A sound one locks at a single strength, which is the easiest to miss.
type DrawnLane = sound(Strength) | turning(Strength) | dead

fn DrawnLane.window(self) -> Window {
  match self {
    :sound(strength) => only(strength)
    :turning(strength) => turning_at(strength)
    :dead => turning_at(16)
  }
}

test "at most 1 handshake in 1,000 names a false fault, for any lanes and any memory" (
  lanes: [DrawnLane; 4],
  hints: Hints,
  seed: u64,
) {
  set_time_limit(120s)
  windows = [lanes[0].window(), lanes[1].window(), lanes[2].window(), lanes[3].window()]

  // This projector has a mode for every link, so all 12 may be tried.
  var misleading = 0
  with Connector = hall_with(modern, Cable { ..cable_of(windows), dropouts: 0.1 }, seed) {
    for _ in 0..3000 {
      trials = train_best_link(modern, hints, Limits {}, Wishes {}).trials
      if trials.any(trial => trial?.fault is some(fault) and is_false(fault, windows)) {
        misleading += 1
      }
    }
  }

  expect misleading <= 3
}
