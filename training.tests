import ./hardware { Glitch }
import ./samples { cable_of, hall_with, modern, only, turning_at }
import ./simulator { Cable, Window }

with Connector = hall_with(modern, Cable(10))

test "each lane gets its own strength" {
  Connector.cable = cable_of([only(0), only(15), only(7), only(4)])
  expect train(:high_x4, none) == Trial { strengths: [0, 15, 7, 4], probes: 5, fault: none }
}

test "a narrower link ignores the lanes that it doesn't use" {
  Connector.cable = cable_of([only(3), only(3), only(99), only(99)])
  expect train(:high_x4, none).fault == :too_weak(2)
  expect train(:high_x2, none).fault is none
}

test "from every start, a lane locks within six probes if any strength would do" {
  for weakest in -1..=16 {
    for strongest in -1..=16 {
      Connector.cable = cable_of([Window { weakest, strongest }; max_lanes])
      can_lock = max(weakest, 0) <= min(strongest, max_strength)
      for start in -1..=max_strength {
        trial = train(:high_x1, if start < 0 { none } else { [start; max_lanes] })
        expect (trial.fault is none) == can_lock
        expect trial.probes <= if can_lock { 6 } else { 20 }
        if can_lock { expect weakest <= trial.strengths[0] <= strongest }
      }
    }
  }
}

test "a fault names the lane and what's wrong with it" {
  Connector.cable = cable_of([only(5), only(16), only(5), only(5)])
  expect train(:high_x4, none).fault == :too_weak(1)
  Connector.cable = cable_of([only(5), only(5), only(-1), only(5)])
  expect train(:high_x4, none).fault == :too_strong(2)
  Connector.cable = cable_of([only(5), only(5), only(5), turning_at(9)])
  expect train(:high_x4, none).fault == :no_window(3)
}

test "of two bad lanes, the one that first runs out of strengths twice is named" {
  Connector.cable = cable_of([turning_at(8), only(16), only(5), only(5)])
  expect train(:high_x4, none).fault == :no_window(0)

  // It's named the next time too, since the other's search is left where it was then.
  Connector.cable = cable_of([only(16), only(16), only(5), only(5)])
  first = train(:high_x4, [0, 15, 5, 5])
  expect first.fault == :too_weak(1) and first.strengths == [8, 15, 5, 5]
  expect train(:high_x4, first.strengths).fault == :too_weak(1)
}

test "a right hint takes one probe, and one that's off by one takes two" {
  Connector.cable = cable_of([only(2), only(12), only(9), only(0)])
  expect train(:high_x4, [2, 12, 9, 0]).probes == 1
  expect train(:high_x4, [3, 11, 9, 1]).probes == 2
}

test "a failure is confirmed quickly from where it ended" {
  Connector.cable = cable_of([only(5), only(16), only(5), only(5)])
  first = train(:high_x4, none)
  again = train(:high_x4, first.strengths)
  expect first.probes == 12 and again.probes == 8 and again.fault == first.fault
}

test "one wrong answer never costs the link" {
  for strength in 0..=max_strength {
    Connector.cable = cable_of([only(strength), only(max_strength - strength), only(7), only(0)])
    for at in 0..6 {
      for signal in [Signal.too_weak, Signal.too_strong] {
        with Connector = Glitch { signal, lanes: [0, 1, 2, 3], in_probes: [at] } {
          expect train(:high_x4, none).fault is none
        }
      }
    }
  }
}

// The other lanes start from 0, or from the middle if this one has no start.
fn survives_glitch(lane: Lane, window: Window, start: Strength?, at: Int, signal: Signal) -> Bool {
  var hint: Strengths = [0; max_lanes]
  hint[lane] = start else 0
  trial = with Connector = Glitch { signal, lanes: [lane], in_probes: [at] } {
    train(:high_x4, if start is none { none } else { hint })
  }

  // A false lock in the last probe can't be told from a true one. It's for `poll` to mend.
  is_fooled = signal == :locked and trial.probes == at + 1
  trial.fault is none and (is_fooled or window.weakest <= trial.strengths[lane] <= window.strongest)
}

test "one lane's wrong answer never costs the link, for any window and any remembered strength" {
  lane = each(0..max_lanes)
  signal = each(Signal.all)
  for weakest in 0..=max_strength {
    for strongest in weakest..=max_strength {
      // The other lanes take as long as a lane can, so the wrong answer may come after this locks.
      var windows = [only(max_strength); max_lanes]
      windows[lane] = Window { weakest, strongest }
      Connector.cable = cable_of(windows)
      for start in -1..=max_strength {
        for at in 0..6 {
          expect survives_glitch(lane, windows[lane], Strength.of(start), at, signal)
        }
      }
    }
  }
}

test "after one wrong answer, a bad lane still gets its own fault, from any remembered strength" {
  bad = each(0, 3)
  wrong = each(0, 3)
  signal = each(Signal.too_weak, Signal.too_strong)
  for weakest in 0..=16 {
    var windows = [only(9); max_lanes]
    windows[bad] = turning_at(weakest)
    Connector.cable = cable_of(windows)
    fault: Fault = match weakest {
      0 => :too_strong(bad)
      16 => :too_weak(bad)
      else => :no_window(bad)
    }

    for start in -1..=max_strength {
      for at in 0..20 {
        with Connector = Glitch { signal, lanes: [wrong], in_probes: [at] } {
          expect train(:high_x4, if start < 0 { none } else { [start; max_lanes] }).fault == fault
        }
      }
    }
  }
}

test "a lane that locks once and never again uses up the probes, and isn't blamed" {
  Connector.cable = cable_of([only(16), only(5), only(5), only(5)])
  Connector.probe.answer_next([Signal.locked, :too_strong, :too_strong, :too_strong])
  trial = train(:high_x4, none)
  expect trial.fault == :unsettled and trial.probes == max_probes
}

test "lost answers are asked for again, until the probes run out" {
  Connector.cable = cable_of([only(7); max_lanes])
  for _ in 1..max_probes { Connector.probe.answer_next(none) }
  expect train(:high_x4, none) == Trial { strengths: [7; 4], probes: max_probes, fault: none }

  Connector.cable = cable_of([only(8); max_lanes])
  for _ in 1..max_probes { Connector.probe.answer_next(none) }
  expect train(:high_x4, none).fault == :unsettled

  Connector.cable.lost_answers = 1.0
  expect train(:high_x4, none).fault == :silent
}

test "each fault says what went wrong" {
  expect "{Fault.too_weak(1)}" == "lane 1 is too weak at full strength"
  expect "{Fault.too_strong(2)}" == "lane 2 is too strong at the least strength"
  expect "{Fault.no_window(3)}" == "lane 3 goes from too weak to too strong without locking"
  expect "{Fault.unsettled}" == "the lanes didn't all lock in 48 probes"
  expect "{Fault.silent}" == "the projector didn't answer"
}
