// What's remembered of each projector, and the probes that it saves in later handshakes.

import ./capabilities { Abilities, mode_entries }
import ./connector { Connector }
import ./handshake { Driver }
import ./samples { aging, deep_ultra_hd, full_hd, hall_with, lecture, modern, slow_ultra_hd, vga }
import ./simulator { Cable, Projector }
import ./training { Fault, Trial }

with Connector = hall_with(modern, Cable(30))

fn trial_of(link: Link, strengths: Strengths, fault: Fault? = none) -> Trials {
  var trials: Trials = [none; link_count]
  trials[Int(link)] = Trial { strengths, probes: 1, fault }
  trials
}

test "newer strengths replace older ones, link by link" {
  var memory = Memory()
  memory.remember(7, :high_x4, trial_of(:high_x4, [1; 4]))
  memory.remember(7, :low_x4, trial_of(:low_x4, [2; 4]))
  memory.remember(7, :low_x4, trial_of(:low_x4, [3; 4]))
  memory.remember(7, :low_x4, trial_of(:high_x4, [4; 4], :silent))
  hints = memory.recall(7)
  expect hints.link == :low_x4
  expect hints.strengths[Int(Link.high_x4)] == [1; 4]
    and hints.strengths[Int(Link.low_x4)] == [3; 4]
  expect memory.recall(8) == Hints {}
}

test "it keeps the sixteen projectors that were used most recently" (visits: List<(u8, Link)>) {
  var memory = Memory(), model = List<(u64, Link)>()

  // It starts full, since a short list of visits would never fill it.
  for (number, link) in List.filled_by(16, i => (u8(i), Link.low_x1)) + visits {
    id = u64(number % 20)
    memory.remember(id, link, [none; link_count])
    model.retain(visit => visit.0 != id)
    model.insert(0, (id, link))
    model.truncate(16)
  }

  for id in u64(0)..20 {
    expect memory.recall(id).link == model.first_where(visit => visit.0 == id).map(visit => visit.1)
  }
}

test "each of sixteen projectors keeps its own strengths, whichever bits of their ids differ" {
  shift = each(0, 30, 60)
  var memory = Memory()
  for number in 0..16 {
    memory.remember(u64(number) << shift, :low_x4, trial_of(:low_x4, [number; 4]))
  }

  for number in 0..16 {
    expect memory.recall(u64(number) << shift).strengths[Int(Link.low_x4)] == [number; 4]
  }
}

test "a known projector on a good cable takes one probe" {
  Connector.cable = Cable(3, [0, 1, 2, 3])
  var driver = Driver()
  expect driver.connect().report.probes() == 4
  expect driver.connect().report.probes() == 1
}

test "polling uses the remembered settings, and keeps them" {
  Connector.cable = Cable(3, [0, 1, 2, 3])
  var driver = Driver()
  _ = driver.poll()
  expect driver.poll() is none
  Connector.plug_in(none)
  expect driver.poll() fails :unplugged
  Connector.plug_in(Projector(modern))
  expect driver.poll()?.report.probes() == 1
}

test "a long cable's failures are checked again, but quickly" {
  var driver = Driver()
  first = driver.connect()

  // Another hall's projector doesn't make it forget this one.
  Connector.plug_in(Projector(aging))
  _ = driver.connect()
  Connector.plug_in(Projector(modern))
  again = driver.connect()
  expect again.mode == first.mode

  // Three links fail before one locks.
  expect first.report.probes() == 3 * 12 + 2 and again.report.probes() == 3 * 8 + 1
}

test "a quiet cable connects promptly, and sooner the second time" {
  var driver = Driver(), hall = hall_with(lecture, Cable(10))
  with Connector = edit hall {
    _ = driver.connect()
    expect driver.connect().report.probes() == 1
  }

  driver = Driver()
  var probes = List<Int>()
  for _ in 0..2 {
    hall = hall_with(lecture, Cable(30))
    connection = with Connector = edit hall { driver.connect() }
    expect connection.mode == slow_ultra_hd and hall.elapsed < 500ms
    probes.push(connection.report.probes())
  }

  expect probes[1] < probes[0]
}

test "the remembered link goes first when no other gives a better picture" {
  Connector.plug_in(Projector(Abilities { ..modern, modes: mode_entries([full_hd]) }))
  var driver = Driver()
  expect driver.connect().link == :medium_x4
  expect driver.connect().report.probes() == 1
}

test "remembering a bad cable doesn't hold back a good one, or the reverse" {
  var driver = Driver()
  expect driver.connect().mode == slow_ultra_hd
  Connector.cable = Cable(2)
  expect driver.connect().mode == deep_ultra_hd
  Connector.cable = Cable(70, [0, 30, 0, 0])
  expect driver.connect().mode == vga
}

test "a 17th projector displaces the one that gave a picture longest ago"
    with Connector = hall_with(lecture, Cable(10)) {
  var driver = Driver(), probes = List<Int>()
  for id in List.filled_by(16, at => u64(at + 1)) + [u64(1), 17, 1, 2] {
    Connector.plug_in(Projector(Abilities { ..lecture, id }))
    probes.push(driver.connect().report.probes())
  }

  expect probes[16..] == [1, 3, 1, 3]
}
