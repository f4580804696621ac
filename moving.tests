// A driver that's taken from one hall to another.

import ./capabilities { Abilities, mode_entries }
import ./connector { Connector, ConnectorId }
import ./handshake { Driver }
import ./samples { aging, hall_with, lecture, ultra_hd, xga }
import ./simulator { Cable, Hall, Projector }

// Returns a driver that has left a picture running in the first hall.
fn from_first_hall() -> Driver {
  var driver = Driver()
  with Connector = hall_with(lecture, Cable(10)) { expect driver.connect().mode == ultra_hd }
  driver
}

// It has the same plug count and seed as the first.
fn second_hall(abilities: Abilities) -> Hall {
  var hall = Hall(ConnectorId(2), Cable(10))
  hall.plug_in(Projector(abilities))
  hall
}

test "a second hall whose block can't be read doesn't get the first projector's mode" {
  small = Abilities { ..aging, id: each(aging.id, lecture.id), modes: mode_entries([xga]) }
  var driver = from_first_hall(), hall = second_hall(small)
  reads = Connector.read_block.calls.size
  probes = Connector.probe.calls.size

  hall.cable.bit_errors = 0.5
  with Connector = edit hall { expect driver.poll() fails :bad_block(:checksum) }
  expect Connector.read_block.calls.size == reads + 15 and Connector.probe.calls.size == probes
  expect hall.screen() == :dark

  hall.cable.bit_errors = 0.0
  with Connector = edit hall { expect driver.poll()?.mode == xga }
  expect hall.screen() == :picture(xga)
}

test "remembered settings go to a second hall, which then has its own earlier block" {
  var driver = from_first_hall(), hall = second_hall(lecture)
  with Connector = edit hall {
    moved = driver.poll() else panic("the picture was left alone")
    expect moved.mode == ultra_hd and moved.report.reads == 1 and moved.report.probes() == 1
  }

  hall.cable.bit_errors = 0.5
  with Connector = edit hall { expect driver.connect().report.rests_on_earlier_block }
  expect hall.screen() == :picture(ultra_hd)
}
