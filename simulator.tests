import ./capabilities { mode_entries }
import ./handshake { Driver }
import ./samples { aging, full_hd, hall_with, modern, ultra_hd, xga }

test "each lane has its own window" with Connector = hall_with(modern, Cable(10, [0, 0, 2, 30])) {
  expect Connector.probe(:high_x4, [6, 8, 6, 15]) == [:locked, :too_strong, :too_weak, :too_weak]
  expect Connector.probe(:high_x4, [7, 7, 9, 0]) == [:locked, :locked, :locked, :too_weak]
  expect Connector.elapsed == 10ms
}

test "a link beyond the projector gets no answer" with Connector = hall_with(aging, Cable(1)) {
  expect Connector.probe(each(Link.high_x1, Link.low_x4), [0; 4]) is none
}

test "a picture needs a locked link that carries a supported mode" {
  var hall = hall_with(modern, Cable(10))
  for (strength, mode, screen) in [
    (6, full_hd, Screen.picture(full_hd)),
    (5, full_hd, Screen.garbled),
    (6, ultra_hd, Screen.garbled),
    (6, xga, Screen.garbled),
  ] {
    with Connector = edit hall {
      Connector.blank()
      _ = Connector.probe(:high_x2, [strength; 4])
      Connector.show(mode.timing(), mode.depth)
      expect Connector.is_locked() == (strength == 6)
    }

    expect hall.screen() == screen
  }
}

test "a swap changes the plug and loses the link" with Connector = hall_with(modern, Cable(10)) {
  Connector.plug_in_after(2, Projector(modern))
  first = Connector.plug()
  _ = Connector.probe(:high_x2, [6; 4])
  Connector.show(full_hd.timing(), full_hd.depth)
  expect Connector.screen() == :dark and Connector.plug() != first
}

test "an empty socket answers nothing" with Connector = Hall(ConnectorId(1), Cable(1)) {
  expect Connector.plug() is none and Connector.read_block() is none
  expect Connector.probe(:low_x1, [0; 4]) is none
}

test "noise damages the block" with Connector = hall_with(modern, Cable(1)) {
  expect Connector.read_block() == Projector(modern).block
  Connector.cable.bit_errors = 0.05
  expect Connector.read_block() is some(block) and not capabilities.is_intact(block)
}

test "of two modes with one timing, the screen has the better, however they're listed" {
  lesser = Mode { width: 64, height: 64, refresh: 65_527, depth: 6 }
  better = Mode { ..lesser, refresh: 65_528 }
  expect lesser.timing() == better.timing()

  modes = mode_entries(each([lesser, better], [better, lesser]))
  var driver = Driver(), hall = hall_with(Abilities { ..modern, modes }, Cable(2))
  with Connector = edit hall { expect driver.connect().mode == better }
  expect hall.screen() == :picture(better)
}
