// A projector that's replaced or unplugged, between handshakes or in the middle of one.

import ./capabilities { Abilities }
import ./connector { Connector, Signals, Strengths }
import ./handshake { Driver }
import ./hardware { Calls, Switcher, calls_since, calls_so_far }
import ./links { Link }
import ./modes { Depth, Timing }
import ./samples { aging, hall_with, lecture, modern, twin, ultra_hd, wxga }
import ./simulator { Cable, Projector }

with Connector = hall_with(modern, Cable(30))

test "a replacement has its own modes, even if it has the same id" {
  var driver = Driver()
  _ = driver.connect()
  replacement = Abilities { ..aging, id: each(aging.id, modern.id) }
  Connector.plug_in(Projector(replacement))
  expect driver.poll()?.report.abilities == replacement
  expect Connector.screen() == :picture(wxga)
}

test "a replacement that can't be read gets no picture" {
  var driver = Driver()
  _ = driver.connect()
  Connector.plug_in(Projector { abilities: aging, block: [0; 128] })
  expect driver.poll() fails :bad_block(:checksum)
  expect Connector.screen() == :dark
}

test "a swap at any moment of the handshake never passes on the old modes" {
  replacement = each(twin, aging)
  var refusals = 0
  for calls in 0..68 {
    var hall = hall_with(modern, Cable { ..Cable(30), bit_errors: 0.01 }), driver = Driver()
    hall.plug_in_after(calls, Projector(replacement))
    with Connector = edit hall {
      _ = driver.connect() catch :replugged { refusals += 1 }
    }

    expect hall.screen() != :garbled

    // By the end of these, the swap has happened and been dealt with.
    with Connector = edit hall {
      for _ in 0..50 { _ = driver.poll() }
    }

    expect hall.screen() == :picture(wxga)
  }

  expect 38 < refusals < 63
}

test "a swap before any call but the first two is reported, even as the picture starts" {
  var driver = Driver()
  _ = driver.connect()

  // Those two blank the picture and note the plug. The last two start it and check the plug.
  calls = Connector.blank.calls.size
    + Connector.plug.calls.size
    + Connector.read_block.calls.size
    + Connector.probe.calls.size
    + Connector.show.calls.size

  replacement = each(some(Projector(aging)), some(Projector(modern)), none)
  for earlier_calls in 2..calls {
    var hall = hall_with(modern, Cable(30)), fresh = Driver()
    hall.plug_in_after(earlier_calls, replacement)
    with Connector = edit hall { expect fresh.connect() fails :replugged }
    expect hall.screen() == :dark
  }
}

// Hardware that counts each plugging and stops the picture when the plug is pulled, but keeps its
// link settings, and so will start a picture for whatever is plugged in next.
type KeepsSettings { settings: (Link, Strengths)? = none }

KeepsSettings is Connector {
  forward plug, read_block, blank, is_locked

  fn probe(edit self, link: Link, strengths: Strengths) -> Signals? {
    @settings = (link, strengths)
    Connector.probe(link, strengths)
  }

  fn show(self, timing: Timing, depth: Depth) {
    if @settings is some((link, strengths)) { _ = Connector.probe(link, strengths) }
    Connector.show(timing, depth)
  }
}

test "a replacement isn't left with the old mode, even if the hardware has started it" {
  for calls in 0..68 {
    var hall = hall_with(modern, Cable(30)), driver = Driver()
    hall.plug_in_after(calls, Projector(twin))
    with Connector = edit hall, Connector = KeepsSettings {} {
      for _ in 0..50 {
        _ = driver.poll() catch :replugged { none }
      }
    }

    expect hall.screen() == :picture(wxga)
  }
}

test "a replacement gets its own mode at the next poll, even if the lanes stay locked" {
  var hall = hall_with(lecture, Cable(10)), switcher = Switcher {}, driver = Driver()
  with Connector = edit hall, Connector = edit switcher { expect driver.connect().mode == ultra_hd }

  hall.plug_in(Projector(twin))
  with Connector = edit hall, Connector = edit switcher {
    expect driver.poll()?.mode == wxga

    start = calls_so_far()
    expect driver.poll() is none
    expect calls_since(start) == Calls {}
  }

  expect hall.screen() == :picture(wxga)
}

test "polling stops the picture for an empty socket, even if the lanes stay locked" {
  var hall = hall_with(lecture, Cable(10)), switcher = Switcher {}, driver = Driver()
  with Connector = edit hall, Connector = edit switcher { _ = driver.connect() }

  hall.plug_in(none)
  with Connector = edit hall, Connector = edit switcher { expect driver.poll() fails :unplugged }
  expect switcher.sent is none
}

test "a bad block isn't blamed on the projector that has since been plugged in" {
  var block = [u8(0); 128]
  capabilities.seal(edit block)
  Connector.plug_in(Projector { abilities: modern, block })
  Connector.plug_in_after(3, Projector(aging))
  var driver = Driver()
  expect driver.connect() fails :replugged
}

test "a plug that's pulled during the reads isn't blamed on the projector" {
  Connector.plug_in_after(2, none)
  var driver = Driver()
  expect driver.connect() fails :replugged
}
