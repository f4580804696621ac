// Handshakes whose block lists modes with impossible numbers.

import ./capabilities { seal }
import ./connector { Connector }
import ./handshake { Driver }
import ./report { Report }
import ./samples { hall_with, lecture, slow_ultra_hd }
import ./simulator { Cable, Projector }

with Connector = hall_with(lecture, Cable(10))

// The block keeps whatever else it had, past its new count.
fn listing(entries: [(u16, u16, u16, u8)]) -> Projector {
  var projector = Projector(lecture)
  edit block = projector.block
  block[18] = u8(entries.size)
  for i, (width, height, refresh, depth) in entries {
    block.store_le16(19 + 7 * i, width)
    block.store_le16(21 + 7 * i, height)
    block.store_le16(23 + 7 * i, refresh)
    block[25 + 7 * i] = depth
  }

  seal(edit block)
  projector
}

fn texts(report: Report) -> List<Text> { report.unusable_entries().map(entry => "{entry}") }

test "a sound block has none, though its entries past the count are all zeros" {
  var driver = Driver()
  expect texts(driver.connect().report) == []
}

test "an impossible entry is listed apart from the rejections, and by the earlier block too" {
  Connector.plug_in(listing([(3840, 2160, 6000, 18), (3840, 2160, 3000, 8), (1920, 1080, 6000, 8)]))
  var driver = Driver()
  report = driver.connect().report
  expect Connector.screen() == :picture(slow_ultra_hd) and report.rejections() == []
  expect texts(report) == ["entry 0 (3840x2160 at 60 Hz, 18-bit) has an impossible depth"]

  Connector.cable.bit_errors = 0.5
  again = driver.connect().report
  expect again.rests_on_earlier_block and again.unusable_entries() == report.unusable_entries()
}

test "with no other mode, there's no probe, and the failure's report lists them" {
  Connector.plug_in(listing([(63, 63, 6000, 8), (1920, 1080, 999, 5)]))
  var driver = Driver()
  report = driver.connect().report catch :no_link(report) { report }
  expect report.chosen is none and report.rejections() == []
  expect Connector.probe never called
  expect texts(report) == [
    "entry 0 (63x63 at 60 Hz, 8-bit) has an impossible width",
    "entry 1 (1920x1080 at 9.99 Hz, 5-bit) has an impossible refresh",
  ]
}

test "positions count the usable entries too, up to the last that a block has room for" {
  var entries: [(u16, u16, u16, u8); 15] = [(1920, 1080, 6000, 8); 15]
  entries[3] = (64, 0, 5, 0)
  entries[14] = (0xffff, 0xffff, 0xffff, 0xff)
  Connector.plug_in(listing(entries))
  var driver = Driver()
  expect texts(driver.connect().report) == [
    "entry 3 (64x0 at 0.05 Hz, 0-bit) has an impossible height",
    "entry 14 (65535x65535 at 655.35 Hz, 255-bit) has an impossible depth",
  ]
}
