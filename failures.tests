// Handshakes that give no picture, and what they say about it.

import ./capabilities { Abilities, Block, mode_entries }
import ./connector { Connector, Signals, Strengths }
import ./handshake { Driver }
import ./limits { Limits }
import ./links { Link }
import ./samples { hall_with, lecture, modern }
import ./simulator { Cable, Projector }

with Connector = hall_with(modern, Cable(30))

test "each way of having no picture is named, and leaves the screen dark" {
  var driver = Driver()
  _ = driver.connect()
  Connector.cable = Cable(255)
  expect driver.connect() fails :no_link(_)
  expect Connector.screen() == :dark

  Connector.cable.bit_errors = 0.5
  expect driver.connect() fails :no_link(_)
  Connector.plug_in(Projector(modern))
  expect driver.connect() fails :bad_block(:checksum)
  Connector.cable.lost_answers = 1.0
  expect driver.connect() fails :silent

  var block = [u8(0); 128]
  capabilities.seal(edit block)
  Connector.cable = Cable(1)
  Connector.plug_in(Projector { abilities: modern, block })
  expect driver.connect() fails :bad_block(:magic)

  Connector.plug_in(none)
  expect driver.connect() fails :unplugged
  expect Connector.show.calls.size == 1
}

fn complaint(limits: Limits = Limits {}) -> Text {
  var driver = Driver()
  driver.limits = limits
  _ = driver.connect() catch problem { return "{problem}" }
  panic("there was a picture")
}

test "each way of having no picture is told in its own words" {
  Connector.cable = Cable(255)
  expect complaint() == "no mode suits both the projector and the cable"
  Connector.cable.bit_errors = 0.5
  expect complaint() == "the capability block fails its checksum"
  Connector.cable.lost_answers = 1.0
  expect complaint() == "the projector didn't send its capability block"
  Connector.plug_in_after(2, none)
  expect complaint() == "the plug was pulled during the handshake"
  expect complaint() == "no projector is plugged in"
}

test "an impossible header is told by the field that's wrong" {
  (at, text) = each(
    (3, "the capability block is of an unknown kind"),
    (16, "the capability block has an unknown rate"),
    (17, "the capability block has an impossible number of lanes"),
    (18, "the capability block claims more modes than it has room for"),
  )

  var projector = Projector(modern)
  projector.block[at] = 0xff
  capabilities.seal(edit projector.block)
  Connector.plug_in(projector)
  expect complaint() == text
}

test "the computer is blamed for having no picture if its limits alone leave no mode" {
  // The projector's own clock rules out one mode, and the limits the other two.
  Connector.plug_in(Projector(Abilities { ..lecture, max_pixel_clock_khz: 300_000 }))
  limits = each(Limits { max_pixel_clock_khz: 50_000 }, Limits { max_rate: :low, max_lanes: 2 })
  expect complaint(limits)
    == "the computer's limits rule out every mode that the projector can show"
  expect Connector.probe never called
}

test "it isn't blamed if training failed, or if the projector had no mode to begin with" {
  Connector.cable = Cable(255)
  abilities = each(
    modern,
    Abilities { ..modern, max_pixel_clock_khz: 1 },
    Abilities { ..modern, modes: mode_entries([]) },
  )
  Connector.plug_in(Projector(abilities))
  expect complaint(Limits { max_pixel_clock_khz: 50_000 })
    == "no mode suits both the projector and the cable"
}

// Loses every answer but that of the 15th read. The hall still gets each call, and counts its time.
type Slowest { reads: Int = 0 }

Slowest is Connector {
  forward plug, show, blank, is_locked

  fn read_block(edit self) -> Block? {
    @reads += 1
    block = Connector.read_block()
    if @reads == 15 { block } else { none }
  }

  fn probe(self, link: Link, strengths: Strengths) -> Signals? {
    _ = Connector.probe(link, strengths)
    none
  }
}

test "a last-minute block and no answer to any probe still end within 3 seconds" {
  // With a mode that every link carries, all 12 are tried.
  var hall = hall_with(each(lecture, modern), Cable(10)), driver = Driver()
  with Connector = edit hall, Connector = Slowest {} { expect driver.connect() fails :no_link(_) }
  expect Connector.read_block.calls.size == 15
  expect hall.elapsed <= 3s and hall.screen() == :dark
}
