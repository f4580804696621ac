// A lecturer's day, in simulated halls.

import handshake { Driver }
import handshake/capabilities { Abilities, mode_entries, seal }
import handshake/connector { Connector, ConnectorId }
import handshake/limits { Limits }
import handshake/modes { Mode }
import handshake/report { Report }
import handshake/simulator { Cable, Hall, Projector }
import handshake/wishes { Shape, Wishes }

const modern = Abilities {
  id: 1001,
  max_pixel_clock_khz: 600_000,
  rate: :ultra,
  lanes: 4,
  modes: mode_entries([
    Mode { width: 3840, height: 2160, refresh: 6000 },
    Mode { width: 3840, height: 2160, refresh: 3000 },
    Mode { width: 1920, height: 1080, refresh: 6000 },
    Mode { width: 1280, height: 720, refresh: 5994 },
  ]),
}

const aging = Abilities {
  id: 1002,
  max_pixel_clock_khz: 100_000,
  rate: :medium,
  lanes: 2,
  modes: mode_entries([
    Mode { width: 1600, height: 1200, refresh: 6000 },
    Mode { width: 1280, height: 800, refresh: 6000 },
  ]),
}

fn main() {
  var driver = Driver(), hall = Hall(ConnectorId(1), Cable(3))
  hall.plug_in(Projector(modern))
  connect("A seminar room, with 3 m of new cable", edit driver, edit hall)

  hall.cable = Cable { ..Cable(25, wear: [0, 2, 30, 1]), bit_errors: 0.02 }
  hall.plug_in(Projector(Abilities { ..modern, id: 1003 }))
  connect("The great hall, with 25 m of noisy cable and a broken lane", edit driver, edit hall)
  connect("The great hall again, after lunch", edit driver, edit hall)

  hall.plug_in_after(8, Projector(aging))
  connect("A technician swaps the projector during the handshake", edit driver, edit hall)
  connect("The spare projector", edit driver, edit hall)

  hall.cable = Cable(25, wear: [30, 0, 0, 0])
  connect("Someone rolls a lectern over the cable", edit driver, edit hall)

  hall.cable = Cable(10)
  hall.plug_in(Projector(modern))
  driver.limits = Limits { max_rate: :high, max_lanes: 2 }
  connect("An evening class, through a two-lane dock", edit driver, edit hall)

  driver.wishes = Wishes { least_refresh_hz: 60, shape: Shape { width: 21, height: 9 } }
  connect("The class watches a wide film, and wishes for 60 Hz and 21:9", edit driver, edit hall)

  hall.cable.bit_errors = 0.5
  connect("Someone treads on the cable, and it scrambles the block", edit driver, edit hall)

  hall.cable = Cable(10)
  driver.limits.max_pixel_clock_khz = 50_000
  connect("A guest brings a very old laptop", edit driver, edit hall)

  var annex = Hall(ConnectorId(2), Cable(10)), faulty = Projector(Abilities { ..modern, id: 1004 })
  faulty.block[25] = 18  // This is the depth of its first mode.
  seal(edit faulty.block)
  annex.plug_in(faulty)
  driver.limits = Limits {}
  driver.wishes = Wishes {}
  connect("The annex, whose projector lists an impossible mode", edit driver, edit annex)
}

fn connect(scene: Str, edit driver: Driver, edit hall: Hall) {
  Console.print(scene)
  start = hall.elapsed
  connection = with Connector = edit hall {
    driver.connect() catch problem {
      Console.print("  No picture: {problem}")
      if problem is :no_link(report) { print_reasons(report) }
      return
    }
  }

  report = connection.report
  reads = report.reads.with_noun("read", "reads")
  repair = if report.is_repaired { " (repaired by voting)" } else { "" }
  probes = report.probes().with_noun("probe", "probes")
  Console.print("  Showing {connection.mode}, on {connection.link}")
  if report.rests_on_earlier_block { Console.print("  Going by the earlier block") }
  for wish in connection.missed_wishes() { Console.print("  Misses the wish for {wish}") }
  Console.print("  Took {hall.elapsed - start}: {reads}{repair} and {probes}")
  print_reasons(report)
}

fn print_reasons(report: Report) {
  for rejection in report.rejections() { Console.print("  Not {rejection}") }
  for entry in report.unusable_entries() { Console.print("  In the block, {entry}") }
}
