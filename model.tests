// Compares the driver with a slow model that can see the whole hall. The model is written from the
// spec and the README, and calls none of the driver's code.

import random
import ./capabilities { Abilities, mode_entries }
import ./connector { Connector }
import ./handshake { Driver }
import ./links { Rate }
import ./modes { Mode }
import ./samples { Switcher, modern }
import ./simulator { Cable, Hall, Projector, Screen, Window }

const lane_rates = [1_620_000_000, 2_700_000_000, 5_400_000_000, 8_100_000_000]

fn pixel_clock_hz(mode: Mode) -> Int {
  var blank = 15
  while blank * 100_000_000 <= 460 * (mode.height + blank) * mode.refresh { blank += 1 }
  (mode.width + 80) * (mode.height + blank) * mode.refresh / 100_000 * 1000
}

// The most bits a second that any link which could be trained puts on the wire.
fn best_wire_rate(abilities: Abilities, cable: Cable) -> Int {
  var best = 0
  for rate in 0..=Int(abilities.rate) {
    for lanes in [1, 2, 4] {
      windows = cable.windows[rate][..lanes]
      can_lock = windows.all(window => max(window.weakest, 0) <= min(window.strongest, 15))
      if lanes <= abilities.lanes and can_lock { best = max(best, lanes * lane_rates[rate]) }
    }
  }

  best
}

fn ranked(abilities: Abilities) -> List<Mode> {
  var modes = abilities.modes.filter_map(entry => entry)
  modes.sort_by(mode => (-mode.width * mode.height, -mode.refresh, -mode.depth, -mode.width))
  modes.dedup()
  modes
}

fn best_picture(abilities: Abilities, cable: Cable) -> Mode? {
  for mode in ranked(abilities) {
    clock = pixel_clock_hz(mode)
    fits_projector = clock <= Int(abilities.max_pixel_clock_khz) * 1000
    fits_link = clock * 3 * mode.depth * 10 <= best_wire_rate(abilities, cable) * 8
    if fits_projector and fits_link { return mode }
  }

  none
}

// The sizes and ids come from short lists, so that ties and shared ids are common.
fn any_abilities(edit rng: random.Rng) -> Abilities {
  sizes = [(640, 480), (1280, 720), (720, 1280), (1920, 1080), (2560, 1440), (3840, 2160)]
  var modes = List<Mode>()
  for _ in 0..rng.below(16) {
    (width, height) = sizes[rng.below(sizes.size)]
    refresh = [2400, 5994, 6000, 14_400][rng.below(4)]
    modes.push(Mode { width, height, refresh, depth: 6 + 2 * rng.below(3) })
  }

  Abilities {
    id: u64(rng.below(3)),
    max_pixel_clock_khz: u32(rng.below(1_400_000)),
    rate: Rate.all[rng.below(4)],
    lanes: [1, 2, 4, 4][rng.below(4)],
    modes: mode_entries(modes),
  }
}

// Its windows follow no pattern, so a faster rate may work where a slower one doesn't.
fn any_cable(edit rng: random.Rng) -> Cable {
  var cable = Cable { ..Cable(0), bit_errors: 0.002 * F64(rng.below(3)) }
  for edit windows in cable.windows {
    for edit window in windows {
      weakest = rng.between(-2, 17)
      window = Window { weakest, strongest: weakest + rng.between(-1, 5) }
    }
  }

  cable
}

type Step = swap_projector | swap_cable | replug

test "through any changes, the picture is the best that the hall allows" (
  seed: u64,
  steps: List<Step>,
) {
  var rng = random.new(seed), driver = Driver()
  var abilities = any_abilities(edit rng), hall = Hall(any_cable(edit rng), seed)
  for step in steps {
    match step {
      :swap_projector => abilities = any_abilities(edit rng)
      :swap_cable => hall.cable = any_cable(edit rng)
      :replug => {}
    }

    hall.plug_in(Projector(abilities))
    report = with Connector = edit hall {
      driver.connect().report catch :no_link(report) { report }
    }

    best = best_picture(abilities, hall.cable)
    expect hall.screen() == if best is some(mode) { Screen.picture(mode) } else { Screen.dark }

    modes = ranked(abilities)
    better = modes[..modes.find_where(mode => mode == best) else modes.size]
    expect report.rejections().map(rejection => rejection.mode) == better
  }
}

type Event = replace | replug | unplug | lose_lock | restart_driver | yield_to_another | poll

// The calls that hold up or interrupt a picture.
fn disturbances() -> Int {
  Connector.read_block.calls.size + Connector.probe.calls.size + Connector.blank.calls.size
}

test "behind a switcher, a poll connects exactly when the picture can't be trusted" (
  seed: u64,
  events: List<Event>,
) {
  var rng = random.new(seed), driver = Driver(), switcher = Switcher {}
  var abilities = any_abilities(edit rng), hall = Hall(Cable(10))
  var is_plugged = false, is_trusted = false
  for event in [Event.replug, :poll] + events + [Event.poll, :poll] {
    was_trusted = is_trusted
    is_trusted = false
    match event {
      :replace | :replug => {
        if event == :replace { abilities = any_abilities(edit rng) }
        hall.plug_in(Projector(abilities))
        is_plugged = true
      }
      :unplug => {
        hall.plug_in(none)
        is_plugged = false
      }
      :lose_lock => switcher.has_lock = false
      :restart_driver => driver = Driver()

      // This driver's handshake fails, and another's starts a picture, with the plug untouched.
      :yield_to_another => {
        hall.cable.lost_answers = 1.0
        with Connector = edit hall, Connector = edit switcher { expect driver.connect() fails _ }
        hall.cable.lost_answers = 0.0
        var other = Driver()
        with Connector = edit hall, Connector = edit switcher {
          _ = other.connect() catch _ {}
        }
      }
      :poll => {
        before = disturbances()
        is_left_alone = with Connector = edit hall, Connector = edit switcher {
          (driver.poll() is none) catch _ { false }
        }

        best = if is_plugged { best_picture(abilities, hall.cable) } else { none }
        expect switcher.sent == best.map(mode => mode.timing())
        expect is_left_alone == was_trusted and (disturbances() == before) == was_trusted
        is_trusted = best is not none
      }
    }
  }
}

test "any projector that a block can describe gets the best picture" (
  abilities: Abilities,
  seed: u64,
) {
  var rng = random.new(seed), driver = Driver(), hall = Hall(any_cable(edit rng), seed)
  hall.plug_in(Projector(abilities))
  chosen = with Connector = edit hall {
    some(driver.connect().mode) catch :no_link(_) { none }
  }

  expect chosen == best_picture(abilities, hall.cable)
  expect hall.screen() == if chosen is some(mode) { Screen.picture(mode) } else { Screen.dark }
}

test "of two modes with one timing, the screen has the better, however they're listed" {
  lesser = Mode { width: 64, height: 64, refresh: 65_527, depth: 6 }
  better = Mode { ..lesser, refresh: 65_528 }
  expect lesser.timing() == better.timing()

  var driver = Driver(), hall = Hall(Cable(2))
  modes = mode_entries(each([lesser, better], [better, lesser]))
  hall.plug_in(Projector(Abilities { ..modern, modes }))
  with Connector = edit hall { expect driver.connect().mode == better }
  expect hall.screen() == :picture(better)
}

test "with nothing changed, the second handshake is no longer than the first" (seed: u64) {
  var rng = random.new(seed), driver = Driver(), hall = Hall(any_cable(edit rng), seed)
  hall.plug_in(Projector(any_abilities(edit rng)))
  with Connector = edit hall {
    first = driver.connect() catch :no_link(_) { return }
    second = driver.connect()
    expect second.mode == first.mode and second.report.probes() <= first.report.probes()
    expect second.report.trials[Int(second.link)]?.probes == 1
  }
}

test "whatever the noise, a picture is sound and a handshake takes under 3 seconds" (seed: u64) {
  var rng = random.new(seed), driver = Driver(), hall = Hall(any_cable(edit rng), seed)
  hall.cable.bit_errors = rng.float() * 0.15
  hall.cable.lost_answers = rng.float()
  hall.cable.dropouts = rng.float() * 0.5
  hall.plug_in(Projector(any_abilities(edit rng)))
  screen = with Connector = edit hall {
    Screen.picture(driver.connect().mode) catch _ { :dark }
  }

  expect hall.screen() == screen
  expect hall.elapsed <= 2940ms
}

// Nothing provides the Connector here, so its answers are generated.
test "a projector that answers nonsense can't keep the driver busy" (_seed: u8) {
  for _ in 0..3 { Connector.plug.answer_next(connector.Plug(1)) }
  Connector.read_block.answer_next(capabilities.encode(modern))
  var driver = Driver()
  _ = driver.connect() catch _ {}
  expect 1 <= Connector.probe.calls.size <= 576
}
