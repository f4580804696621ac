// Draws the projectors, cables, limits, wishes and changes for generated.tests.

import random
import ./capabilities { Abilities, mode_entries }
import ./connector { ConnectorId }
import ./handshake { Driver }
import ./limits { Limits }
import ./links { Rate }
import ./modes { Mode }
import ./simulator { Cable, Hall, Projector, Window }
import ./wishes { Resolution, Shape, Wishes }

// The sizes and ids come from short lists, so that ties and shared ids are common.
pub fn any_abilities(edit rng: random.Rng) -> Abilities {
  sizes = [(640, 480), (1280, 720), (720, 1280), (1920, 1080), (2560, 1440), (3840, 2160)]
  var modes = List<Mode>()
  for _ in 0..rng.below(16) {
    (width, height) = sizes[rng.below(sizes.size)]
    refresh = [2400, 5994, 6000, 14_400][rng.below(4)]
    modes.push(Mode { width, height, refresh, depth: 6 + 2 * rng.below(3) })
  }

  Abilities {
    id: u64(rng.below(3)),
    max_pixel_clock_khz: u32(rng.below(1_400_000)),
    rate: Rate.all[rng.below(4)],
    lanes: [1, 2, 4, 4][rng.below(4)],
    modes: mode_entries(modes),
  }
}

// Its windows follow no pattern, so a faster rate may work where a slower one doesn't.
pub fn any_cable(edit rng: random.Rng) -> Cable {
  var cable = Cable { ..Cable(0), bit_errors: 0.002 * F64(rng.below(3)) }
  for edit windows in cable.windows {
    for edit window in windows {
      weakest = rng.between(-2, 17)
      window = Window { weakest, strongest: weakest + rng.between(-1, 5) }
    }
  }

  cable
}

pub fn any_limits(edit rng: random.Rng) -> Limits {
  var limits = Limits {}
  if rng.chance(0.5) { limits.max_rate = Rate.all[rng.below(4)] }
  if rng.chance(0.5) { limits.max_lanes = [1, 2, 4][rng.below(3)] }
  if rng.chance(0.5) { limits.max_pixel_clock_khz = 1 + rng.below(600_000) }
  limits
}

pub fn any_wishes(edit rng: random.Rng) -> Wishes {
  var wishes = Wishes {}
  if rng.chance(0.5) { wishes.least_refresh_hz = [24, 60, 61, 240][rng.below(4)] }
  if rng.chance(0.5) {
    wishes.shape = Shape { width: [12, 16, 21][rng.below(3)], height: 9 }
  }

  if rng.chance(0.5) {
    wishes.largest_size = Resolution {
      width: [600, 1280, 1920][rng.below(3)],
      height: [720, 1440][rng.below(2)],
    }
  }

  wishes
}

// A driver in a hall, whose projector has these abilities.
pub data Scene { driver: Driver, hall: Hall, abilities: Abilities, rng: random.Rng }

pub fn Scene.new(seed: u64) -> Scene {
  var rng = random.new(seed)
  abilities = any_abilities(edit rng)
  var hall = Hall(ConnectorId(1), any_cable(edit rng), seed)
  hall.plug_in(Projector(abilities))
  Scene { driver: Driver(), hall, abilities, rng }
}

pub type Change = nothing | projector | plug | driver | cable | wishes_and_limits

pub fn Scene.apply(edit self, change: Change) {
  match change {
    :nothing => {}
    :projector | :plug => {
      if change == :projector { @abilities = any_abilities(edit @rng) }
      @hall.plug_in(Projector(@abilities))
    }
    :driver => @driver = Driver()
    :cable => @hall.cable = any_cable(edit @rng)
    :wishes_and_limits => {
      @driver.wishes = any_wishes(edit @rng)
      @driver.limits = any_limits(edit @rng)
    }
  }
}
