// Projectors and modes that several files' tests share.

import ./capabilities { Abilities, mode_entries }
import ./modes { Mode }
import ./simulator { Cable, Hall, Projector }

pub const deep_ultra_hd = Mode { width: 3840, height: 2160, refresh: 6000, depth: 10 }
pub const ultra_hd = Mode { width: 3840, height: 2160, refresh: 6000 }
pub const slow_ultra_hd = Mode { width: 3840, height: 2160, refresh: 3000 }
pub const full_hd = Mode { width: 1920, height: 1080, refresh: 6000 }
pub const wxga = Mode { width: 1280, height: 800, refresh: 6000 }
pub const xga = Mode { width: 1024, height: 768, refresh: 6000 }
pub const vga = Mode { width: 640, height: 480, refresh: 6000 }

pub const modern = Abilities {
  id: 1,
  max_pixel_clock_khz: 600_000,
  rate: :ultra,
  lanes: 4,
  modes: mode_entries([full_hd, vga, deep_ultra_hd, slow_ultra_hd, ultra_hd]),
}

// It has no mode in common with the modern one.
pub const aging = Abilities {
  id: 2,
  max_pixel_clock_khz: 100_000,
  rate: :medium,
  lanes: 2,
  modes: mode_entries([xga, wxga]),
}

pub fn hall_with(abilities: Abilities, cable: Cable, seed: u64 = 0) -> Hall {
  var hall = Hall(cable, seed)
  hall.plug_in(Projector(abilities))
  hall
}
