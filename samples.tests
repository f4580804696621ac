// Modes, projectors, wishes, cables and halls that several files' tests share.

import ./capabilities { Abilities, mode_entries }
import ./connector { ConnectorId }
import ./modes { Mode }
import ./simulator { Cable, Hall, Projector, Window }
import ./wishes { Resolution, Shape }

pub const deep_ultra_hd = Mode { width: 3840, height: 2160, refresh: 6000, depth: 10 }
pub const ultra_hd = Mode { width: 3840, height: 2160, refresh: 6000 }
pub const slow_ultra_hd = Mode { width: 3840, height: 2160, refresh: 3000 }
pub const film_ultra_hd = Mode { width: 3840, height: 2160, refresh: 2400 }
pub const wuxga = Mode { width: 1920, height: 1200, refresh: 6000 }
pub const video_full_hd = Mode { width: 1920, height: 1080, refresh: 5994 }
pub const full_hd = Mode { width: 1920, height: 1080, refresh: 6000 }
pub const wxga = Mode { width: 1280, height: 800, refresh: 6000 }
pub const hd = Mode { width: 1280, height: 720, refresh: 6000 }
pub const xga = Mode { width: 1024, height: 768, refresh: 6000 }
pub const vga = Mode { width: 640, height: 480, refresh: 6000 }

pub const modern = Abilities {
  id: 1,
  max_pixel_clock_khz: 600_000,
  rate: :ultra,
  lanes: 4,
  modes: mode_entries([full_hd, vga, deep_ultra_hd, slow_ultra_hd, ultra_hd]),
}

pub const lecture = Abilities { ..modern, modes: mode_entries([ultra_hd, slow_ultra_hd, full_hd]) }

// It has a choice of refreshes, shapes and sizes.
pub const versatile = Abilities {
  ..modern,
  modes: mode_entries([ultra_hd, slow_ultra_hd, film_ultra_hd, wuxga, video_full_hd, xga]),
}

// It has no mode in common with the modern one.
pub const aging = Abilities {
  id: 2,
  max_pixel_clock_khz: 100_000,
  rate: :medium,
  lanes: 2,
  modes: mode_entries([xga, wxga]),
}

// It has the id and the links of `modern`, `lecture` and `versatile`, but none of their modes. So
// it trains just as they do, and only its block or the plug gives it away.
pub const twin = Abilities { ..modern, modes: mode_entries([wxga]) }

pub const wide = Shape { width: 16, height: 9 }
pub const boxy = Shape { width: 4, height: 3 }
pub const full_hd_size = Resolution { width: 1920, height: 1080 }

// A lane that locks at just this strength.
pub fn only(strength: Int) -> Window { Window { weakest: strength, strongest: strength } }

// A lane that's too weak below this strength, and too strong from there on.
pub fn turning_at(strength: Int) -> Window { Window { weakest: strength, strongest: strength - 1 } }

// A quiet cable whose lanes have these windows at every rate.
pub fn cable_of(windows: [Window; 4]) -> Cable { Cable { windows: [windows; 4] } }

// A cable that damages every block beyond repair.
pub fn scrambling(meters: u8) -> Cable { Cable { ..Cable(meters), bit_errors: 0.5 } }

// Every such hall has the same plug count, so a driver can only tell two apart by their ids.
pub fn hall_with(abilities: Abilities, cable: Cable, seed: u64 = 0, id: u64 = 1) -> Hall {
  var hall = Hall(ConnectorId(id), cable, seed)
  hall.plug_in(Projector(abilities))
  hall
}
