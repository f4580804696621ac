// How training went on each link, and which modes that rules out.

import ./capabilities { Abilities }
import ./choice { is_possible }
import ./limits { Limits }
import ./links { Link, link_count }
import ./modes { Mode }
import ./training { Trial }
import ./wishes { Wishes }

// These are indexed by link. A link that wasn't tried has no trial.
pub type Trials = [Trial?; link_count]

pub spec fn has_failed(trials: Trials, link: Link) -> Bool {
  trials[Int(link)] is some(trial) and trial.fault is not none
}

// Whether every link that could have carried a mode has failed.
pub spec fn is_ruled_out(abilities: Abilities, limits: Limits, trials: Trials, mode: Mode) -> Bool {
  every link: Link {
    if is_possible(abilities, limits, link, mode) { has_failed(trials, link) }
  }
}

pub spec fn nothing_better(
  abilities: Abilities,
  limits: Limits,
  wishes: Wishes,
  trials: Trials,
  chosen: Mode?,
) -> Bool {
  // Driver.connect only passes this fact along, and its proof gets lost if it looks inside.
  opaque

  every entry in abilities.modes {
    if entry is some(mode) {
      (chosen is some(shown) and not wishes.prefers(mode, shown))
        or is_ruled_out(abilities, limits, trials, mode)
    }
  }
}
