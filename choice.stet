// Chooses the best mode for a link.

must not panic

import ./capabilities { Abilities }
import ./limits { Limits }
import ./links { Link }
import ./modes { Mode }
import ./wishes { Wishes }

// Whether the computer can send this mode over this link, and the projector show it, if the link
// trains.
pub spec fn is_possible(abilities: Abilities, limits: Limits, link: Link, mode: Mode) -> Bool {
  abilities.supports_link(link)
    and abilities.supports_mode(mode)
    and limits.allows_link(link)
    and limits.allows_mode(mode)
    and link.carries(mode)
}

pub spec fn has_link_for(abilities: Abilities, limits: Limits, mode: Mode) -> Bool {
  any link: Link { is_possible(abilities, limits, link, mode) }
}

pub spec fn has_any_mode(abilities: Abilities, limits: Limits) -> Bool {
  // Driver.connect only passes this fact along, and its proof gets lost if it looks inside.
  opaque

  any entry in abilities.modes {
    entry is some(mode) and has_link_for(abilities, limits, mode)
  }
}

pub spec fn is_best(
  abilities: Abilities,
  limits: Limits,
  wishes: Wishes,
  link: Link,
  mode: Mode,
) -> Bool {
  is_possible(abilities, limits, link, mode) and every entry in abilities.modes {
    if entry is some(other) and is_possible(abilities, limits, link, other) {
      not wishes.prefers(other, mode)
    }
  }
}

pub fn best_mode(abilities: Abilities, limits: Limits, wishes: Wishes, link: Link) -> Mode? {
  claim match result {
    some(mode) => is_best(abilities, limits, wishes, link, mode)
    none => every entry in abilities.modes {
      if entry is some(mode) { not is_possible(abilities, limits, link, mode) }
    }
  }

  if not abilities.supports_link(link) or not limits.allows_link(link) { return none }
  var best: Mode? = none
  for at, entry in abilities.modes {
    invariant if best is some(leader) { is_possible(abilities, limits, link, leader) }
    invariant every i in 0..at {
      if abilities.modes[i] is some(other) and is_possible(abilities, limits, link, other) {
        best is some(leader) and not wishes.prefers(other, leader)
      }
    }

    mode = entry else continue
    if best is some(leader) and not wishes.prefers(mode, leader) { continue }
    if abilities.supports_mode(mode) and limits.allows_mode(mode) and link.carries(mode) {
      best = mode
    }
  }

  best
}

// Wishes rule nothing out: a link has a mode with them exactly when it has one without.
pub proof fn wishes_cost_no_link(abilities: Abilities, limits: Limits, wishes: Wishes, link: Link) {
  claim (best_mode(abilities, limits, wishes, link) is none)
    == (best_mode(abilities, limits, Wishes {}, link) is none)
}
