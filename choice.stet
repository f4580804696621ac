// Chooses the best mode for a link.

must not panic

import ./capabilities { Abilities }
import ./links { Link }
import ./modes { Mode }

// Whether the projector can show this mode over this link, if the link trains.
pub spec fn is_possible(abilities: Abilities, link: Link, mode: Mode) -> Bool {
  abilities.supports_link(link) and abilities.supports_mode(mode) and link.carries(mode)
}

pub spec fn is_best(abilities: Abilities, link: Link, mode: Mode) -> Bool {
  is_possible(abilities, link, mode) and every entry in abilities.modes {
    if entry is some(other) and is_possible(abilities, link, other) { not other.outranks(mode) }
  }
}

pub fn best_mode(abilities: Abilities, link: Link) -> Mode? {
  claim match result {
    some(mode) => is_best(abilities, link, mode)
    none => every entry in abilities.modes {
      if entry is some(mode) { not is_possible(abilities, link, mode) }
    }
  }

  if not abilities.supports_link(link) { return none }
  var best: Mode? = none
  for entry in abilities.modes {
    mode = entry else continue
    if best is some(leader) and not mode.outranks(leader) { continue }
    if abilities.supports_mode(mode) and link.carries(mode) { best = mode }
  }

  best
}
