// Trains links until one locks, beginning with those that would give the best picture.

must only panic explicitly

import ./capabilities { Abilities }
import ./choice { best_mode, has_any_mode, is_best }
import ./connector { Connector }
import ./limits { Limits }
import ./links { Link, link_count }
import ./memory { Hints }
import ./modes { Mode }
import ./training { max_probes, train }
import ./trials { Trials, has_failed, nothing_better }
import ./wishes { Wishes }

pub data Picture { mode: Mode, link: Link }

// The best mode of each link that's still worth trying.
type Offers = [Mode?; link_count]

pub data Outcome { picture: Picture?, trials: Trials }

// Whether a mode is better than the picture that the lecturer got, if any.
pub spec fn would_improve(wishes: Wishes, mode: Mode, picture: Picture?) -> Bool {
  if picture is some(shown) { wishes.prefers(mode, shown.mode) } else { true }
}

spec fn offers_left(offers: Offers) -> Int { offers.count(offer => offer is not none) }

// Of the links that give the same picture, the favorite wins, and then the first in Link's order.
fn best_offer(offers: Offers, wishes: Wishes, favorite: Link?) -> Picture? {
  claim if result is some(best) { offers[Int(best.link)] == best.mode }
  claim every offer in offers {
    if offer is some(mode) { not would_improve(wishes, mode, result) }
  }

  claim every link: Link {
    if result is some(best) and offers[Int(link)] == best.mode {
      best.link == favorite or (link != favorite and Int(best.link) <= Int(link))
    }
  }

  var best: Picture? = none
  for at, offer in offers {
    invariant if best is some(leader) {
      Int(leader.link) < at and offers[Int(leader.link)] == leader.mode
    }

    invariant every link: Link {
      if Int(link) < at and offers[Int(link)] is some(mode) {
        best is some(leader)
          and not wishes.prefers(mode, leader.mode)
          and if mode == leader.mode {
            leader.link == favorite or (link != favorite and Int(leader.link) <= Int(link))
          }
      }
    }

    mode = offer else continue
    link = Link.all[at]
    is_ahead = match best {
      some(leader) =>
        wishes.prefers(mode, leader.mode) or (mode == leader.mode and link == favorite)
      none => true
    }

    if is_ahead { best = Picture { mode, link } }
  }

  best
}

// A mode that could have improved the picture has a link whose own best mode would have too.
proof fn no_link_is_left(
  abilities: Abilities,
  limits: Limits,
  wishes: Wishes,
  trials: Trials,
  picture: Picture?,
) {
  require every link: Link {
    if best_mode(abilities, limits, wishes, link) is some(mode)
        and would_improve(wishes, mode, picture) {
      has_failed(trials, link)
    }
  }

  claim nothing_better(abilities, limits, wishes, trials, picture?.mode)
}

// The claims hold whatever the hints are.
pub fn train_best_link(
  abilities: Abilities,
  hints: Hints,
  limits: Limits,
  wishes: Wishes,
) -> Outcome {
  claim if result.picture is some(picture) {
    is_best(abilities, limits, wishes, picture.link, picture.mode)
  }

  claim if result.picture is some(picture) {
    last Connector.probe(link, _) returned some(signals)
      and link == picture.link
      and every lane in 0..link.lanes { signals[lane] == :locked }
  }

  // No picture is given up while a link that could carry it is untried.
  claim every link: Link {
    if best_mode(abilities, limits, wishes, link) is some(mode)
        and would_improve(wishes, mode, result.picture) {
      has_failed(result.trials, link)
    }
  }

  claim nothing_better(abilities, limits, wishes, result.trials, result.picture?.mode)

  // Wishes never cost the picture. There's only none if each link that would have been tried
  // without them has failed.
  claim every link: Link {
    if result.picture is none and best_mode(abilities, limits, Wishes {}, link) is not none {
      has_failed(result.trials, link)
    }
  }

  // No time goes on a link that would give no picture, and each starts from its own hint.
  claim before train(link, hint) {
    best_mode(abilities, limits, wishes, link) is not none and hint == hints.strengths[Int(link)]
  }

  claim before Connector.probe(link, _) { limits.allows_link(link) }
  claim if not has_any_mode(abilities, limits) { Connector.probe never called }

  // Each trial that's reported really took place.
  claim every link: Link {
    if result.trials[Int(link)] is some(trial) { train(link) returned trial }
  }

  claim Connector.probe.calls.size <= link_count * max_probes
  claim terminates

  var offers: Offers = [none; link_count], trials: Trials = [none; link_count]
  for link in Link.all {
    offers[Int(link)] = best_mode(abilities, limits, wishes, link)
  }

  while best_offer(offers, wishes, hints.link) is some(picture) {
    decreases offers_left(offers)
    invariant Connector.probe.calls.size <= (link_count - offers_left(offers)) * max_probes
    invariant every link: Link {
      if offers[Int(link)] is none {
        best_mode(abilities, limits, wishes, link) is none or has_failed(trials, link)
      } else {
        offers[Int(link)] == best_mode(abilities, limits, wishes, link)
      }
    }

    prove best_mode(abilities, limits, wishes, picture.link) == picture.mode
    prove is_best(abilities, limits, wishes, picture.link, picture.mode)
    prove has_any_mode(abilities, limits)
    at = Int(picture.link)
    trial = train(picture.link, hints.strengths[at])
    trials[at] = trial
    if trial.fault is none {
      proof no_link_is_left(abilities, limits, wishes, trials, picture)
      return Outcome { picture, trials }
    }

    offers[at] = none
  }

  proof no_link_is_left(abilities, limits, wishes, trials, none)
  Outcome { picture: none, trials }
}
