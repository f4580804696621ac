// What a handshake found out.

pub module

must not panic

import ./capabilities { Abilities }
import ./links { link_count }
import ./training { Trial }

// These are indexed by link. A link that wasn't tried has no trial.
pub type Trials = [Trial?; link_count]

pub data Report {
  abilities: Abilities,

  // How many times the capability block was read, and whether it had to be rebuilt from the copies.
  reads: Size,
  is_repaired: Bool,
  trials: Trials,
}

// How many training attempts were made, over all of the links.
pub fn Report.probes(self) -> Int { @trials.sum(trial => trial?.probes else 0) }
