// Remembers what worked with each projector. These are only hints about where training should
// start, and they hold no modes. A stale one or a shared id costs a few probes.

must only panic explicitly

import ./connector { Strengths }
import ./links { Link, link_count }
import ./trials { Trials }

// The memory has a fixed size so that the driver needs no heap.
pub const max_projectors = 16

pub data Hints {
  // The link that trained last time.
  link: Link? = none,

  // Where each link's search ended. For one that failed, that's where it will fail soonest.
  strengths: [Strengths?; link_count] = [none; link_count],
}

data Entry { id: u64, hints: Hints }

// The most recent success is first.
pub type Memory { entries: [Entry?; max_projectors] = [none; max_projectors] }

pub fn Memory.new() -> Memory { Memory {} }

pub fn Memory.recall(self, id: u64) -> Hints {
  for entry in @entries {
    if entry is some(known) and known.id == id { return known.hints }
  }

  Hints {}
}

// Records a successful handshake. A new projector displaces the one that was used longest ago.
pub fn Memory.remember(edit self, id: u64, link: Link, trials: Trials) {
  claim @recall(id).link == link
  claim every at, entry in trials {
    if entry is some(trial) and trial.fault != :silent {
      @recall(id).strengths[at] == trial.strengths
    } else {
      @recall(id).strengths[at] == (old self).recall(id).strengths[at]
    }
  }

  // Another projector's hints are kept whole or forgotten, and never mixed with these.
  claim every other: u64 {
    other == id or @recall(other) == (old self).recall(other) or @recall(other) == Hints {}
  }

  var hints = Hints { ..@recall(id), link }
  for at, entry in trials {
    // A link that got no answers has taught us nothing.
    if entry is some(trial) and trial.fault != :silent { hints.strengths[at] = trial.strengths }
  }

  displaced = @entries.find_where(entry => entry?.id == id) else (max_projectors - 1)
  for at in reverse 0..displaced { @entries[at + 1] = @entries[at] }
  @entries[0] = Entry { id, hints }
}
