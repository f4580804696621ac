// What the proof of train's claims keeps track of. None of this runs, and no claim's meaning
// depends on it, so it may use the code's constants.

part of training

// A search that failed dropped every strength.
spec fn Search.times_dropped(self, strength: Strength) -> Int {
  @failures + (if @low <= strength <= @high { 0 } else { 1 })
}

spec fn Search.has_failed_at_most(self, times: Int) -> Bool {
  @failures <= times and every edge: Edge { @failures_at[edge] <= times }
}

// This keeps the counts within their bytes.
spec fn Searches.have_failed_at_most(self, times: Int) -> Bool {
  every lane in 0..max_lanes { @lanes[lane].has_failed_at_most(times) }
}

// Whether each search, this one included, had its own answers for the strengths on either side.
spec fn Search.rests_on_answers(self, lane: Lane) -> Bool {
  every strength: Strength {
    times_answered(lane, strength, :too_weak)
        >= @failures_at[strength + 1] + (if @low == strength + 1 { 1 } else { 0 })
      and times_answered(lane, strength, :too_strong)
        >= @failures_at[strength] + (if @high == strength - 1 { 1 } else { 0 })
  }
}

// Whether all that the searches have recorded came from the projector.
spec fn Searches.follow_the_answers(self, link: Link) -> Bool {
  every lane in 0..max_lanes {
    @lanes[lane].rests_on_answers(lane)
      and each_repeat_is_wrong_too(lane)
      and (every strength: Strength {
        times_ruled_out(lane, strength) >= @lanes[lane].times_dropped(strength)
      })
      and if lane < link.lanes {
        @lanes[lane].has_locked == has_ever_locked(lane)
      } else {
        @lanes[lane].failures == 0
      }
  }
}

// Whether each of the first lanes has taken its answer or waited, and the rest are as they were.
// None waits unless a search has failed.
spec fn Searches.have_moved(self, before: Searches, count: Int, signals: Signals) -> Bool {
  every lane in 0..max_lanes {
    if lane < count {
      before.lanes[lane].next(signals[lane]) == @lanes[lane]
        or (signals[lane] != :locked
          and before.lanes[lane] == @lanes[lane]
          and any other in 0..max_lanes { @lanes[other].failures > 0 })
    } else {
      @lanes[lane] == before.lanes[lane]
    }
  }
}

// An answer that's wrong counts as wrong each time that it's given.
spec fn each_repeat_is_wrong_too(lane: Lane) -> Bool {
  every truth: Truth {
    every strength: Strength {
      every signal: Signal {
        if signal != truth[strength] {
          times_answered(lane, strength, signal) <= wrong_answers(lane, truth)
        }
      }
    }
  }
}

// Whether the answers on each side of an edge were given often enough.
spec fn is_agreed(lane: Lane, edge: Edge) -> Bool {
  (edge == 0 or times_answered(lane, edge - 1, :too_weak) >= min_agreeing)
    and (edge > max_strength or times_answered(lane, edge, :too_strong) >= min_agreeing)
}

// Whether a lane really turns at this edge, unless that many answers were wrong.
spec fn is_real(lane: Lane, edge: Edge) -> Bool {
  every truth: Truth {
    if wrong_answers(lane, truth) < min_agreeing {
      (edge == 0 or truth[edge - 1] == :too_weak)
        and (edge > max_strength or truth[edge] == :too_strong)
    }
  }
}

// Whether a search still has the whole window, and is inside it or has narrowed at every probe.
spec fn Search.is_closing_in(self, lane: QuietLane, probes: Int) -> Bool {
  @failures == 0
    and @low <= lane.weakest
    and lane.strongest <= @high
    and (lane.signal(@strength) == :locked or @high - @low <= max_strength - probes)
}

// On a quiet cable every search does, so the link locks before any search fails.
spec fn Searches.close_in_if_quiet(self, link: Link, probes: Int) -> Bool {
  every lanes: [QuietLane; max_lanes] {
    if is_quiet(link, lanes) {
      probes <= max_strength
        and every lane in 0..link.lanes { @lanes[lane].is_closing_in(lanes[lane], probes) }
    }
  }
}
