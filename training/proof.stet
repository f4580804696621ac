// What the proof of train's claims keeps track of. None of this runs, and no claim's meaning
// depends on it, so it may use the code's constants.

part of training

// A search that failed dropped every strength.
spec fn Search.times_dropped(self, strength: Strength) -> Int {
  @failures + (if @low <= strength <= @high { 0 } else { 1 })
}

spec fn Search.has_failed_at_most(self, times: Int) -> Bool {
  @failures <= times and every edge: Edge { @failures_at[edge] <= times }
}

// Whether each search, this one included, had its own answers for the strengths on either side.
spec fn Search.rests_on_answers(self, lane: Lane) -> Bool {
  every strength: Strength {
    times_answered(lane, strength, :too_weak)
        >= @failures_at[strength + 1] + (if @low == strength + 1 { 1 } else { 0 })
      and times_answered(lane, strength, :too_strong)
        >= @failures_at[strength] + (if @high == strength - 1 { 1 } else { 0 })
  }
}

// An answer that's wrong counts as wrong each time that it's given.
spec fn each_repeat_is_wrong_too(lane: Lane) -> Bool {
  every truth: Truth {
    every strength: Strength {
      every signal: Signal {
        if signal != truth[strength] {
          times_answered(lane, strength, signal) <= wrong_answers(lane, truth)
        }
      }
    }
  }
}

// Whether a search still has the whole window, and is inside it or has narrowed at every probe.
spec fn Search.is_closing_in(self, lane: QuietLane, probes: Int) -> Bool {
  @failures == 0
    and @low <= lane.weakest
    and lane.strongest <= @high
    and (lane.signal(@strength) == :locked or @high - @low <= max_strength - probes)
}
