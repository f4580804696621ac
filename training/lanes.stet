// The searches of a link's lanes, and which of them move after a probe.

part of training

type Searches { lanes: [Search; max_lanes] }

// They start from the hint if there is one, and otherwise from the middle of the range.
fn Searches.new(hint: Strengths?) -> Searches {
  strengths = hint else [max_strength / 2; max_lanes]
  var lanes = [Search { strength: 0, is_near: false }; max_lanes]
  for lane in 0..max_lanes {
    lanes[lane] = Search { strength: strengths[lane], is_near: hint is not none }
  }

  Searches { lanes }
}

// The strengths for the next probe.
fn Searches.strengths(self) -> Strengths {
  var strengths: Strengths = [0; max_lanes]
  for lane, search in @lanes { strengths[lane] = search.strength }
  strengths
}

fn Search.is_suspect(self) -> Bool { @failures >= 2 and not @has_locked }

// The first lane to fail twice is searched alone until it locks or is blamed. So the later searches
// only confirm a fault, and don't change which lane is named or where the others' searches end. A
// lane that waits still takes note of a lock.
fn Searches.must_wait(self, lane: Lane, signal: Signal) -> Bool {
  @lanes.any(other => other.is_suspect()) and not @lanes[lane].is_suspect() and signal != :locked
}

// Gives each of the link's lanes its answer in turn. If one is to be blamed, it stops there and
// returns that lane.
fn Searches.advance(edit self, link: Link, signals: Signals) -> Lane? {
  proved require @have_failed_at_most(max_probes)

  claim match result {
    some(lane) => lane < link.lanes and (old self).lanes[lane].next(signals[lane]) is none
    none => @have_moved(old self, link.lanes, signals)
  }

  spec before = self
  for lane in 0..link.lanes {
    invariant @have_moved(before, lane, signals)

    if @must_wait(lane, signals[lane]) { continue }
    @lanes[lane] = @lanes[lane].next(signals[lane]) else return lane
  }

  none
}
