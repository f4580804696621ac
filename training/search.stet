// One lane's search for its strength, and when to give it up.

part of training

// A lane that never locks isn't blamed until this many searches have failed. One wrong answer can
// spoil a search, and at either end of the range that one answer is the whole search.
const min_searches = 8

// This many of them must have ended in the same place, which then says what the fault is.
const min_agreeing = 4

// Where a search runs out. The lane was too weak below this strength, and too strong from it on.
type Edge = Int where 0 <= it < edge_count
const edge_count = max_strength + 2

// Takes the last answer of a search that has run out.
fn edge_of(strength: Strength, signal: Signal) -> Edge {
  if signal == :too_weak { strength + 1 } else { strength }
}

// The strengths from `low` to `high` haven't been ruled out for this lane.
type Search {
  strength: Strength,
  low: Strength = 0,
  high: Strength = max_strength,

  // The answer is probably beside the first guess, so the next step is of one and not a halving.
  is_near: Bool,

  // How many earlier searches ran out before the lane had locked, and how many at each edge.
  failures: u8 = 0,
  failures_at: [u8; edge_count] = [0; edge_count],

  // Whether the lane has locked, in this search or an earlier one.
  has_locked: Bool = false,
} where low <= strength <= high

// Returns the search after the projector's answer, or none if no strength is left to try.
fn Search.narrowed(self, signal: Signal) -> Search? {
  match signal {
    :locked => Search { ..self, has_locked: true }
    :too_weak => {
      if @strength == @high { return none }
      low = @strength + 1
      strength = if @is_near { low } else { (low + @high) / 2 }
      Search { ..self, low, strength, is_near: false }
    }
    :too_strong => {
      if @strength == @low { return none }
      high = @strength - 1
      strength = if @is_near { high } else { (@low + high) / 2 }
      Search { ..self, high, strength, is_near: false }
    }
  }
}

// A worn cable can give a wrong answer, which may rule out the right strength. So a search that
// runs out is begun again from where it ended, which takes only a probe or two if it was right.
// A lane that has locked is known to have a window, so it's searched until the probes run out.
// Returns none if the lane is to be blamed.
fn Search.next(self, signal: Signal) -> Search? {
  proved require @has_failed_at_most(max_probes)

  if @narrowed(signal) is some(search) { return search }
  var again = Search { ..self, low: 0, high: max_strength, is_near: true }
  if @has_locked { return again }

  edge = edge_of(@strength, signal)
  again.failures += 1
  again.failures_at[edge] += 1
  if again.is_sure_of(edge) { none } else { again }
}

// A dropout can only raise the edge. So a search that found a lower one was probably right, and it
// takes several more to overrule it.
fn Search.is_sure_of(self, edge: Edge) -> Bool {
  @failures >= min_searches
    and @failures_at[edge] >= min_agreeing * (1 + @failures_at[..edge].sum(count => Int(count)))
}
