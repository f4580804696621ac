// Trains one link, by searching for each lane's strength. The lanes are searched side by side, so
// one probe moves all of them.

pub module

must only panic explicitly

import ./connector { Connector, Signal, Strength, Strengths, max_strength }
import ./links { Link, max_lanes }

// A lane that never locks isn't blamed until this many searches have failed. One wrong answer can
// spoil a search, and at either end of the range that one answer is the whole search.
const min_searches = 8

// This many of them must have ended in the same place, which then says what the fault is.
const min_agreeing = 4

// On a quiet cable the searches take at most 20 probes. The rest are for wrong and lost answers,
// and are few enough that 12 silent links and the block's reads fit in 3 seconds.
pub const max_probes = 48
pub type ProbeCount = Int where 0 <= it <= max_probes

pub type Lane = Int where 0 <= it < max_lanes

pub type Fault = too_weak(Lane) | too_strong(Lane) | no_window(Lane) | unsettled | silent

Fault is Shown {
  fn text(self) -> Text {
    match self {
      :too_weak(lane) => "lane {lane} is too weak at full strength"
      :too_strong(lane) => "lane {lane} is too strong at the least strength"
      :no_window(lane) => "lane {lane} goes from too weak to too strong without locking"
      :unsettled => "the lanes didn't all lock in {max_probes} probes"
      :silent => "the projector didn't answer"
    }
  }
}

// How training went. The strengths are those that locked, or else where the searches ended.
pub data Trial { strengths: Strengths, probes: ProbeCount, fault: Fault? }

// Where a search runs out. The lane was too weak below this strength, and too strong from it on.
type Edge = Int where 0 <= it < edge_count
const edge_count = max_strength + 2

// The strengths from `low` to `high` haven't been ruled out for this lane.
type Search {
  strength: Strength,
  low: Strength = 0,
  high: Strength = max_strength,

  // The answer is probably beside the first guess, so the next step is of one and not a halving.
  is_near: Bool,

  // How many earlier searches ran out before the lane had locked, and how many at each edge.
  failures: u8 = 0,
  failures_at: [u8; edge_count] = [0; edge_count],

  // Whether the lane has locked, in this search or an earlier one.
  has_locked: Bool = false,
} where low <= strength <= high

// Returns the search after the projector's answer, or none if no strength is left to try.
fn Search.narrowed(self, signal: Signal) -> Search? {
  match signal {
    :locked => Search { ..self, has_locked: true }
    :too_weak => {
      if @strength == @high { return none }
      low = @strength + 1
      strength = if @is_near { low } else { (low + @high) / 2 }
      Search { ..self, low, strength, is_near: false }
    }
    :too_strong => {
      if @strength == @low { return none }
      high = @strength - 1
      strength = if @is_near { high } else { (@low + high) / 2 }
      Search { ..self, high, strength, is_near: false }
    }
  }
}

// A worn cable can give a wrong answer, which may rule out the right strength. So a search that
// runs out is begun again from where it ended, which takes only a probe or two if it was right.
// A lane that has locked is known to have a window, so it's searched until the probes run out.
// Returns none if the lane is to be blamed.
fn Search.next(self, signal: Signal) -> Search? {
  proved require @has_failed_at_most(max_probes)

  if @narrowed(signal) is some(search) { return search }
  var again = Search { ..self, low: 0, high: max_strength, is_near: true }
  if @has_locked { return again }

  edge = edge_of(@strength, signal)
  again.failures += 1
  again.failures_at[edge] += 1
  if again.is_sure_of(edge) { none } else { again }
}

// A dropout can only raise the edge. So a search that found a lower one was probably right, and it
// takes several more to overrule it.
fn Search.is_sure_of(self, edge: Edge) -> Bool {
  @failures >= min_searches
    and @failures_at[edge] >= min_agreeing * (1 + @failures_at[..edge].sum(count => Int(count)))
}

// The first lane to fail twice is searched alone until it locks or is blamed. So the later searches
// only confirm a fault, and don't change which lane is named or where the others' searches end.
fn Search.is_suspect(self) -> Bool { @failures >= 2 and not @has_locked }

// A search that failed dropped every strength.
spec fn Search.times_dropped(self, strength: Strength) -> Int {
  @failures + (if @low <= strength <= @high { 0 } else { 1 })
}

spec fn Search.has_failed_at_most(self, times: Int) -> Bool {
  @failures <= times and every edge: Edge { @failures_at[edge] <= times }
}

// Whether each search, this one included, had its own answers for the strengths on either side.
spec fn Search.rests_on_answers(self, lane: Lane) -> Bool {
  every strength: Strength {
    times_answered(lane, strength, :too_weak)
        >= @failures_at[strength + 1] + (if @low == strength + 1 { 1 } else { 0 })
      and times_answered(lane, strength, :too_strong)
        >= @failures_at[strength] + (if @high == strength - 1 { 1 } else { 0 })
  }
}

// Takes the last answer of a search that has run out.
fn edge_of(strength: Strength, signal: Signal) -> Edge {
  if signal == :too_weak { strength + 1 } else { strength }
}

fn lane_fault(lane: Lane, edge: Edge) -> Fault {
  if edge > max_strength { return :too_weak(lane) }
  if edge == 0 { :too_strong(lane) } else { :no_window(lane) }
}

// How many answers have said that a strength won't do for a lane. One that's too weak rules out
// the weaker ones as well, and one that's too strong rules out the stronger.
spec fn times_ruled_out(lane: Lane, strength: Strength) -> Int {
  Connector.probe.calls.count(
    call => call.result is some(some(signals)) and match signals[lane] {
      :too_weak => strength <= call.args.strengths[lane]
      :too_strong => strength >= call.args.strengths[lane]
      :locked => false
    }
  )
}

spec fn times_answered(lane: Lane, strength: Strength, signal: Signal) -> Int {
  Connector.probe.calls.count(
    call => call.result is some(some(signals))
      and call.args.strengths[lane] == strength
      and signals[lane] == signal
  )
}

spec fn has_ever_locked(lane: Lane) -> Bool {
  any Connector.probe(_, _) returned some(signals) { signals[lane] == :locked }
}

// Whether the projector's answers were as a fault's text says. For a lane, that's four times over.
spec fn really_happened(fault: Fault) -> Bool {
  match fault {
    :too_weak(lane) => times_answered(lane, max_strength, :too_weak) >= 4
    :too_strong(lane) => times_answered(lane, 0, :too_strong) >= 4
    :no_window(lane) => any weak in 0..max_strength {
      times_answered(lane, weak, :too_weak) >= 4
        and times_answered(lane, weak + 1, :too_strong) >= 4
    }
    :unsettled => Connector.probe.calls.size == max_probes and Connector.probe returned some(_)
    :silent => Connector.probe.calls.size == max_probes and Connector.probe never returned some(_)
  }
}

// What a lane is really like at each strength. Only claims use it.
type Truth = [Signal; 16]

spec fn wrong_answers(lane: Lane, truth: Truth) -> Int {
  Connector.probe.calls.count(
    call => call.result is some(some(signals)) and signals[lane] != truth[call.args.strengths[lane]]
  )
}

// An answer that's wrong counts as wrong each time that it's given.
spec fn each_repeat_is_wrong_too(lane: Lane) -> Bool {
  every truth: Truth {
    every strength: Strength {
      every signal: Signal {
        if signal != truth[strength] {
          times_answered(lane, strength, signal) <= wrong_answers(lane, truth)
        }
      }
    }
  }
}

spec fn is_true_of(fault: Fault, truth: Truth) -> Bool {
  match fault {
    :too_weak(_) => truth[15] == :too_weak
    :too_strong(_) => truth[0] == :too_strong
    :no_window(_) => any weak in 0..15 {
      truth[weak] == :too_weak and truth[weak + 1] == :too_strong
    }
    :unsettled | :silent => false
  }
}

// A lane that locks at these strengths, and whose answers are all true. Only claims use it.
data QuietLane { weakest: Strength, strongest: Strength } where weakest <= strongest

spec fn QuietLane.signal(self, strength: Strength) -> Signal {
  if strength < @weakest {
    :too_weak
  } else if strength > @strongest {
    :too_strong
  } else {
    :locked
  }
}

// Whether every probe was answered as it would be on a quiet cable with these lanes.
spec fn is_quiet(link: Link, lanes: [QuietLane; max_lanes]) -> Bool {
  every Connector.probe(_, strengths) returned answer {
    answer is some(signals)
      and every lane in 0..link.lanes { signals[lane] == lanes[lane].signal(strengths[lane]) }
  }
}

// Whether a search still has the whole window, and is inside it or has narrowed at every probe.
spec fn Search.is_closing_in(self, lane: QuietLane, probes: Int) -> Bool {
  @failures == 0
    and @low <= lane.weakest
    and lane.strongest <= @high
    and (lane.signal(@strength) == :locked or @high - @low <= max_strength - probes)
}

// Starts from the hint if there is one, and otherwise from the middle of the range.
internal fn train(link: Link, hint: Strengths?) -> Trial uses Connector {
  // It succeeds only on the projector's word that every lane has locked, at the settings that the
  // connector is left with.
  claim if result.fault is none {
    last Connector.probe(probed, strengths) returned some(signals)
      and probed == link
      and strengths == result.strengths
      and every lane in 0..link.lanes { signals[lane] == :locked }
  }

  // A fault is what the projector reported, and a link that locked never has one.
  claim if result.fault is some(fault) {
    really_happened(fault)
      and every Connector.probe(_, _) returned answer {
        if answer is some(signals) {
          any lane in 0..link.lanes { signals[lane] != :locked }
        }
      }
  }

  // A lane is only blamed once every strength has been ruled out eight times, so seven wrong
  // answers can't be the cause, wherever the search began.
  claim if result.fault is some(:too_weak(lane) | :too_strong(lane) | :no_window(lane)) {
    lane < link.lanes and every strength: Strength { times_ruled_out(lane, strength) >= 8 }
  }

  // Whatever a lane is really like, one wrong answer never gets it a fault that it doesn't have.
  // Nor do two or three.
  claim if result.fault is some(fault)
      and fault is :too_weak(lane) | :too_strong(lane) | :no_window(lane) {
    every truth: Truth {
      if wrong_answers(lane, truth) <= 3 { is_true_of(fault, truth) }
    }
  }

  // A lane that has been seen to work is never blamed, however many other answers were wrong.
  claim if result.fault is some(:too_weak(lane) | :too_strong(lane) | :no_window(lane)) {
    not has_ever_locked(lane)
  }

  // On a quiet cable, a link that can lock does, whatever the hint.
  claim every lanes: [QuietLane; max_lanes] {
    if is_quiet(link, lanes) { result.fault is none }
  }

  claim before Connector.probe(probed, _) { probed == link }
  claim Connector.probe.calls.size == result.probes
  claim Connector.probe.calls.size <= max_probes
  claim terminates

  var strengths = hint else [max_strength / 2; max_lanes]
  var searches = [Search { strength: 0, is_near: false }; max_lanes]
  for lane in 0..max_lanes {
    searches[lane] = Search { strength: strengths[lane], is_near: hint is not none }
  }

  var has_answered = false
  for earlier_probes in 0..max_probes {
    invariant every lane in 0..max_lanes { strengths[lane] == searches[lane].strength }
    invariant every lane in 0..max_lanes {
      every strength: Strength {
        times_ruled_out(lane, strength) >= searches[lane].times_dropped(strength)
      }
    }

    invariant every lane in 0..link.lanes { searches[lane].has_locked == has_ever_locked(lane) }
    invariant has_answered == Connector.probe returned some(_)
    invariant every lane in 0..max_lanes { searches[lane].has_failed_at_most(earlier_probes) }
    invariant every lane in 0..max_lanes { searches[lane].rests_on_answers(lane) }
    invariant every lane in 0..max_lanes { each_repeat_is_wrong_too(lane) }
    invariant every lane in link.lanes..max_lanes { searches[lane].failures == 0 }
    invariant every lanes: [QuietLane; max_lanes] {
      if is_quiet(link, lanes) {
        earlier_probes <= max_strength and every lane in 0..link.lanes {
          searches[lane].is_closing_in(lanes[lane], earlier_probes)
        }
      }
    }

    probes = earlier_probes + 1
    signals = Connector.probe(link, strengths) else continue
    has_answered = true
    if signals[..link.lanes].all(signal => signal == :locked) {
      return Trial { strengths, probes, fault: none }
    }

    spec probed = searches
    prove every lanes: [QuietLane; max_lanes] {
      if is_quiet(link, lanes) {
        probes <= max_strength and every i in 0..link.lanes {
          probed[i].failures == 0
            and probed[i].next(signals[i]) is some(search)
            and search.is_closing_in(lanes[i], probes)
        }
      }
    }

    for lane in 0..link.lanes {
      invariant every i in 0..max_lanes { strengths[i] == searches[i].strength }
      invariant every i in lane..max_lanes { searches[i] == probed[i] }
      invariant every i in 0..lane {
        probed[i].next(signals[i]) == searches[i]
          or (signals[i] != :locked and probed[i] == searches[i])
      }

      invariant every lanes: [QuietLane; max_lanes] {
        if is_quiet(link, lanes) {
          every i in 0..lane { searches[i].is_closing_in(lanes[i], probes) }
        }
      }

      is_waiting = searches.any(search => search.is_suspect()) and not searches[lane].is_suspect()
      if is_waiting and signals[lane] != :locked { continue }

      searches[lane] = searches[lane].next(signals[lane]) else {
        edge = edge_of(strengths[lane], signals[lane])
        prove each_repeat_is_wrong_too(lane)
        prove edge == 0 or times_answered(lane, edge - 1, :too_weak) >= min_agreeing
        prove edge > max_strength or times_answered(lane, edge, :too_strong) >= min_agreeing
        prove every truth: Truth {
          if wrong_answers(lane, truth) < min_agreeing {
            (edge == 0 or truth[edge - 1] == :too_weak)
              and (edge > max_strength or truth[edge] == :too_strong)
          }
        }

        return Trial { strengths, probes, fault: lane_fault(lane, edge) }
      }

      strengths[lane] = searches[lane].strength
    }
  }

  Trial { strengths, probes: max_probes, fault: if has_answered { :unsettled } else { :silent } }
}
