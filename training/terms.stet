// The terms of train's claims. They speak of the projector's answers, and never of a search.

part of training

// These are the figures that are promised. They repeat the code's constants on purpose, so that a
// slip in one of those fails a proof and doesn't change what's claimed.
const full_strength = 15
const promised_searches = 8
const promised_agreeing = 4

// How many answers have said that a strength won't do for a lane. One that's too weak rules out
// the weaker ones as well, and one that's too strong rules out the stronger.
spec fn times_ruled_out(lane: Lane, strength: Strength) -> Int {
  Connector.probe.calls.count(
    call => call.result is some(some(signals)) and match signals[lane] {
      :too_weak => strength <= call.args.strengths[lane]
      :too_strong => strength >= call.args.strengths[lane]
      :locked => false
    }
  )
}

spec fn times_answered(lane: Lane, strength: Strength, signal: Signal) -> Int {
  Connector.probe.calls.count(
    call => call.result is some(some(signals))
      and call.args.strengths[lane] == strength
      and signals[lane] == signal
  )
}

spec fn has_ever_locked(lane: Lane) -> Bool {
  any Connector.probe(_, _) returned some(signals) { signals[lane] == :locked }
}

// Whether the projector's answers were as a fault's text says. For a lane, that's four times over.
// The count of probes is the code's own, since that's the one in the text.
spec fn really_happened(fault: Fault) -> Bool {
  match fault {
    :too_weak(lane) => times_answered(lane, full_strength, :too_weak) >= promised_agreeing
    :too_strong(lane) => times_answered(lane, 0, :too_strong) >= promised_agreeing
    :no_window(lane) => any weak in 0..full_strength {
      times_answered(lane, weak, :too_weak) >= promised_agreeing
        and times_answered(lane, weak + 1, :too_strong) >= promised_agreeing
    }
    :unsettled => Connector.probe.calls.size == max_probes and Connector.probe returned some(_)
    :silent => Connector.probe.calls.size == max_probes and Connector.probe never returned some(_)
  }
}

// What a lane is really like at each strength. Only claims use it.
type Truth = [Signal; full_strength + 1]

spec fn wrong_answers(lane: Lane, truth: Truth) -> Int {
  Connector.probe.calls.count(
    call => call.result is some(some(signals)) and signals[lane] != truth[call.args.strengths[lane]]
  )
}

spec fn is_true_of(fault: Fault, truth: Truth) -> Bool {
  match fault {
    :too_weak(_) => truth[full_strength] == :too_weak
    :too_strong(_) => truth[0] == :too_strong
    :no_window(_) => any weak in 0..full_strength {
      truth[weak] == :too_weak and truth[weak + 1] == :too_strong
    }
    :unsettled | :silent => false
  }
}

// A lane that locks at these strengths, and whose answers are all true. Only claims use it.
data QuietLane { weakest: Strength, strongest: Strength } where weakest <= strongest

spec fn QuietLane.signal(self, strength: Strength) -> Signal {
  if strength < @weakest {
    :too_weak
  } else if strength > @strongest {
    :too_strong
  } else {
    :locked
  }
}

// Whether every probe was answered as it would be on a quiet cable with these lanes.
spec fn is_quiet(link: Link, lanes: [QuietLane; max_lanes]) -> Bool {
  every Connector.probe(_, strengths) returned answer {
    answer is some(signals)
      and every lane in 0..link.lanes { signals[lane] == lanes[lane].signal(strengths[lane]) }
  }
}
