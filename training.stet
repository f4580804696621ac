// Trains one link, by searching for each lane's strength. The lanes are searched side by side, so
// one probe moves all of them.

pub module

must only panic explicitly

import ./connector { Connector, Signal, Strength, Strengths, max_strength }
import ./links { Link, max_lanes }

part training/faults, training/search, training/terms, training/proof

// On a quiet cable the searches take at most 20 probes. The rest are for wrong and lost answers,
// and are few enough that 12 silent links and the block's reads fit in 3 seconds.
pub const max_probes = 48
pub type ProbeCount = Int where 0 <= it <= max_probes

// How training went. The strengths are those that locked, or else where the searches ended.
pub data Trial { strengths: Strengths, probes: ProbeCount, fault: Fault? }

// Starts from the hint if there is one, and otherwise from the middle of the range.
internal fn train(link: Link, hint: Strengths?) -> Trial uses Connector {
  // It succeeds only on the projector's word that every lane has locked, at the settings that the
  // connector is left with.
  claim if result.fault is none {
    last Connector.probe(probed, strengths) returned some(signals)
      and probed == link
      and strengths == result.strengths
      and every lane in 0..link.lanes { signals[lane] == :locked }
  }

  // A fault is what the projector reported, and a link that locked never has one.
  claim if result.fault is some(fault) {
    really_happened(fault)
      and every Connector.probe(_, _) returned answer {
        if answer is some(signals) {
          any lane in 0..link.lanes { signals[lane] != :locked }
        }
      }
  }

  // A lane is only blamed once every strength has been ruled out eight times, so seven wrong
  // answers can't be the cause, wherever the search began.
  claim if result.fault is some(:too_weak(lane) | :too_strong(lane) | :no_window(lane)) {
    lane < link.lanes
      and every strength: Strength { times_ruled_out(lane, strength) >= promised_searches }
  }

  // Whatever a lane is really like, one wrong answer never gets it a fault that it doesn't have.
  // Nor do two or three.
  claim if result.fault is some(fault)
      and fault is :too_weak(lane) | :too_strong(lane) | :no_window(lane) {
    every truth: Truth {
      if wrong_answers(lane, truth) < promised_agreeing { is_true_of(fault, truth) }
    }
  }

  // A lane that has been seen to work is never blamed, however many other answers were wrong.
  claim if result.fault is some(:too_weak(lane) | :too_strong(lane) | :no_window(lane)) {
    not has_ever_locked(lane)
  }

  // On a quiet cable, a link that can lock does, whatever the hint.
  claim every lanes: [QuietLane; max_lanes] {
    if is_quiet(link, lanes) { result.fault is none }
  }

  claim before Connector.probe(probed, _) { probed == link }
  claim Connector.probe.calls.size == result.probes
  claim Connector.probe.calls.size <= max_probes
  claim terminates

  var strengths = hint else [max_strength / 2; max_lanes]
  var searches = [Search { strength: 0, is_near: false }; max_lanes]
  for lane in 0..max_lanes {
    searches[lane] = Search { strength: strengths[lane], is_near: hint is not none }
  }

  var has_answered = false
  for earlier_probes in 0..max_probes {
    invariant every lane in 0..max_lanes { strengths[lane] == searches[lane].strength }
    invariant every lane in 0..max_lanes {
      every strength: Strength {
        times_ruled_out(lane, strength) >= searches[lane].times_dropped(strength)
      }
    }

    invariant every lane in 0..link.lanes { searches[lane].has_locked == has_ever_locked(lane) }
    invariant has_answered == Connector.probe returned some(_)
    invariant every lane in 0..max_lanes { searches[lane].has_failed_at_most(earlier_probes) }
    invariant every lane in 0..max_lanes { searches[lane].rests_on_answers(lane) }
    invariant every lane in 0..max_lanes { each_repeat_is_wrong_too(lane) }
    invariant every lane in link.lanes..max_lanes { searches[lane].failures == 0 }
    invariant every lanes: [QuietLane; max_lanes] {
      if is_quiet(link, lanes) {
        earlier_probes <= max_strength and every lane in 0..link.lanes {
          searches[lane].is_closing_in(lanes[lane], earlier_probes)
        }
      }
    }

    probes = earlier_probes + 1
    signals = Connector.probe(link, strengths) else continue
    has_answered = true
    if signals[..link.lanes].all(signal => signal == :locked) {
      return Trial { strengths, probes, fault: none }
    }

    spec probed = searches
    prove every lanes: [QuietLane; max_lanes] {
      if is_quiet(link, lanes) {
        probes <= max_strength and every i in 0..link.lanes {
          probed[i].failures == 0
            and probed[i].next(signals[i]) is some(search)
            and search.is_closing_in(lanes[i], probes)
        }
      }
    }

    for lane in 0..link.lanes {
      invariant every i in 0..max_lanes { strengths[i] == searches[i].strength }
      invariant every i in lane..max_lanes { searches[i] == probed[i] }
      invariant every i in 0..lane {
        probed[i].next(signals[i]) == searches[i]
          or (signals[i] != :locked and probed[i] == searches[i])
      }

      invariant every lanes: [QuietLane; max_lanes] {
        if is_quiet(link, lanes) {
          every i in 0..lane { searches[i].is_closing_in(lanes[i], probes) }
        }
      }

      is_waiting = searches.any(search => search.is_suspect()) and not searches[lane].is_suspect()
      if is_waiting and signals[lane] != :locked { continue }

      searches[lane] = searches[lane].next(signals[lane]) else {
        edge = edge_of(strengths[lane], signals[lane])
        prove each_repeat_is_wrong_too(lane)
        prove edge == 0 or times_answered(lane, edge - 1, :too_weak) >= min_agreeing
        prove edge > max_strength or times_answered(lane, edge, :too_strong) >= min_agreeing
        prove every truth: Truth {
          if wrong_answers(lane, truth) < min_agreeing {
            (edge == 0 or truth[edge - 1] == :too_weak)
              and (edge > max_strength or truth[edge] == :too_strong)
          }
        }

        return Trial { strengths, probes, fault: lane_fault(lane, edge) }
      }

      strengths[lane] = searches[lane].strength
    }
  }

  Trial { strengths, probes: max_probes, fault: if has_answered { :unsettled } else { :silent } }
}
