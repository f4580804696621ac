// Trains one link, by searching for each lane's strength. The lanes are searched side by side, so
// one probe moves all of them. The details are in this module's parts, in training/.

pub module

must only panic explicitly

import ./connector { Connector, Signal, Signals, Strength, Strengths, max_strength }
import ./links { Link, max_lanes }

part training/faults, training/search, training/lanes, training/terms, training/proof

// On a quiet cable the searches take at most 20 probes. The rest are for wrong and lost answers,
// and are few enough that 12 silent links and the block's reads fit in 3 seconds.
pub const max_probes = 48
pub type ProbeCount = Int where 0 <= it <= max_probes

// How training went. The strengths are those that locked, or else where the searches ended.
pub data Trial { strengths: Strengths, probes: ProbeCount, fault: Fault? }

// Probes until every lane has locked, a lane is blamed or the probes run out.
internal fn train(link: Link, hint: Strengths?) -> Trial uses Connector {
  // It succeeds only on the projector's word that every lane has locked, at the settings that the
  // connector is left with.
  claim if result.fault is none {
    last Connector.probe(probed, strengths) returned some(signals)
      and probed == link
      and strengths == result.strengths
      and every lane in 0..link.lanes { signals[lane] == :locked }
  }

  // A fault is what the projector reported, and a link that locked never has one.
  claim if result.fault is some(fault) {
    really_happened(fault)
      and every Connector.probe(_, _) returned answer {
        if answer is some(signals) {
          any lane in 0..link.lanes { signals[lane] != :locked }
        }
      }
  }

  // A lane is only blamed once every strength has been ruled out eight times, so seven wrong
  // answers can't be the cause, wherever the search began.
  claim if result.fault is some(:too_weak(lane) | :too_strong(lane) | :no_window(lane)) {
    lane < link.lanes
      and every strength: Strength { times_ruled_out(lane, strength) >= promised_searches }
  }

  // Whatever a lane is really like, one wrong answer never gets it a fault that it doesn't have.
  // Nor do two or three.
  claim if result.fault is some(fault)
      and fault is :too_weak(lane) | :too_strong(lane) | :no_window(lane) {
    every truth: Truth {
      if wrong_answers(lane, truth) < promised_agreeing { is_true_of(fault, truth) }
    }
  }

  // A lane that has been seen to work is never blamed, however many other answers were wrong.
  claim if result.fault is some(:too_weak(lane) | :too_strong(lane) | :no_window(lane)) {
    not has_ever_locked(lane)
  }

  // On a quiet cable, a link that can lock does, whatever the hint.
  claim every lanes: [QuietLane; max_lanes] {
    if is_quiet(link, lanes) { result.fault is none }
  }

  claim before Connector.probe(probed, _) { probed == link }
  claim Connector.probe.calls.size == result.probes
  claim Connector.probe.calls.size <= max_probes
  claim terminates

  var searches = Searches(hint), has_answered = false
  for earlier_probes in 0..max_probes {
    invariant has_answered == Connector.probe returned some(_)
    invariant searches.have_failed_at_most(earlier_probes)
    invariant searches.follow_the_answers(link)
    invariant searches.close_in_if_quiet(link, earlier_probes)

    probes = earlier_probes + 1
    strengths = searches.strengths()
    signals = Connector.probe(link, strengths) else continue
    has_answered = true
    if signals[..link.lanes].all(signal => signal == :locked) {
      return Trial { strengths, probes, fault: none }
    }

    if searches.advance(link, signals) is some(lane) {
      edge = edge_of(strengths[lane], signals[lane])

      // The fault's answers were given too often for all of them to have been wrong.
      prove each_repeat_is_wrong_too(lane)
      prove is_agreed(lane, edge)
      prove is_real(lane, edge)
      return Trial { strengths: searches.strengths(), probes, fault: lane_fault(lane, edge) }
    }
  }

  fault: Fault = if has_answered { :unsettled } else { :silent }
  Trial { strengths: searches.strengths(), probes: max_probes, fault }
}
