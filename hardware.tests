// Hardware that misbehaves in front of a simulated hall, and a count of the calls that reach it.

import ./connector { Connector, Signal, Signals, Strengths }
import ./links { Link }
import ./modes { Depth, Timing }
import ./training { Lane }

// The calls that hold up or interrupt a picture.
pub data Calls { reads: Int = 0, probes: Int = 0, blanks: Int = 0 }

pub fn calls_so_far() -> Calls {
  Calls {
    reads: Connector.read_block.calls.size,
    probes: Connector.probe.calls.size,
    blanks: Connector.blank.calls.size,
  }
}

pub fn calls_since(start: Calls) -> Calls {
  now = calls_so_far()
  Calls {
    reads: now.reads - start.reads,
    probes: now.probes - start.probes,
    blanks: now.blanks - start.blanks,
  }
}

// Gives this signal for these lanes, in these probes, which are counted from 0.
pub data Glitch { signal: Signal, lanes: List<Lane>, in_probes: List<Int>, probes: Int = 0 }

pub Glitch is Connector {
  forward plug, read_block, show, blank, is_locked

  fn probe(edit self, link: Link, strengths: Strengths) -> Signals? {
    is_wrong = @in_probes.has(@probes)
    @probes += 1
    var signals = try Connector.probe(link, strengths)
    if is_wrong {
      for lane in @lanes { signals[lane] = @signal }
    }

    signals
  }
}

// Hardware that keeps sending, and stays locked, when the plug changes.
pub data Switcher { sent: Timing? = none, has_lock: Bool = false }

pub Switcher is Connector {
  forward plug, read_block, probe

  fn show(edit self, timing: Timing, depth: Depth) {
    self = Switcher { sent: timing, has_lock: true }
    Connector.show(timing, depth)
  }

  fn blank(edit self) {
    self = Switcher {}
    Connector.blank()
  }

  fn is_locked(self) -> Bool { @has_lock }
}
